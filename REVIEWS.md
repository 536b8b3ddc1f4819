# Reviews
Bugs 1 to 3 of the first review, and 1 and 2 of the second, have since been mended. What's left of
them is `ANN THACKERAY COLE` and `JOHN MARSH-SMITH`, which name no relative, and that a doubted
entry can hide the owner.

## 2027-01-09, of d558fb4
I tried some 200 handwritten stones, odd CSV files, huge margins, long stones, and up to 100,000
entries. On 27,000 generated people with odd names, dates and wear, the candidates, scores and
restored text were the scalar aligner's, each summary had its report's verdict, and nothing panicked.
Unless a register is given below, it's demo/register.csv.

### Bugs, worst first
1. **A relative's surname overrides the owner's own, and the owner isn't shown.**

       id,given,surname,died
       A,Ann,Cole,1850
       B,Ann,Thackeray,1850

   - Input: `ANN COLE DAUGHTER OF WILLIAM THACKERAY DIED 1850`, or the same with `SISTER OF`.
   - Right: A, whose whole name and year are clearly read. B can't be a confident match, since the
     stone gives Ann another surname.
   - Got: `Confident match.` for B, and no mention of A. So do `ANN THACKERAY COLE DIED 1850` and
     `ANN WIFE OF JOHN COLE AND DAUGHTER OF WILLIAM THACKERAY DIED 1850`. With the demo register,
     `ANN COLE SISTER OF JOHN MARSH DIED 1850` and `JOHN MARSH-SMITH DIED 1843` are confident Marshes.

2. **An age in months, weeks or days is matched as years, so a baby's stone goes to someone else.**

       id,given,surname,died,age
       C,John,Marsh,1843,0
       D,John,Marsh,1851,11

   - Input: `JOHN MARSH DIED 18[2] AGED 11 MONTHS`.
   - Right: C, since the register's ages are whole years. The stone rules D out.
   - Got: `Confident match.` for D, restored as `18[51]`, and no mention of C. With the demo register,
     `JOHN MARSH DIED 1843 AGED 61 DAYS` is a confident match for a man of 61.

3. **A clear month after the year isn't held against the entry.**
   - Input: `JOHN MARSH DIED 1843 IN DECEMBER AGED 61`, `JOHN MARSH DIED 1843 DECEMBER [2]` or
     `JOHN MARSH DIED 1843 DECEMBER`.
   - Right: B03, who died in June, is contradicted (SPEC.md, and rule 3 in NOTES.md). README.md says
     that further on from `DIED`, a month "counts before a gap, a worn word, `AGED` or the end".
   - Got: `Confident match.` for B03. So does `JOHN MARSH DIED 1843 IN DEC?MBER AGED 61`.

4. **A stone that clearly has another name is a confident match.** In each of these, the owner isn't
   in the register, and the right answer is "Not confident".
   - `MARY ANN MARSH DIED 9 JAN 1850` is a confident Ann Marsh, and `WM JOHN MARSH DIED 1843` a
     confident John Marsh, though with `WILLIAM` it's doubted. NOTES.md says that a confident match
     has "no other given name just before it".
   - `IN MEMORY OF LYD?A MARSH DIED 1850` is a confident Ann Marsh, and
     `THOMAS COLE?AN DIED 19 AUGUST 1832` a confident Thomas Cole. README.md says that `?` is exactly
     one lost letter, so each is one word, with letters that weather can't explain.
   - `IN MEMORY OF A SON OF JOHN MARSH DIED 1850` and
     `IN MEMORY OF JANE A DAUGHTER OF JOHN MARSH DIED 1850` are a confident Ann Marsh, aged 64. The
     word A is all that fits her given name.

5. **One more line on a long stone turns seconds into minutes.** This takes a lost name, about 2,000
   letters and a large register, so it's rare.
   - Input: the register from `slow/load.py tmp/town 100000 1000`. The stone is `[...] DIED 18[2]`,
     and then this line 24 times:
     `THE LORD IS MY SHEPHERD I SHALL NOT W[3] HE MAKETH ME TO LIE D[2]N IN GREEN PASTURES`
   - Right: about 5 s, which is what it takes with 23 lines.
   - Got: "No candidate" after 168 s. With 20,000 entries, it goes from 1 s to 35 s.

### For the owner to decide
README.md or NOTES.md names or allows each of these, but they could hurt a user.
- **Dates that don't fit, and still leave a confident match.**
  - A month with a lost year and no `DIED`: `JOHN MARSH DECEMBER [4] AGED 61` (June).
  - A year or an age in words: `HANNAH FELL DIED 21 FEB EIGHTEEN HUNDRED AND NINETY` (1799), and
    `JOHN MARSH DIED 14 JUNE 1843 AGED TWENTY YEARS` (61).
  - A Roman year with spaces: `JOHN MARSH DIED JUNE 14 M DCC XCIX` (1843).
  - A worn day in words: `JOHN MARSH DIED JUNE THE TWEN?Y-FIRST 1843` (the 14th).
  - A worn `BORN`: `THOMAS COLE BO?N 1832` (born 1790, died 1832).
  - A shared date: John in `JOHN MARSH AGED 61 ALSO ANN HIS WIFE BOTH DIED 1850` (1843).
- **Dates that fit, and are said to contradict.** `THOMAS COLE BO?N 1790`, and
  `THOMAS COLE DIED 19 AUGUST 18[2] MAY [2] REST`.
- **Someone else's name.** `RAISED BY JOHN MARSH 1843`, `JOHN MARSH AND SONS ERECTED THIS 1843` and
  `MRS JOHN MARSH DIED 1843` are each a confident John Marsh. After `JOHN MARSH DIED 1843`,
  `ALSO ANN HIS SISTER MRS COLE DIED JAN 9 1850` is a confident Ann Marsh.
- **A surname that spells a month can hide an entry that fits.** Given Elizabeth March (died June
  1843) and Elizabeth Cole (died March 1843), `MARCH 1843 ELIZABETH MARCH` shows only the first, and
  says that the date contradicts her.
- **A summary hides contradictions among rivals.** `JOHN MARSH DIED 1860` is "Undecided between 2
  candidates.", though the date rules out both. A name such as `=1+1` or `"Big` is printed as it is,
  and 1,000 rivals make a line of 37,818 bytes, which is more than a cell of Excel's holds.
- **Ditto marks in a hand-typed register lose a row without warning.** The rows `B,Mary,",1851` and
  `C,John,",1843` are valid CSV for one row, so they become one Mary who died in 1843.

## 2027-01-09, of 954a0f0
The code is as it was for the review above, so I looked elsewhere: partly worn numbers, ages that
look like days, epitaphs, rarer kinships, and stones for two families. That was some 200 handwritten
stones. Unless a register is given below, it's demo/register.csv.

These held:
- 120,000 random stones of odd notation and Unicode gave no panic.
- Registers of 30,000 rows with quoted line breaks, CRLF and a BOM gave the right line numbers. A
  stray quote, a register cut within a row, and one given twice over were refused with their lines.
- Reports were the same on one to four cores, through a link and from a pipe. Shuffling the register
  changed no verdict.
- With 300,000 entries of nearly all different names, 1,000 clear stones each found their owner, and
  so did one stone for 1,000 people.

### Bugs, worst first
1. **A digit is put between two that were clearly read, so the wrong century is a confident match.**

       id,given,surname,died
       A,Richard,Whitlock,1787-07-07
       B,Richard,Whitlock,1843

   - Input: `RICHARD WHITLOCK DIED JULY 18??`, or `RICHARD WHITLOCK DIED 7 JULY 18[2]`.
   - Right: B. The year clearly begins with 18, so A can't be a confident match.
   - Got: `Confident match.` for A, restored as `1[+7]8[7]` from `18[2]`, and no mention of B. With
     the demo register, these are confident too: `RICHARD WHITLOCK DIED 18[2]` (1787),
     `HANNAH FELL DIED 19[2]` (1799) and `SAMUEL ONEILL DIED 182?` (1812). A summary shows no sign of
     the added digit.

2. **After a kinship such as GRANDMOTHER OF, the relative is a confident match.**
   - Input: `IN MEMORY OF ANN MARSH GRANDMOTHER OF WILLIAM THACKERAY DIED 185?`.
   - Right: B05, Ann Marsh, whose whole name is clearly read. README.md says that a name that
     `WIFE OF` "or the like leads up to is never a confident match", and names no such limit.
   - Got: `Confident match.` for B02, William Thackeray, and no mention of Ann. The relative is also
     confident after `AUNT OF`, `MOTHER-IN-LAW OF`, `DAUGHTER-IN-LAW OF`, `STEPDAUGHTER OF`,
     `GRANDCHILD OF`, `DAUGHR OF`, `DAUGHTER AND HEIRESS OF` and `INFANT OF`. So he is where letters
     have weathered alike, as in `SARAH WIFE OE RICHARD WHITLOCK`, or the same with `WIEE OF`.

3. **An age is matched as the day of death, so a youth's stone goes to an older namesake.**

       id,given,surname,died,age
       C,Thomas,Cole,1832-08-19,42
       D,Thomas,Cole,1832-08-02,18

   - Input: `THOMAS COLE DIED IN THE 19TH YEAR OF HIS AGE AUGUST 1832`.
   - Right: D, who was in his 19th year. The stone gives no day, and rules out a man of 42.
   - Got: `Confident match.` for C, and no mention of D. With the demo register,
     `THOMAS COLE AGED 19 AUGUST 1832` is a confident match for the man of 42, though README.md says
     that digits straight after `AGED` "are an age, and never a day".

4. **A worn year after BORN is restored as the year of death.**
   - Input: `THOMAS COLE BORN 183?`, `MARGARET MCKAY BORN 186?` or `ZOE VERRALL BORN 191? DIED [4]`.
   - Right: "Not confident", since they were born in 1790, 1801 and 1888.
   - Got: `Confident match.` for each. The first is restored as `BORN 183[2]`, which is called a
     contradiction when it's read in full.

5. **A wife gets the surname of another man than the one whom the stone names as her husband.**
   - Input: `JOHN MARSH DIED 1843`, `ALSO THOMAS COLE DIED 1832` and
     `ALSO ANN WIFE OF THE ABOVE THOMAS COLE DIED JAN 9 1850`, as three lines of one stone.
   - Right: "Not confident" for person 3. She's Ann Cole, who isn't in the register.
   - Got: `Confident match.` for B05, Ann Marsh, with "Surname understood from person 1".

6. **A word of death in an epitaph turns the owner's own birth against him.**
   - Input: `ASLEEP IN JESUS`, `THOMAS COLE` and `1790 - 1832`, as three lines of one stone.
   - Right: a confident match for B06, born 1790 and died 1832, as it is with the epitaph last. By
     rule 6 in NOTES.md, an entry's own date is never held against it.
   - Got: "Contradicted: the stone clearly reads 1790". So do `THOMAS COLE KILLED AT SEA 1790 - 1832`
     and `THOMAS COLE BORN AND DIED AT YORK 1790-1832`.

7. **Whoever erected the stone can hide its owner.**
   - Input: `IN MEMORY OF ANN MARSH DIED 18[2] ERECTED BY ELIZABETH THACKERAY`.
   - Right: B05, Ann Marsh, is shown. Her whole name is clearly read, straight after the opening.
   - Got: only B01, Elizabeth Thackeray, with "the name may be a relative's".

8. **A doubtful digit that might be a letter isn't checked.**
   - Input: `RICHARD WHITLOCK DIED 178(0/O)` or `RICHARD WHITLOCK DIED 1787 AGED (5/S)`.
   - Right: "Not confident", as it is with `178(0/6)`. No reading fits his 1787, or his age of 71.
   - Got: `Confident match.` for B12.

### For the owner to decide
README.md or NOTES.md names or allows each of these, but they could hurt a user.
- **An ALSO that begins nobody's text cuts the owner off from the date.**
  `HANNAH FELL OF THIS PARISH AND ALSO OF YORK DIED 1850` and
  `HANNAH FELL ALSO KNOWN AS NAN DIED 1850` are confident for her death in 1799. The epitaph
  `BE YE ALSO READY` adds a person, and so a row to the summary.
- **A fuller row beats a bare one that fits.** Given John Marsh (died `1843`, no age) and John Marsh
  (died `1871-06-02`), `JOHN MARSH DIED JUNE 18[2]` is confident for the second, and the first isn't
  shown. Likewise, a row for `Wm.` is hidden by a row for `William` when the stone says `WILLIAM`.
- **A wrong month that still leaves a confident match.** For Richard Whitlock (7 July 1787):
  `DIED DEGEMBER 1787` and `DIED FFB 1787`, whose letters weather alike, and `DIED IANUARY 1787`,
  `DIED APRILL 7 1787` and `DIED M?Y 7 1787`. For John Marsh (June), `DIED 14.XII.1843`.
- **JUN. for junior is June.** `THOMAS COLE JUN. 1790-1832` contradicts his birth in May.
- **A `?` can hold two letters.** `ANN MA?H DIED 1850` is a confident Ann Marsh, though README.md
  calls `?` exactly one.
- **A line of `---` or `—` is dropped without warning.** A word processor may make the second from
  `--`. Two people are then one, and one of them gets no report.
- **Two rows may have one id.** The advice then reads "[43] would point to A. [71] would point to A."
- **Wide gaps can be as slow as the long stone above.** 30 lines of `[40]E[20]` and then `DIED 18[2]`
  took 88 s against 300,000 entries.
