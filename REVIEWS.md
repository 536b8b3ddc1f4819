# Reviews

## 2027-01-09, of d558fb4
I tried some 200 handwritten stones, odd CSV files, huge margins, long stones, and up to 100,000
entries. On 27,000 generated people with odd names, dates and wear, the candidates, scores and
restored text were the scalar aligner's, each summary had its report's verdict, and nothing panicked.
Unless a register is given below, it's demo/register.csv.

### Bugs, worst first
1. **A relative's surname overrides the owner's own, and the owner isn't shown.**

       id,given,surname,died
       A,Ann,Cole,1850
       B,Ann,Thackeray,1850

   - Input: `ANN COLE DAUGHTER OF WILLIAM THACKERAY DIED 1850`, or the same with `SISTER OF`.
   - Right: A, whose whole name and year are clearly read. B can't be a confident match, since the
     stone gives Ann another surname.
   - Got: `Confident match.` for B, and no mention of A. So do `ANN THACKERAY COLE DIED 1850` and
     `ANN WIFE OF JOHN COLE AND DAUGHTER OF WILLIAM THACKERAY DIED 1850`. With the demo register,
     `ANN COLE SISTER OF JOHN MARSH DIED 1850` and `JOHN MARSH-SMITH DIED 1843` are confident Marshes.

2. **An age in months, weeks or days is matched as years, so a baby's stone goes to someone else.**

       id,given,surname,died,age
       C,John,Marsh,1843,0
       D,John,Marsh,1851,11

   - Input: `JOHN MARSH DIED 18[2] AGED 11 MONTHS`.
   - Right: C, since the register's ages are whole years. The stone rules D out.
   - Got: `Confident match.` for D, restored as `18[51]`, and no mention of C. With the demo register,
     `JOHN MARSH DIED 1843 AGED 61 DAYS` is a confident match for a man of 61.

3. **A clear month after the year isn't held against the entry.**
   - Input: `JOHN MARSH DIED 1843 IN DECEMBER AGED 61`, `JOHN MARSH DIED 1843 DECEMBER [2]` or
     `JOHN MARSH DIED 1843 DECEMBER`.
   - Right: B03, who died in June, is contradicted (SPEC.md, and rule 3 in NOTES.md). README.md says
     that further on from `DIED`, a month "counts before a gap, a worn word, `AGED` or the end".
   - Got: `Confident match.` for B03. So does `JOHN MARSH DIED 1843 IN DEC?MBER AGED 61`.

4. **A stone that clearly has another name is a confident match.** In each of these, the owner isn't
   in the register, and the right answer is "Not confident".
   - `MARY ANN MARSH DIED 9 JAN 1850` is a confident Ann Marsh, and `WM JOHN MARSH DIED 1843` a
     confident John Marsh, though with `WILLIAM` it's doubted. NOTES.md says that a confident match
     has "no other given name just before it".
   - `IN MEMORY OF LYD?A MARSH DIED 1850` is a confident Ann Marsh, and
     `THOMAS COLE?AN DIED 19 AUGUST 1832` a confident Thomas Cole. README.md says that `?` is exactly
     one lost letter, so each is one word, with letters that weather can't explain.
   - `IN MEMORY OF A SON OF JOHN MARSH DIED 1850` and
     `IN MEMORY OF JANE A DAUGHTER OF JOHN MARSH DIED 1850` are a confident Ann Marsh, aged 64. The
     word A is all that fits her given name.

5. **One more line on a long stone turns seconds into minutes.** This takes a lost name, about 2,000
   letters and a large register, so it's rare.
   - Input: the register from `slow/load.py tmp/town 100000 1000`. The stone is `[...] DIED 18[2]`,
     and then this line 24 times:
     `THE LORD IS MY SHEPHERD I SHALL NOT W[3] HE MAKETH ME TO LIE D[2]N IN GREEN PASTURES`
   - Right: about 5 s, which is what it takes with 23 lines.
   - Got: "No candidate" after 168 s. With 20,000 entries, it goes from 1 s to 35 s.

### For the owner to decide
README.md or NOTES.md names or allows each of these, but they could hurt a user.
- **Dates that don't fit, and still leave a confident match.**
  - A month with a lost year and no `DIED`: `JOHN MARSH DECEMBER [4] AGED 61` (June).
  - A year or an age in words: `HANNAH FELL DIED 21 FEB EIGHTEEN HUNDRED AND NINETY` (1799), and
    `JOHN MARSH DIED 14 JUNE 1843 AGED TWENTY YEARS` (61).
  - A Roman year with spaces: `JOHN MARSH DIED JUNE 14 M DCC XCIX` (1843).
  - A worn day in words: `JOHN MARSH DIED JUNE THE TWEN?Y-FIRST 1843` (the 14th).
  - A worn `BORN`: `THOMAS COLE BO?N 1832` (born 1790, died 1832).
  - A shared date: John in `JOHN MARSH AGED 61 ALSO ANN HIS WIFE BOTH DIED 1850` (1843).
- **Dates that fit, and are said to contradict.** `THOMAS COLE BO?N 1790`, and
  `THOMAS COLE DIED 19 AUGUST 18[2] MAY [2] REST`.
- **Someone else's name.** `RAISED BY JOHN MARSH 1843`, `JOHN MARSH AND SONS ERECTED THIS 1843` and
  `MRS JOHN MARSH DIED 1843` are each a confident John Marsh. After `JOHN MARSH DIED 1843`,
  `ALSO ANN HIS SISTER MRS COLE DIED JAN 9 1850` is a confident Ann Marsh.
- **A surname that spells a month can hide an entry that fits.** Given Elizabeth March (died June
  1843) and Elizabeth Cole (died March 1843), `MARCH 1843 ELIZABETH MARCH` shows only the first, and
  says that the date contradicts her.
- **A summary hides contradictions among rivals.** `JOHN MARSH DIED 1860` is "Undecided between 2
  candidates.", though the date rules out both. A name such as `=1+1` or `"Big` is printed as it is,
  and 1,000 rivals make a line of 37,818 bytes, which is more than a cell of Excel's holds.
- **Ditto marks in a hand-typed register lose a row without warning.** The rows `B,Mary,",1851` and
  `C,John,",1843` are valid CSV for one row, so they become one Mary who died in 1843.
