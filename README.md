# Worn Headstone Reader

This command helps to work out whose grave a weathered headstone marks. You type in the few letters
that you can still read, and give it the cemetery's burial register. It tells you who the stone may
belong to, fills in the lost text for each of them, and says which spot is worth another look.

## Trying it
Build the command, and give it the demo register and one stone. Here `[2]` is a gap about two
letters wide, and `(P/R)` is a letter that could be a P or an R.

    stet build -o tmp/headstone
    echo 'JO[2] MA(P/R)SH DIED 18[2]' | tmp/headstone demo/register.csv

It prints:

    == unnamed stone
    Undecided between 2 candidates.
      B03: John Marsh, died 14 June 1843, aged 61 (score 96)
        JO[hn] MA[r]SH DIED 18[43]
      B04: John Marsh, died 30 January 1871, aged 58 (score 96)
        JO[hn] MA[r]SH DIED 18[71]
      Look again at line 1, column 24:
        JO[2] MA(P/R)SH DIED 18[2]
                               ^^^
        [43] would point to B03.
        [71] would point to B04.

    Only what's outside brackets was clearly read. [abc] is restored, [...] is unexplained,
    [=a] is what the register has in place of the letter before, and [+a] is missing on the stone.

The register has two John Marshes who fit equally well, and the end of the year would tell them
apart. To read a whole survey at once, put its stones in a file:

    tmp/headstone demo/register.csv demo/stones.txt

## Reading the answer
The line under a stone's name is the verdict.

| Verdict | What it means |
|-|-|
| Confident match | One entry is well ahead, enough was read, and nothing was found against it. |
| Undecided | Several entries could be the owner's, and all of them are shown. |
| Not confident | One entry is well ahead, but the rest of the line gives a reason to doubt it. |
| No candidate | Too little of what was read fits anyone. |

Under each candidate is the stone's text as it would be for that person. Only what's outside
brackets was clearly read. `[ohn]` is restored from the register or from common wording, `[...]` is
unexplained, and `[c/g]` is still in doubt. `E[=f]` was read as E where the wording has F, and
`[+e]` is in the wording but not on the stone.

A higher score is a better fit. A clear letter that matches earns 8 points, one that weathers alike
(E and F, 3 and 8) earns none, and a wrong one costs 12. Every entry within 12 points of the best is
shown. You can widen that margin but not narrow it: `--margin 30` shows more entries, and makes a
confident match harder.

## Writing down your own stones
Write each stone line by line. Case and accents don't matter, and punctuation only does inside a
year. A `#` or `==` after the start of a line is refused, except in a stone's name.

| Write | For |
|-|-|
| `== North wall` | the start of a stone, and its name |
| `# mossy` | a comment, on a line of its own |
| `--` | on a line of its own, the start of another person's text, where `ALSO` is worn or absent |
| `(C/G)`, `(C)` | one doubtful letter or digit, with its alternatives |
| `?` | one lost letter |
| `[4]` | a gap about 4 letters wide, counting spaces |
| `[2-6]` | a gap 2 to 6 letters wide |
| `[...]` | a gap of unknown width, a broken edge, or a gap wider than 99 |

The register is a CSV file with the columns `given`, `surname` and `died`, and optionally `id`,
`born` and `age`. Dates look like `1843-03-27`, `1843-03` or `1843`. Other columns are ignored.

If the command finds a mistake in either file, it says where and exits with 1. It exits with 2 for a
wrong option or a file that can't be read.

## How sure it is
Nothing proves that a confident match is the stone's owner. On a made-up parish of 2,000, the owner
of each of 1,000 worn stones was among the candidates. About 60% were confident matches, and none of
those was wrong. Of 500 stones whose owners weren't in the register, 3 were confidently given to
someone similar. Of 2,000 people on worn family stones, over 40% were confident matches, and one of
those was wrong. The scores haven't been tuned on real stones.

**These are proved,** which means that they hold for every stone and register, once those have been
read in and each stone has been divided among its people:
- Every candidate is printed, and outside its brackets the restored text has exactly what was
  clearly read, in order.
- A confident match is one entry, which none of the dates that were found contradicts. Every year
  written as four clear digits is found. Finding days, months and Roman years is only tested, and so
  is telling a birth from a death, or a surname from a month.
- For a confident match, no year of four clear digits in that person's text is after the death. If
  the register gives a birth, each is the year of the birth or the death. For `1749/50`, either year
  will do.
- One entry is never a confident match for two people on the same stone.
- If a candidate's surname was taken for the family's and isn't in their text, you're told. Choosing
  the family's surnames is only tested.
- A summary has three fields for each person, the verdict of the full report, and every candidate's
  id. That two whole runs agree, with and without `--summary`, is only tested. That no name
  holds a tab or a line break is checked on every run.

**Two more are proved if the fast scoring is right,** which is only tested. If anyone fits well
enough to be named, every entry within the margin of the best is shown. And a confident match has no
other entry within the margin.

**Scores are checked on every run,** which stops if one is wrong. Each score that the fast scoring
gives a candidate is added up again, and some are worked out afresh by a slower method.

**Everything else is only tested.** That includes reading the two files, dividing a stone among its
people, whether a name or an age fits, relatives, whoever erected a stone, worn months, what goes
inside the brackets, the spot to look at, and passing the text to the terminal. The tests also
compare the scores with a plain, slow version's, and the search with trying every entry, on
registers of up to 100,000.

## When to check a stone yourself
These are the known ways in which an answer can mislead you. Most examples use the demo register.

**A confident match may have the wrong name.**
- Another name beside the entry's can be missed. `MARY ANN MARSH DIED 9 JAN 1850` is a confident Ann
  Marsh, and `WM JOHN MARSH`, `MRS JOHN MARSH` or `JOHN MARSH-SMITH` can be a confident John Marsh.
- A gap may be taken for a space, or for more letters than you counted, even if it's a `?`. So
  `LYD?A MARSH` and `ANN MA?H` can be Ann Marsh.
- The word A may be taken for an initial, so `A SON OF JOHN MARSH` can be Ann Marsh too.

**It may be a relative, or have a relative's surname.**
- In `JOHN SON OF JOHN MARSH`, only the dates and the age can tell the son's entry from the
  father's.
- A worn surname isn't noticed, so `ANN C?LE DAUGHTER OF JOHN MARSH` can be a confident Ann Marsh.
  So can `ANN DAUGHTER OF JOHN MARSH AND WIFE OF JOHN COLE`.
- A kinship isn't noticed if it isn't listed under Relatives, or has fewer than three clear letters,
  as in `S?N OF`.
- Only `ERECTED` is known to say who put a stone up. `RAISED BY JOHN MARSH` and
  `JOHN MARSH AND SONS ERECTED THIS` can be a confident match for him.
- A family surname may be given to someone who has another. After John Marsh, Ann can be a confident
  Marsh in `ALSO ANN HIS SISTER MRS COLE` and in `ALSO ANN WIFE OF THE ABOVE THOMAS COLE`.

**A wrong date or age may be missed.**
- A year or an age in words isn't checked. Nor is a Roman year with spaces (`M DCC XCIX`), a Roman
  month (`14.XII.1843`), or a month with no `DIED` before it and a lost year (`DECEMBER [4]`).
- A month isn't checked if it's misspelled or misread (`APRILL`, `IANUARY`, `DEGEMBER`), has fewer
  than three clear letters (`M?Y`), or is joined to another word by a gap (`DIED[2]ANUARY`).
- A worn day in words (`TWEN?Y-FIRST`) may not be checked, and nor is a doubtful digit that might be
  a letter (`178(0/O)`).
- A birth may be taken for the death if `BORN` or its year is worn. `THOMAS COLE BO?N 1832` and
  `THOMAS COLE BORN 183?` are confident for a man who died in 1832.
- An age may be matched with the day of death. `THOMAS COLE AGED 19 AUGUST 1832` is confident for a
  man of 42 who died on the 19th, and so is `IN THE 19TH YEAR OF HIS AGE AUGUST 1832`.
- Months may be taken for years if the word has fewer than three clear letters (`AGED 11 MO[4]`).

**The right entry may be said to be contradicted.**
- Every date in a person's text counts, even a spouse's or the day when the stone was put up. A lone
  date with no `BORN` before it and no wear after it is taken for the death, as in
  `THOMAS COLE 1790`.
- A word of death turns the next date into a death, even in an epitaph. So the birth is said to
  contradict in `ASLEEP IN JESUS THOMAS COLE 1790 - 1832` and
  `THOMAS COLE KILLED AT SEA 1790 - 1832`.
- Wear can change what a date seems to say, as in `BO?N 1790`, `F?VE AND TWENTIETH` and
  `DIED 19 AUGUST 18[2] MAY [2] REST`.
- `JUN.` for junior is read as June, as in `THOMAS COLE JUN. 1790-1832`.

**A family stone may be divided wrongly.**
- A date only counts for the person in whose text it stands. It isn't checked for John in
  `JOHN MARSH ALSO ANN HIS WIFE BOTH DIED 1850`.
- Every clear `ALSO` begins a new person, even in `BE YE ALSO READY`. That cuts Hannah off from her
  date in `HANNAH FELL ALSO KNOWN AS NAN DIED 1850`.
- Two people are read as one if `ALSO` is worn and there's no `--`, and each one's dates are held
  against the other. A line of `---` or `—`, which a word processor may make of `--`, is ignored.
- A surname is only understood from an earlier person. So in
  `ANN DIED 1850 ALSO JOHN MARSH HER HUSBAND`, Ann isn't a confident match.

**The owner may not be shown.** If in doubt, try a wider margin.
- A doubt takes no points away, so a doubted entry can leave the owner's more than the margin
  behind. That can happen if whoever erected the stone has the longer name.
- A fuller row beats a bare one that fits. `JOHN MARSH DIED JUNE 18[2]` goes to a John Marsh whose
  row has June, over one whose row has just a year. A row for William hides one for Wm. likewise.
- A surname that spells a month can hide an entry that fits. `MARCH 1843 ELIZABETH MARCH` may show
  only an Elizabeth March who died in June, and not another Elizabeth who died in March.

**The register and the summary have traps of their own.**
- Ditto marks (`"`) in a register are read as CSV quotes, and can join two rows without warning. Nor
  is there a warning if two rows have one id.
- A summary doesn't say which of several rivals a date contradicts, even if that's all of them. With
  hundreds of rivals, its third field can be longer than a spreadsheet's cell holds.
- Nothing in a summary is quoted, so paste it as plain text if a stone's name or an id begins with
  `=` or `"`.

## A summary for a spreadsheet
`--summary` prints one line for each person in place of their report, and nothing else. Its three
fields are parted by tabs: the heading, the verdict, and whose stone it seems to be, or `-`.

    printf '== Gate\nJOHN MARSH DIED 1843\n== Fragment\n[...] MEMORY [...]\n' |
      tmp/headstone demo/register.csv --summary

That prints:

    Gate	Confident match.	B03: John Marsh, died 14 June 1843, aged 61
    Fragment	No candidate: too little of what was read fits any entry.	-

An undecided person's third field has every candidate, in the report's order, parted by `; `. A
candidate whose surname was only understood ends with `(Surname understood from person 1)`. A tab or
a line break in a name or an id is printed as `�`.

## How a stone is read
You don't need these rules to use the command, but they explain its answers. Their exceptions are
under "When to check a stone yourself", and NOTES.md has the finer points.

### Family stones
A new person's text begins at each clear, whole `ALSO` that no wear touches, and after each line of
just `--`. Each person is matched and reported as a separate stone would be, with their own dates.

    printf '== North wall\nJOHN MARSH DIED 1843\nALSO ANN HIS WIFE DIED JAN 9 1850\n' |
      tmp/headstone demo/register.csv

That prints this, and then the key to the brackets:

    == North wall (person 1 of 2)
    Confident match.
      B03: John Marsh, died 14 June 1843, aged 61 (score 130)
        JOHN MARSH DIED 1843

    == North wall (person 2 of 2)
    Confident match.
      B05: Ann Marsh, died 9 January 1850, aged 64 (score 102)
        ALSO ANN HIS WIFE DIED JAN 9 1850
        Surname understood from person 1.

- **Understood surnames.** A person gives the stone a family surname if every entry within 12 points
  of their best has it, and at least half of it was read. For later people, an entry with that
  surname isn't charged the usual 24 points for leaving it out. Such a match is only confident if a
  clear word such as `HIS`, `WIFE` or `DIED` follows the given names, and any `WIFE OF` or the like
  goes on with a clear `THE ABOVE`. So `ALSO SARAH JONES` isn't a confident Sarah Marsh.
- **The same entry twice.** An entry that would be a confident match for several people on a stone,
  such as a father and son, is confident for none of them.

### Relatives
After a clear kinship and `OF`, given names aren't matched until the next clear opening, such as
`IN MEMORY OF`. A surname is, so `MARY WIFE OF WILLIAM HOLLOWAY` finds Mary Holloway. The kinships
are:

    WIFE HUSBAND WIDOW RELICT CONSORT SPOUSE
    SON SONS DAUGHTER DAUGHTERS DAU DAUR DAUGHR CHILD CHILDREN INFANT HEIR HEIRESS
    MOTHER FATHER SISTER BROTHER AUNT UNCLE NIECE NEPHEW COUSIN
    GRANDMOTHER GRANDFATHER GRANDSON GRANDDAUGHTER GRANDCHILD

Any of them may have `STEP` before it or `IN-LAW` after it, with or without hyphens.

A worn one only raises a doubt about the name after it. It may have lost letters, as in `WIF? OF`,
or its space, as in `WIF[2]OF`, or have letters that weathered alike, as in `WIEE OF` and `WIFE OE`.

A surname that's found only after a kinship and `OF` may be just the relative's, and is doubted if:
- The word after the given names is clear, and isn't a kinship, a number or ordinary wording such as
  `THE`, `BELOVED`, `ELDEST` or `DIED`. Every uncontradicted entry with the same first given name
  and that word for a surname is then shown too, whatever its score. So
  `ANN COLE DAUGHTER OF WILLIAM THACKERAY` shows both Ann Thackeray and Ann Cole.
- It's only after a second one, as in `ANN WIFE OF JOHN COLE AND DAUGHTER OF JOHN MARSH`.

### Dates
A date in a person's text is held against their entry if it's written in one of these ways. Any
other way isn't, though a part such as its year may still be read, and a clear digit that the entry
can't explain raises a doubt.

| Part | Ways of writing it |
|-|-|
| Date | `30 JUNE 1799`, `JUNE 30 1799`, `30.6.1799`, `6.30.1799`, `JUNE 1799`, `30 JUNE`, `JUNE 30`, `1799`, or a month by itself, as below |
| Day | `1` to `31`, `1ST` to `31ST`, `FIRST` to `THIRTY-FIRST`, `ONE AND TWENTIETH` to `NINE AND TWENTIETH`, or `ONE AND THIRTIETH`, with or without hyphens |
| Month | its first three letters and then any of its others in order, as in `JAN`, `JANRY`, `DECEMB` and `OCTOBER`, or `APL` |
| Year | four digits, or Roman numerals after 1500, as one word or parted only by stops, as in `M.DCC.XCIX`. Four digits before 1752, a slash and the last one or two digits of the next year, as in `1749/50`, fit either year |
| Between the parts | `THE` or `YE`, `OF`, `DAY`, `AD`, `A.D.`, `ANNO DOMINI`, `IN THE YEAR` and `IN THE YEAR OF OUR LORD` |

After `DIED` or the like, a month straight after a year that has none belongs to that year. `IN` or
`ON` may stand before a month there, or after `DIED`. A month that has no day beside it or year
after it only counts in these places:

| The month comes | As in | It counts before |
|-|-|-|
| whole, and straight after `DIED`, `BORN` or the like | `DIED IN JUNE` | anything |
| further on from such a word | `DIED AT YORK JUNE [4]` | `AGED`, the end, wear or a worn word, but `MAY` not before a worn word |
| straight after the year of death | `DIED 1843 DECEMBER` | the same, but `MAY` only before `AGED` or the end |
| whole, and after wear, with no such word | `D[3] JUNE` | `AGED`, the end or wear |

Digits straight after `AGED`, `AGE` or `AET` are never held against an entry as a day, though they
may be matched with its day.

For an entry whose surname spells a month, as in `ELIZABETH MARCH 1843`, the first such word is the
name and no month. That's unless a day stands straight before it, or `BORN`, `DIED` or the like
anywhere before it, or the entry's surname is found in another word. A year after it is still
checked, and for other entries it's a month.

A worn word such as `?ANUARY` isn't a clear month. But if it has at least three clear letters, isn't
part of the entry's name and could be a month, and every month that it could be would contradict the
entry there, the match isn't confident. For this, a doubtful letter is any of its alternatives, and
a gap is any number of letters.

A worn word that begins with a clear `MDC` and could be a Roman year, such as `MDCCCXL[3]`, is a
number that the entry has to account for, as `184?` is.

### Ages
A number before a clear `MONTHS`, `MTHS`, `MOS`, `WEEKS`, `WKS` or `DAYS` earns no points as an age.
Nor does one before their singulars, after `AGED`. An entry accounts for it if its age is the whole
years that it makes: 0 for 11 months, and 1 for 18. After an age in years, as in
`61 YEARS AND 3 MONTHS`, only the years are checked.

A worn word such as `MON?HS` takes no points away, but an entry that needs the number to be years is
doubted.

## How fast it is
These are whole runs on four cores of a Xeon with AVX-512. Each time is the middle one of 21 runs.

| Burials | Stones | Time | Memory |
|-|-|-|-|
| 20,000 | 1,000 | 0.08 s | 16 MB |
| 100,000 | 5,000 | 0.95 s | 48 MB |
| 100,000 | 1 | 0.024 s | 17 MB |

`slow/load.py tmp/town 20000 1000` makes such a load, as tmp/town.csv and tmp/town.txt. A run takes
longer if the names are more varied, or if more stones have thousands of rivals. Against a large
register, one stone can take minutes if its name is lost and it has some 2,000 letters, or dozens of
wide gaps.

Entries share most of their wordings, so each distinct piece of a name or a date is compared with a
stone once, 64 at a time with SIMD. That gives every entry a bound that its score can't pass, and
only the few that still have a chance are aligned in full. Stones are shared among all cores, but
the people on one stone take turns on one core, since each may give a surname.
