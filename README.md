# Worn Headstone Reader

Suggests whose stone it is, from the few letters that can still be read and a burial register. It
compares each inscription with every wording that each entry might have, prints the candidates with
their restored text, and says which spot to look at again.

    stet build -o tmp/headstone
    tmp/headstone demo/register.csv demo/stones.txt
    echo 'JO[2] MA(P/R)SH DIED 18[2]' | tmp/headstone demo/register.csv

The last of those prints this, and then a key to the brackets:

    == unnamed stone
    Undecided between 2 candidates.
      B03: John Marsh, died 14 June 1843, aged 61 (score 96)
        JO[hn] MA[r]SH DIED 18[43]
      B04: John Marsh, died 30 January 1871, aged 58 (score 96)
        JO[hn] MA[r]SH DIED 18[71]
      Look again at line 1, column 24:
        JO[2] MA(P/R)SH DIED 18[2]
                               ^^^
        [43] would point to B03.
        [71] would point to B04.

It exits with 1 for a mistake in either file, and with 2 for a wrong option or an unreadable file.

## Transcribing
Write the stone line by line. Case and accents don't matter, and punctuation only does inside a year.
A `#` or `==` after the start of a line is refused, except in a stone's name.

| Write | For |
|-|-|
| `== North wall` | the start of a stone, and its name |
| `# mossy` | a comment, on a line of its own |
| `--` | on a line of its own, the start of another person's text, where `ALSO` is worn or absent |
| `(C/G)`, `(C)` | one doubtful letter or digit, with its alternatives |
| `?` | exactly one lost letter |
| `[4]` | a gap about 4 letters wide, counting spaces |
| `[2-6]` | a gap 2 to 6 letters wide |
| `[...]` | a gap of unknown width, a broken edge, or a gap wider than 99 |

The register is a CSV file with the columns `given`, `surname` and `died`, and optionally `id`,
`born` and `age`. Dates look like `1843-03-27`, `1843-03` or `1843`. Other columns are ignored.

## Family stones
A new person's text begins at each clear, whole `ALSO` that no wear touches, and after each line of
just `--`. Each person is matched and reported as a separate stone would be, with their own dates.

    printf '== North wall\nJOHN MARSH DIED 1843\nALSO ANN HIS WIFE DIED JAN 9 1850\n' |
      tmp/headstone demo/register.csv

That prints:

    == North wall (person 1 of 2)
    Confident match.
      B03: John Marsh, died 14 June 1843, aged 61 (score 130)
        JOHN MARSH DIED 1843

    == North wall (person 2 of 2)
    Confident match.
      B05: Ann Marsh, died 9 January 1850, aged 64 (score 102)
        ALSO ANN HIS WIFE DIED JAN 9 1850
        Surname understood from person 1.

- **Understood surnames.** A person gives the stone a family surname if every entry within 12 points
  of their best has it, and at least half of it was read. For later people, an entry with that
  surname isn't charged the usual 24 points for leaving it out. Such a match is only confident if a
  clear word such as `HIS`, `WIFE` or `DIED` follows the given names, and any `WIFE OF` or the like
  goes on with a clear `THE ABOVE`. So `ALSO SARAH JONES` isn't a confident Sarah Marsh.
- **The same entry twice.** An entry that would be a confident match for several people on a stone,
  such as a father and son, is confident for none of them.

These are its limits, so check such a stone yourself:
- Only `ERECTED` is known to say who put a stone up. `RAISED BY JOHN SMITH` and
  `JOHN SMITH AND SONS ERECTED THIS` can be a confident match for him.
- A date that two people share, as in `JOHN MARSH ALSO ANN HIS WIFE BOTH DIED 1843`, only counts for
  the one in whose text it stands.
- A worn `ALSO` with no `--` leaves two people as one, so each one's dates are held against the other.
- A surname is only understood from an earlier person. So in `ANN DIED 1850 ALSO JOHN MARSH HER
  HUSBAND`, Ann is charged for leaving hers out, and isn't a confident match.

## Relatives
After a clear kinship and `OF`, given names aren't matched until the next clear opening, such as
`IN MEMORY OF`. A surname is, so `MARY WIFE OF WILLIAM HOLLOWAY` finds Mary Holloway. The kinships
are:

    WIFE HUSBAND WIDOW RELICT CONSORT SPOUSE
    SON SONS DAUGHTER DAUGHTERS DAU DAUR DAUGHR CHILD CHILDREN INFANT HEIR HEIRESS
    MOTHER FATHER SISTER BROTHER AUNT UNCLE NIECE NEPHEW COUSIN
    GRANDMOTHER GRANDFATHER GRANDSON GRANDDAUGHTER GRANDCHILD

Any of them may have `STEP` before it or `IN-LAW` after it, with or without hyphens.

A worn one only raises a doubt about the name after it. It may have lost letters, as in `WIF? OF`,
or its space, as in `WIF[2]OF`, or have letters that weathered alike, as in `WIEE OF` and `WIFE OE`.

A surname that's found only after a kinship and `OF` may be just the relative's, and is doubted if:
- The word after the given names is clear, and isn't a kinship, a number or ordinary wording such as
  `THE`, `BELOVED`, `ELDEST` or `DIED`. Every uncontradicted entry with the same first given name
  and that word for a surname is then shown too, whatever its score. So
  `ANN COLE DAUGHTER OF WILLIAM THACKERAY` shows both Ann Thackeray and Ann Cole.
- It's only after a second one, as in `ANN WIFE OF JOHN COLE AND DAUGHTER OF JOHN MARSH`.

These are its limits, so check such a stone yourself:
- A worn surname isn't noticed, so `ANN C?LE DAUGHTER OF WILLIAM THACKERAY` can be a confident Ann
  Thackeray. So can `ANN DAUGHTER OF WILLIAM THACKERAY AND WIFE OF JOHN COLE`.
- A kinship that isn't listed, or has fewer than three clear letters, as in `S?N OF`, isn't noticed.
- In `JOHN SON OF JOHN MARSH`, only the dates and the age can tell the son's entry from the
  father's.

## Dates
A date in a person's text is held against their entry if it's written in one of these ways. Any
other way isn't, though a part such as its year may still be read, and a digit that the entry can't
explain raises a doubt.

| Part | Ways of writing it |
|-|-|
| Date | `30 JUNE 1799`, `JUNE 30 1799`, `30.6.1799`, `6.30.1799`, `JUNE 1799`, `30 JUNE`, `JUNE 30`, `1799`, or a whole month by itself straight after `DIED`, `BORN` or the like, with or without `IN` or `ON`. Further on, it counts before a gap, a worn word, `AGED` or the end, as in `DIED AT YORK JUNE [4]` |
| Day | `1` to `31`, `1ST` to `31ST`, `FIRST` to `THIRTY-FIRST`, `ONE AND TWENTIETH` to `NINE AND TWENTIETH`, or `ONE AND THIRTIETH`, with or without hyphens |
| Month | its first three letters and then any of its others in order, as in `JAN`, `JANRY`, `DECEMB` and `OCTOBER`, or `APL` |
| Year | four digits, or Roman numerals after 1500, as one word or parted only by stops, as in `M.DCC.XCIX`. Four digits before 1752, a slash and the last one or two digits of the next year, as in `1749/50`, fit either year |
| Between the parts | `THE` or `YE`, `OF`, `DAY`, `AD`, `A.D.`, `ANNO DOMINI`, `IN THE YEAR` and `IN THE YEAR OF OUR LORD` |

After `DIED` or the like, a month straight after a year that has none belongs to that year, with or
without `IN` or `ON`, as in `DIED 1843 DECEMBER`. By itself, it counts before a gap, a worn word,
`AGED` or the end, and `MAY` only before the last two.

Digits straight after `AGED`, `AGE` or `AET` are never held against an entry as a day. They can
still be matched with its day, so `THOMAS COLE AGED 19 AUGUST 1832` is confident for a man of 42.

For an entry whose surname spells a month, as in `ELIZABETH MARCH 1843`, the first such word is the
name and no month. That's unless a day stands straight before it, or `BORN`, `DIED` or the like
anywhere before it, or the entry's surname is found in another word. A year after it is still
checked, and for other entries it's a month.

A worn word such as `?ANUARY` isn't a clear month. But if it has at least three clear letters, isn't
part of the entry's name and could be a month, and every month that it could be would contradict the
entry there, the match isn't confident. For this, a doubtful letter is any of its alternatives, and
a gap is any number of letters.

A worn word that begins with a clear `MDC` and could be a Roman year, such as `MDCCCXL[3]`, is a
number that the entry has to account for, as `184?` is.

These can still be misjudged, so check the date on such a stone yourself:
- a month that a gap joins to the next word, as in `DIED[2]ANUARY 1799`
- a worn day in words, as in `TWEN?Y-FIRST` or `F?VE AND TWENTIETH`
- a worn `BORN` or `DIED`, as in `BO?N 1790`
- a worn `MAY HE REST`, as in `DIED 19 AUGUST 18[2] MAY [2] REST`
- a Roman year with spaces in it, as in `M DCC XCIX`

## Ages
A number before a clear `MONTHS`, `MTHS`, `MOS`, `WEEKS`, `WKS` or `DAYS` earns no points as an age.
Nor does one before their singulars, after `AGED`. An entry accounts for it if its age is the whole
years that it makes: 0 for 11 months, and 1 for 18. After an age in years, as in
`61 YEARS AND 3 MONTHS`, only the years are checked.

A worn word such as `MON?HS` takes no points away, but an entry that needs the number to be years is
doubted. These can still be misjudged, so check the age on such a stone yourself:
- a word that has fewer than three clear letters, as in `AGED 11 MO[4]`
- an age in words, as in `AGED ELEVEN MONTHS`, which isn't checked

## Reading the answer
Only what's outside brackets was clearly read. `[ohn]` is restored from the register or from common
wording, `[...]` is unexplained, `[c/g]` is still in doubt, `E[=f]` was read as E where the wording
has F, and `[+e]` is in the wording but not on the stone.

A clear letter that matches earns 8 points, one that weathers alike (E and F, 3 and 8) earns none,
and a wrong one costs 12. Every entry within 12 points of the best is shown. `--margin 30` shows
more, and makes a confident match harder. A match is confident only if it has no rival, no clear date
contradicts it, no worn month rules it out, and enough was read. NOTES.md has the details.

**A doubted entry can still hide the owner.** A doubt takes no points away, so the owner's entry may
be more than the margin behind it, and not be shown. If a match isn't confident, try a wider margin.

## A summary for a spreadsheet
`--summary` prints one line for each person in place of their report, and nothing else. Its three
fields are parted by tabs: the heading, the verdict, and whose stone it seems to be, or `-`.

    printf '== Gate\nJOHN MARSH DIED 1843\n== Fragment\n[...] MEMORY [...]\n' |
      tmp/headstone demo/register.csv --summary

That prints:

    Gate	Confident match.	B03: John Marsh, died 14 June 1843, aged 61
    Fragment	No candidate: too little of what was read fits any entry.	-

- An undecided person's third field has every candidate, in the report's order, parted by `; `. Only
  the full report says which of them a date contradicts. With hundreds of rivals, the field can be
  longer than a spreadsheet's cell holds.
- A candidate whose surname was only understood ends with `(Surname understood from person 1)`.
- A tab or a line break in a name or an id is printed as `�`. Nothing is quoted, so paste the lines
  as plain text if a stone's name or an id begins with `=` or `"`.

## How sure it is
Nothing proves that a confident match is the stone's owner. Whether its name and age fit the stone
is only tested, and REVIEWS.md has stones where they don't. For all the rules here, these steps are
only tested too: reading the register and the transcriptions, cutting a stone into its people, and
passing the text on to the terminal. Below, a stone means one person's text.

Proved of each person's report (`report.of_person`, and `reports_on` in main):
- Every candidate is printed with its id, its score and a line of restored text. Outside its
  brackets, that line has exactly the symbols that were clearly read, in order. What goes inside the
  brackets, and the rest of the report, are only tested.
- "Confident match" is only printed for a single entry, which none of the clear dates that were
  found contradicts. Finding days, months and Roman years is only tested, and some are missed.
  Telling a birth from a death, or a surname from a month, is only tested too.
- Every year that's written as four clear digits is found. For a confident match, none is after the
  entry's death, and if the register gives a birth, each is the year of the birth or the death. For
  `1749/50`, either of its two years will do.
- One entry is never a "Confident match" for two people on the same stone.
- If a candidate's surname is left out, and was taken for the family's, the report says that it's
  understood from an earlier person. Which surnames are the family's, who gave each, and when one
  counts as read, are only tested.

Proved of each person's summary (`summary.of_person`, `reports_on`, and `verdicts_agree` in
src/proofs/main.stet):
- It has the heading, the verdict and a third field, with just two tabs and no line break. That no
  name has a tab or a line break is checked on every run. Ending the line is only tested.
- Its verdict is word for word the one that the full report would give at that point in the run.
  Whole runs with and without `--summary` are only compared by tests (test/survey.py).
- It has every candidate's id, and says so if a candidate's surname was only understood. The names,
  the dates and the candidates' order are only tested.

Proved of the search through the whole register, for reports and summaries, **provided that the
vector aligners are right**. An entry's score here is the scalar aligner's, which uses no SIMD.
- If any entry earns enough to be named, every entry within the margin of the best is printed. A
  report gives its score, which allows for whichever surnames were taken for the family's.
- The same holds among just the entries that no date contradicts. Here the MARCH of
  `MARCH 1843 ELIZABETH MARCH` isn't held against Elizabeth March, so she can crowd out another
  entry, even though her report then calls that word a month. So can someone whose surname March is
  only understood.
- "Confident match" is only printed if every other entry is more than the margin behind.

That the vector aligners are right is **only tested**, by four claims in src/scorer.stet. They say
that no shortcut underrates an entry or drops one that could be shown, that such an entry gets its
exact score and none gets too much, and that the score needed to be named is worked out correctly.

Proved of single steps:
- A date that's found contradicts an entry unless all of it fits the death, or all of it fits the
  birth as far as the register gives one. One that's taken for a death has to fit the death, and the
  same goes for a birth. `1749/50` fits either of its years.
- A year after the death always contradicts. For `1749/50`, both years have to be after it.
- If the register has an age and no birth, a year has to be the death's, or one of the two years of
  birth that the age implies.
- If the register has no birth or age, a date has to fit the death unless it's taken for a birth. A
  confident match then needs the year of its death on the stone, unless every year that was found is
  in a date straight after `BORN`. Finding that word is only tested.
- A date that fits the death is never held against the entry, unless it's taken for a birth. Nor is
  one that's taken for a birth, and fits the register's.
- A day only fits another, as `[6] FIRST` fits the 21st, if the marks before it have room for TWENTY
  or THIRTY. That this is allowed for every day in words, and for none in digits, is only tested.
- A confident match has no word that was judged to be a worn month that can't be the entry's.
  Splitting the stone into words, and judging each, are only tested.
- No score is too large for the vector aligners' 16-bit or 8-bit numbers. That relies on the lengths
  of the phrases, which are checked as they're aligned.

Checked on every run, which stops if a check fails:
- Every candidate's alignment is added up again by scalar code. It has to spell one of the entry's
  wordings, as the search lists them, and earn just its score. So no score is too high. A name of
  over 400 letters is scored by the scalar aligner instead.
- The scalar aligner aligns some candidates afresh, and has to get the same scores. A run of 64
  stones or fewer shares up to 64 such checks among its best candidates. In a longer run, every
  eighth stone gets one. The people on a family stone get about as many as they would apart.

Tested, and not proved:
- The scalar aligner gives the scores of a plain version that has its own copy of the costs. That
  spells out every wording of small entries, and goes slot by slot for real ones. Both take their
  phrases from src/wordings.stet, which is tested by examples. That covers understood surnames,
  the given names that aren't matched after `WIFE OF` or the like, and a number before `DAYS`.
- The search gives the same answer as aligning every entry with the scalar aligner. That's tested on
  the demo, on generated stones, and through the built program on 122 stones, 17 of them for four
  people, and registers of 2,000 to 100,000 entries (test/every_entry.stet). On 1,300 more, it's
  compared with a search that has a wider margin, and so skips less (test/survey.py).
- Dates drawn in the forms above, with the month clear or worn, never contradict their owner, and
  rule out other entries as described. Every all-number date of one year is tried too, and so are
  months after the year of death.
- Wear elsewhere in a date doesn't hide its month after `DIED`, or turn a birth into a death, except
  as listed under Dates.
- A worn Roman year is doubted just if it can't be the entry's, and a surname that spells a month
  gets the verdict that another surname would.
- A name that a listed kinship and `OF`, or `ERECTED BY`, leads up to is never a confident match,
  except as listed under Relatives. An `ALSO` may come between `ERECTED BY` and the name, as
  NOTES.md describes.
- A surname that may be just a relative's is doubted, and the entries that have the stone's own are
  shown beside it.
- An age in months, weeks or days fits just the whole years that it makes, and isn't taken for that
  many years, except as listed under Ages.
- A confident match needs no digit between two that were read side by side.
- A person's dates are held against nobody else on the stone.
- The other reasons for doubt, and the choice of a spot.
- Accuracy, on a made-up parish of 2,000 (test/survey.py). For 1,000 worn stones, the owner was
  always among the candidates, about 60% were confident matches, and none of those was wrong. Of
  500 stones whose owners weren't in the register, 3 were confidently given to someone similar. Of
  2,000 people on worn family stones, over 40% were confident matches. One of those was wrong, where
  a given name and the `WIFE` after it had worn away. The scores haven't been tuned on real stones.

## How fast it is
Entries share most of their wordings, so each distinct piece of a name or a date is aligned with a
stone once, 64 at a time in byte lanes. That gives every entry a bound that its score can't pass.
Entries whose bounds leave them a chance get tighter ones, and the few that remain are aligned in
full, 32 at a time in 16-bit lanes. Stones are shared among all cores. A family stone is about as
much work as its people apart, but they take turns on one core, since each may give a surname.

These are whole runs on four cores with AVX-512. With only AVX2, the first takes about 0.08 s.
They were timed before scores were checked on every run, which adds about 5% and up to 4 MB.

| Burials | Stones | Time | Memory |
|-|-|-|-|
| 20,000 | 1,000 | 0.04 s | 15 MB |
| 100,000 | 5,000 | 0.4 s | 43 MB |
| 100,000 | 1 | 0.012 s | 17 MB |

`slow/load.py tmp/town 20000 1000` makes such a load, as tmp/town.csv and tmp/town.txt. A run takes
longer if the names are more varied, or if more stones have thousands of rivals.
