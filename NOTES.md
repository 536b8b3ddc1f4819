# Notes

## Rules that must always hold
1. The fast search shows exactly the entries, with the scores, that a plain alignment of every entry
   would.
2. I can always tell a restored letter from one that was read, and nothing that was clearly read is
   changed or left out. A summary has no restored text at all.
3. If a clearly read date contradicts an entry, in any form that README.md lists, I'm never told
   that it's a confident match.
4. If the best candidate has close rivals, I see all of them, and none is called confident.
5. A transcription or a register row that can't be understood is refused, with its line. It's never
   guessed at or skipped.
6. An entry's own date, in any form that README.md lists, is never held against it. The exception is
   a date that's misread, as README.md's limits describe: the birth in
   `ASLEEP IN JESUS THOMAS COLE 1790 - 1832` is taken for a death.
7. A worn month that can't be the entry's, by README.md's rule, never leaves a match confident.
8. Whoever is named only as having erected the stone is never a confident match. This is only kept
   where the stone says ERECTED, in the ways listed below.
9. One entry is never a confident match for two people on the same stone.
10. A clear date is held against the candidates of the person in whose text it stands, and against
    nobody else's.
11. I'm always told when a surname was only understood, and it never appears as if it was read.
12. In a summary, each person has exactly one line, with exactly three fields.
13. The verdict in a summary is always the one that the full report gives.
14. A confident match never needs a digit put between two that I read side by side.
15. The relative named after a clear kinship and OF is never a confident match, for any kinship that
    README.md lists. An entry can still match the owner's own name, if the two share it.
16. An age in months, weeks or days is never taken for that many years. This is only kept where the
    word for them is clear, or has three clear letters.

## Other rules
Family stones
- A person's text begins at each ALSO that's a clear word by itself, and after each line of just
  `--`. A person with no text is skipped, but a stone with none is still reported. In the rules
  under the other headings, a stone means one person's text.
- A person gives the stone a family surname if all entries within 12 points of their best share it,
  whatever the margin, and half of it is read for the first candidate, with no letter that weather
  can't explain. It needn't be a confident match. MC and MAC count as one, and case and accents
  don't matter.
- For later people, an entry with a family surname may leave it out for free. It's written if any
  wording that has it scores as much.
- An understood surname counts as read if the word after the given names is a clear HIS, HER, THEIR,
  THE, BELOVED, WHO, BORN, DIED, AGED, kinship or number, and every WIFE OF or the like, even a worn
  one, goes on with a clear THE ABOVE. A number begins with a digit, as `1850` and `9TH` do. If the
  given names end in a gap that they don't fill, the next word may be in it, and isn't clear.
- Where a surname such as March is understood, the word MARCH is a month.
- An entry that would be a confident match for several people is doubted for each of them.
- ERECTED BY reaches past an ALSO, so in `ERECTED BY ANN FOX ALSO JOHN SMITH` John is doubted, unless
  an opening comes between, or his text has a digit or DIED or the like. Those two don't help after
  the BY of `ALSO BY` or `ERECTED TO ANN ALSO JANE BY`. A `--` with no ALSO always starts afresh.
- Wear may touch a clear opening or THE ABOVE, which stay what they are. It may not touch the word
  after the given names, since `HER[4]` may be Herbert, or a kinship and its OF, since `[4]SON OF`
  may be Johnson.

Wordings
- Wordings are English, and letters are Latin. A name in another script is refused.
- A wording has an opening such as IN MEMORY OF, the given names, the surname, the birth, the death
  and the age, in that order. Any part may be missing, and other text may stand between them.
- The openings are IN MEMORY OF, IN LOVING MEMORY OF, TO THE MEMORY OF with or without SACRED, HERE
  LIES, HERE RESTS and HERE LIETH THE BODY OF.
- From a clear, whole kinship and OF up to the next clear opening, no given names are matched or
  restored. A surname may be. WIFE TO, WIFE UNTO and a worn WIFE OF only raise a doubt.
- Given names may be shortened (WM, ELIZTH) or be initials, and middle names may be left out. MC and
  MAC stand for each other. Dates may be in words or numbers, and years in Roman numerals.
- If the register has only one of the birth and the age, the other is worked out, to within a year.
- A gap of about n letters may be 1 + n/6 wider or narrower for free, and more at a small cost.

Dates
- Every clear date in a person's text is held against the entry, even if it's a spouse's or the day
  when the stone was put up.
- The first MARCH of `MARCH 1843 ELIZABETH MARCH` is a month, as it is wherever the alignment finds
  her surname in another word, even a worn one.
- `M.M.` is only the year 2000 after BORN, DIED or the like.
- A year is clear if all of it was read. A Roman one isn't if wear that touches it may hide more of
  it, as after any ending but IV, IX or IIII, or before MM. Wear just after a stop touches it too.
- Letters that only stops part are one Roman year if all of them spell one, so `M.D.L.R.C.P.` isn't.
  That leaves out the other words of a date, and AGED, so `OB.MDCC.XCIX` is 1799.
- `1749/50` fits both years in any month, and may have spaces around its slash or wear after it.
- A day needs its month, and no wear touching it, except after the end of 1ST or FIRST.
- If the wear before FIRST to NINTH could be TWENTY or THIRTY, going by its letters and its width,
  the day fits those readings too. So `[6] FIRST OF MAY` fits the 1st, the 21st and the 31st. Only
  a gap's greatest width counts, and one that can hold the whole word may, whatever is before it.
- A month that wear touches is clear only in a spelling that wordings use, such as SEPT, and not in
  a rarer one, such as SEPTR. One of three letters also needs a day before it, or else an earlier
  BORN or DIED and no wear straight after it.
- MAY before a worn word is only a month straight after BORN or DIED, so `DIED 18[2] MAY H? REST`
  has no date. Straight after them it always is, even in `DIED MAY HE REST`.
- A worn day in words doesn't count. A month just before a worn word is only a date after a clear
  BORN or DIED, so only the year of `D?ED JUNE THE THIRT[4] 1799` is checked.
- A B or a D just before a surname such as March means BORN or DIED, unless it's one of the entry's
  initials.
- A worn word could be a month in any spelling that a clear one may have, and a gap in it may be no
  letters at all. It's part of the name only if all its letters are. An apostrophe doesn't end it,
  and a doubtful digit does.
- A worn month's gap holds only letters of the month, and doesn't part it from the word beside it. So
  `BORN [12]ECEMBER 30 1799` is tried as a birth, and `DIE[2]MAY` is no month. A digit that the gap
  touches is no clear day, as in `3[2]ECEMBER`, where rule 6 comes before rule 7.
- BORN, DIED and similar words say which event a date is. Otherwise the first of two years or two
  months is the birth, and any other date with no wear after it is the death. The rest have to fit
  the death, or a birth that the register gives or implies.
- B and D count as such words just before a date, unless they end an abbreviation such as M.D.
- BORN reaches as far as a year, even a worn one. `17[2]` is taken for one unless DIED follows.
- If more than a worn day stands between BORN and a date, that date can fit either event. But it's
  the birth if the stone has a death elsewhere, or if the words between are clear and there's wear
  after the date.
- A day between two months belongs to the second, unless that's the MAY of MAY SHE REST or the like.
  A month between two days takes the second if a year follows, and otherwise the first.
- A month after a year of death isn't that year's if another year follows it. A year only has a
  month already if that's clear, as in `DIED JUNE [2] 1843`.
- A day in words is never taken for an age. It's read even where it ends a longer number that's worn
  or is no day, so `F?VE AND TWENTIETH` is the 20th.
- 3.4.1843 fits both March and April.
- `died` is the day of death. If a register gives the burial, give only its month or year.

Ages
- Months, weeks and days add up, so 11 MONTHS 5 WEEKS is one year. A year is 365 days, so 52 WEEKS
  is none. If the register has a birth and no age, either age that the years allow will do.
- A worn number fits any age that it could make, with up to two digits, or three for days. A gap of
  five letters or more may hold YRS, so the 61 of `AGED 61[9]MONTHS` is years.
- `AGED 61 AND 3 MONTHS` and `AGED 61 [5] 3 MONTHS` have an age in years.
- A singular counts anywhere after AGED, AGE or AET, until BORN, DIED or the like. The DAY of
  `14 DAY OF JUNE` never does.

Candidates
- An entry that can't be shown needn't be aligned in full, and only some candidates are aligned again.
- A close rival is within a fixed margin of the best score, which a user can widen but not narrow.
- Nobody is named unless the best entry earns 24 points beyond the stock words, and a confident match
  needs 64.
- If a date contradicts the best entry, the best that isn't contradicted is shown too, with its own
  uncontradicted rivals, if it earns those 24 points. A contradicted entry still counts as a rival.
  Nobody more is shown if the date only counts because the surname was found in another word.
- A confident match needs a letter of the given name and half of the surname, with no letter that
  weather can't explain. Nor may a whole first given name from the register stand just before it.
  A middle name or a short form isn't noticed there.
- Nor may WIFE OF or the like stand anywhere before the name, unless an opening follows it. That
  counts even if it's worn, as long as the kinship has three clear letters or is a clear IN LAW.
- ERECTED BY counts in the same way. A clear BY may come later, even after an opening, as in
  `ERECTED IN MEMORY OF ANN BY JOHN SMITH`. A name just before ERECTED THIS is doubted too. With no
  more left than `?ERE[7]`, it's taken for HERE LIES.
- Up to half the letters read of a kinship may only look alike. So may one letter of its OF, if the
  other is there. In `MOTHER IN [3] OF`, the gap is LAW, unless it has room for MEMORY.
- One letter of a given name isn't enough if the entry's first given name is clear after a clear
  kinship and OF, so `J SON OF JOHN MARSH` isn't a confident John Marsh.
- A surname is only a relative's if it isn't also between the given names and that kinship, half
  read and with no letter that weather can't explain. A worn kinship counts, and so do TO and UNTO.
  If the relative has the entry's first given name, even a worn word after the owner's is doubted.
- The ordinary words are listed in src/own_surnames.stet. An initial other than A isn't one, and nor is
  a word that's often a surname, such as YOUNG. MC and MAC count as one for the entries shown.
- Other words may only part the given names from the surname if they have a kinship. A plain SPOUSE,
  SONS, DAUGHTERS, DAUR, CHILDREN, GRANDSON, GRANDDAUGHTER, NIECE or NEPHEW won't do.
- A confident match has to account for every digit outside the clear dates, except for an age that
  the register can't check. It doesn't if its wording puts a digit between two of them, even
  doubtful ones.
- If the register has no birth or age, and no clear year is the death's, a year that's taken for a
  birth isn't accounted for. That's unless its date comes straight after the whole word BORN, with
  or without IN or ON. A worn part comes between, so `BORN ? MAY 1790` is doubted.
- A worn Roman year is accounted for if it could be the year of death, or of birth unless it follows
  DIED or the like. Longer forms such as XXXX count, and a gap may be any number of letters or part
  it from the next word.
- The spot to look at is the worn one that parts the most pairs of rivals. For a lone candidate it's
  the contradicting date, the first worn month that doesn't fit, or the spot that hides most of a
  name. A confident match gets none.
- A worn month is only reported if there's no other reason for doubt.

Input
- A row needs a surname and a year of death from 1000 to 9999. An age is whole years, up to 150, and
  a birth can't follow the death. A row without an id is called by its line.
- `...`, `…` and `_` outside brackets are refused, since they're probably meant as gaps.
