# Notes

## Rules that must always hold
README.md's limits are in its section "When to check a stone yourself".

1. The fast search shows exactly the entries, with the scores, that a plain alignment of every entry
   would.
2. I can always tell a restored letter from one that was read, and I'm told when a surname was only
   understood. Nothing that was clearly read is changed or left out. A summary has no restored text.
3. If a clear date in a person's text contradicts an entry, in any form that README.md lists, I'm
   never told that it's a confident match. Nor am I if a worn month can't be the entry's, by
   README.md's rule. The only exceptions are the missed dates among its limits, such as `BO?N 1832`.
4. An entry's own date, in any form that README.md lists, is never held against it. The only
   exceptions are the misread dates among its limits, such as the birth in
   `ASLEEP IN JESUS THOMAS COLE 1790 - 1832`.
5. A date is never held against anyone but the person in whose text it stands.
6. If the best candidate has close rivals, I see all of them, and none is called confident.
7. One entry is never a confident match for two people on the same stone.
8. Whoever is named only as having erected the stone is never a confident match. This is only kept
   where the stone says ERECTED, in the ways listed below.
9. The relative named after a clear kinship and OF is never a confident match, for any kinship that
   README.md lists. The exception is a relative who has the owner's name, as in
   `JOHN SON OF JOHN MARSH`.
10. A confident match never needs a digit put between two that I read side by side, even doubtfully.
11. An age in months, weeks or days is never taken for that many years. This is only kept where the
    word for them is clear, or has three clear letters.
12. A transcription or a register row that can't be understood is refused, with its line, and is
    never guessed at or skipped. The exceptions are ditto marks, which are valid CSV, and a line
    such as `---`, which is punctuation.
13. In a summary, each person has exactly one line, with exactly three fields and the verdict that
    the full report gives.

## Other rules
These add to README.md's. Except under the first heading, a stone means one person's text.

Family stones
- A person with no text is skipped, but a stone with none is still reported.
- A person can give the stone a family surname whatever the verdict and the margin. It's the first
  candidate's surname that has to be half read, with no letter that weather can't explain.
- A later person's family surname is written if any wording that has it scores as much.
- The words that let an understood surname count as read are HIS, HER, THEIR, THE, BELOVED, WHO,
  BORN, DIED, AGED, a kinship, and any that begins with a digit. Even a worn WIFE OF or the like has
  to go on with THE ABOVE. If the given names end in a gap that they don't fill, the next word may
  be in it, and isn't clear.
- Wear may touch a clear opening or THE ABOVE. It may not touch the word after the given names,
  since `HER[4]` may be Herbert, or a clear kinship and its OF, since `[4]SON OF` may be Johnson.

Wordings
- Wordings are English, and letters are Latin. A name in another script is refused.
- A wording has an opening such as IN MEMORY OF, the given names, the surname, the birth, the death
  and the age, in that order. Any part may be missing, and other text may stand between them.
- The openings are IN MEMORY OF, IN LOVING MEMORY OF, TO THE MEMORY OF with or without SACRED, HERE
  LIES, HERE RESTS and HERE LIETH THE BODY OF.
- Given names may be shortened (WM, ELIZTH) or be initials, and middle names may be left out. A
  month may be a word or a number, and a year may be in Roman numerals.
- MC and MAC count as one, in wordings, in family surnames and for the entries shown beside a
  relative's surname.
- If the register has only one of the birth and the age, the other is worked out, to within a year.
- A gap of about n letters may be 1 + n/6 wider or narrower for free, and more at a small cost.

Dates
- The word MARCH is a month for Elizabeth March if her surname is understood, or is found in another
  word, even a worn one. A B or a D just before it means BORN or DIED, unless it's one of her
  initials.
- `M.M.` is only the year 2000 after BORN, DIED or the like.
- A year is clear if all of it was read. A Roman one isn't if wear that touches it may hide more of
  it, as after any ending but IV, IX or IIII, or before MM. Wear just after a stop touches it too.
- Letters that only stops part are one Roman year if all of them spell one, so `M.D.L.R.C.P.` isn't.
  That leaves out the other words of a date, and AGED, so `OB.MDCC.XCIX` is 1799.
- `1749/50` fits both years in any month, and may have spaces around its slash or wear after it.
- A day needs its month, and no wear touching it, except after the end of 1ST or FIRST.
- If the wear before FIRST to NINTH could be TWENTY or THIRTY, going by its letters and its width,
  the day fits those readings too. So `[6] FIRST OF MAY` fits the 1st, the 21st and the 31st. Only
  a gap's greatest width counts, and one that can hold the whole word may, whatever is before it.
- A month that wear touches is clear only in a spelling that wordings use, such as SEPT, and not in
  a rarer one, such as SEPTR. One of three letters also needs a day before it, or else an earlier
  BORN or DIED and no wear straight after it.
- A worn day in words doesn't count, but a clear ordinal at the end of a longer number does, so
  `F?VE AND TWENTIETH` is the 20th. A day in words is never taken for an age.
- A worn word could be a month in any spelling that a clear one may have. It's part of the name only
  if all its letters are. An apostrophe doesn't end it, and a doubtful digit does.
- A worn month's gap holds only letters of the month, and doesn't part it from the word beside it.
  So `BORN [12]ECEMBER 30 1799` is tried as a birth, and `DIE[2]MAY` is no month. A digit that the
  gap touches is no clear day, as in `3[2]ECEMBER`, where rule 4 comes before rule 3.
- BORN, DIED and similar words say which event a date is. Otherwise the first of two years or two
  months is the birth, and any other date with no wear after it is the death. The rest have to fit
  the death, or a birth that the register gives or implies.
- B and D count as such words just before a date, unless they end an abbreviation such as M.D.
- BORN reaches as far as a year, even a worn one. `17[2]` is taken for one unless DIED follows.
- If more than a worn day stands between BORN and a date, that date can fit either event. But it's
  the birth if the stone has a death elsewhere, or if the words between are clear and there's wear
  after the date.
- A day between two months belongs to the second, unless that's the MAY of MAY SHE REST or the like.
  A month between two days takes the second if a year follows, and otherwise the first.
- A month after a year of death isn't that year's if another year follows it. A year only has a
  month already if that's clear, as in `DIED JUNE [2] 1843`.
- 3.4.1843 fits both March and April.
- `died` is the day of death. If a register gives the burial, give only its month or year.

Ages
- Months, weeks and days add up, so 11 MONTHS 5 WEEKS is one year. A year is 365 days, so 52 WEEKS
  is none. If the register has a birth and no age, either age that the years allow will do.
- A worn number fits any age that it could make, with up to two digits, or three for days. A gap of
  five letters or more may hold YRS, so the 61 of `AGED 61[9]MONTHS` is years.
- `AGED 61 AND 3 MONTHS` and `AGED 61 [5] 3 MONTHS` have an age in years.
- A singular counts anywhere after AGED, AGE or AET, until BORN, DIED or the like. The DAY of
  `14 DAY OF JUNE` never does.

Candidates
- Nobody is named unless the best entry earns 24 points beyond the stock words, and a confident
  match needs 64.
- If a date contradicts the best entry, the best that isn't contradicted is shown too, with its own
  uncontradicted rivals, if it earns those 24 points. A contradicted entry still counts as a rival.
  Nobody more is shown if the date only counts because the surname was found in another word.
- Only one reason for doubt is given. A contradicting date comes first, then too few points, the
  name, a number and a worn month. The other people on the stone come last.
- The spot to look at is the worn one that parts the most pairs of rivals. For a lone candidate it's
  the contradicting date, the first worn month that doesn't fit, or the spot that hides most of a
  name. A confident match gets none.

Names
- A confident match needs a letter of the given name and half of the surname, with no letter that
  weather can't explain. Letters beyond a gap may be taken for another word, as the LYD of `LYD?A`
  is.
- It's doubted if the word just before it is a whole first given name from the register. A short
  form such as WM isn't noticed there, nor a name that nobody in the register has first.
- Other words may only part the given names from the surname if they have a kinship. A plain
  GRANDMOTHER, GRANDFATHER, GRANDCHILD, AUNT, UNCLE, COUSIN, INFANT, HEIR, HEIRESS or DAUGHR needs
  an OF or the like too. A plain SPOUSE, SONS, DAUGHTERS, DAUR, CHILDREN, GRANDSON, GRANDDAUGHTER,
  NIECE or NEPHEW won't do at all.

Relatives
- A name is doubted if WIFE OF or the like stands anywhere before it, unless an opening comes
  between. WIFE TO and WIFE UNTO count, though they don't keep given names from being matched.
- A worn kinship needs three clear letters or a clear IN LAW, and up to half the letters read of it
  may only look alike. So may one letter of its OF, if the other is there. In `MOTHER IN [3] OF`,
  the gap is LAW, unless it has room for MEMORY.
- If the entry's first given name is clear after a clear kinship and OF, one letter of the owner's
  isn't enough, as in `J SON OF JOHN MARSH`. A worn word after the owner's given names is then
  doubted as a surname too.
- A surname is only a relative's if it isn't also between the given names and that kinship, half
  read and with no letter that weather can't explain. A worn kinship counts, and so do TO and UNTO.
- The ordinary words that aren't taken for a surname are listed in src/own_surnames.stet. An initial
  other than A isn't one, and nor is a word that's often a surname, such as YOUNG.

Whoever erected the stone
- A name is doubted if ERECTED BY stands anywhere before it, unless an opening comes between. A
  clear BY may come later, even after an opening, as in `ERECTED IN MEMORY OF ANN BY JOHN SMITH`. A
  name just before ERECTED THIS is doubted too.
- A worn ERECTED needs three clear letters. With no more left than `?ERE[7]`, it's taken for HERE
  LIES.
- ERECTED BY reaches past an ALSO, so in `ERECTED BY ANN FOX ALSO JOHN SMITH` John is doubted,
  unless an opening comes between, or his text has a digit or DIED or the like. Those two don't help
  after the BY of `ALSO BY` or `ERECTED TO ANN ALSO JANE BY`. A `--` with no ALSO always starts
  afresh.

Numbers
- A confident match has to account for every digit outside the clear dates, except for an age that
  the register can't check, and a doubtful digit that might be a letter. Any of the entry's numbers
  may do, as the year of death does in `BORN 183?`.
- If the register has no birth or age, and no clear year is the death's, a year that's taken for a
  birth isn't accounted for. That's unless its date comes straight after the whole word BORN, with
  or without IN or ON. A worn part comes between, so `BORN ? MAY 1790` is doubted.
- A worn Roman year is accounted for if it could be the year of death, or of birth unless it follows
  DIED or the like. Longer forms such as XXXX count, and a gap may be any number of letters or part
  it from the next word.

Input
- A row needs a surname and a year of death from 1000 to 9999. An age is whole years, up to 150, and
  a birth can't follow the death. A row without an id is called by its line.
- `...`, `…` and `_` outside brackets are refused, since they're probably meant as gaps.
