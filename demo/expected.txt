== By the yew
Confident match.
  B01: Elizabeth Thackeray, died 27 March 1843, aged 67 (score 275)
    IN MEM[ory] OF [e]LIZTH THA[c]K[eray] WHO D[ied] MAR 27 18[4]3 AGED 6[7] YEARS

== North wall
Undecided between 2 candidates.
  B03: John Marsh, died 14 June 1843, aged 61 (score 94)
    JO[hn] MA[r]SH DIED 18[43]
  B04: John Marsh, died 30 January 1871, aged 58 (score 94)
    JO[hn] MA[r]SH DIED 18[71]

== Fallen slab
Not confident: a date contradicts the only candidate.
  B09: Hannah Fell, died 21 February 1799, aged 33 (score 208)
    HERE LIES HANNAH E[=f]ELL DIED FEB 21 1790[=9]
    Contradicted: the stone clearly reads FEB 21 1790.

== Fragment
No candidate: too little of what was read fits any entry.

Only what's outside brackets was clearly read. [abc] is restored, [...] is unexplained,
[=a] is what the register has in place of the letter before, and [+a] is missing on the stone.
