== By the yew
Confident match.
  B01: Elizabeth Thackeray, died 27 March 1843, aged 67 (score 280)
    IN MEM[ory] OF [e]LIZTH THA[c]K[eray] WHO D[ied] MAR 27 18[4]3 AGED 6[7] YEARS

== North wall
Undecided between 2 candidates.
  B03: John Marsh, died 14 June 1843, aged 61 (score 96)
    JO[hn] MA[r]SH DIED 18[43]
  B04: John Marsh, died 30 January 1871, aged 58 (score 96)
    JO[hn] MA[r]SH DIED 18[71]
  Look again at line 11, column 8:
    DIED 18[2]
           ^^^
    [43] would point to B03.
    [71] would point to B04.

== Fallen slab
Not confident: a date contradicts the only candidate.
  B09: Hannah Fell, died 21 February 1799, aged 33 (score 210)
    HERE LIES HANNAH E[=f]ELL DIED FEB 21 1790[=9]
    Contradicted: the stone clearly reads FEB 21 1790.
  Look again at line 16, column 6:
    DIED FEB 21 1790
         ^^^^^^^^^^^
    If this was read correctly, the register is wrong or the stone is someone else's.

== Fragment
No candidate: too little of what was read fits any entry.
  Look again at line 19, column 1:
    [...] MEMORY [...]
    ^^^^^
    Any letter or digit from this gap could help.

== Under the ivy
Undecided between 2 candidates.
  B06: Thomas Cole, born 5 May 1790, died 19 August 1832, aged 42 (score 86)
    TH[omas] [co]LE DIED [...] 1832
  B07: Thomas Gale, died 3 September 1832, aged 19 (score 86)
    TH[omas] [ga]LE DIED [september] 1832
  Look again at line 22, column 7:
    TH[4] [2]LE
          ^^^
    [co] would point to B06.
    [ga] would point to B07.

== Footstone
Not confident: too little of the name was read.
  B08: Margaret McKay, born 1801, died December 1866 (score 89)
    [marga]RET M[ckay] 1801 1866
  Look again at line 26, column 9:
    [5]RET M[4]
            ^^^
    [ckay] would support the candidate.

Only what's outside brackets was clearly read. [abc] is restored, [...] is unexplained,
[=a] is what the register has in place of the letter before, and [+a] is missing on the stone.
