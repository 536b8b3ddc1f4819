# A made-up survey, to go with register.csv.

== By the yew
IN MEM[3] OF
?LIZTH THA(C/G)K[4]
WHO D[3] MAR 27 18?3
AGED 6? YEARS

== North wall
JO[2] MA(P/R)SH
DIED 18[2]

== Fallen slab
HERE LIES
HANNAH EELL
DIED FEB 21 1790

== Fragment
[...] MEMORY [...]

== Under the ivy
TH[4] [2]LE
DIED [9] 1832

== Footstone
[5]RET M[4]
1801 - 1866
