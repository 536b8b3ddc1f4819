// Runs the command on stones whose dates fit an entry, or don't.
import server/scenarios
import ./parish {
  burials, confident, contradicted, expect_report, expect_verdicts, hannah, john, richard,
  stray_number, thomas, worn_month,
}

test "a shortened month contradicts an entry" with scenarios {
  set_max_claim_steps(20_000_000)
  stones = """
    == One
    NATHANIEL PEMBERTON
    DIED SEPTR 30 1799
    == Two
    NATHANIEL PEMBERTON
    DIED 30TH FEBRY 1799
    """

  expected = """
    == One
    Not confident: a date contradicts the only candidate.
      B14: Nathaniel Pemberton, died 30 December 1799, aged 55 (score 210)
        NATHANIEL PEMBERTON DIED SEPTR 30 1799
        Contradicted: the stone clearly reads SEPTR 30 1799.
      Look again at line 3, column 6:
        DIED SEPTR 30 1799
             ^^^^^^^^^^^^^
        If this was read correctly, the register is wrong or the stone is someone else's.

    == Two
    Not confident: a date contradicts the only candidate.
      B14: Nathaniel Pemberton, died 30 December 1799, aged 55 (score 226)
        NATHANIEL PEMBERTON DIED 30TH FEBRY 1799
        Contradicted: the stone clearly reads 30TH FEBRY 1799.
      Look again at line 6, column 6:
        DIED 30TH FEBRY 1799
             ^^^^^^^^^^^^^^^
        If this was read correctly, the register is wrong or the stone is someone else's.
    """

  expect_report(stones, expected)
}

test "a day in words contradicts an entry" with scenarios {
  set_max_claim_steps(20_000_000)
  stones = """
    == One
    NATHANIEL PEMBERTON
    DIED THE FIRST OF JUNE IN THE YEAR OF OUR LORD 1799
    == Two
    NATHANIEL PEMBERTON
    DIED DECEMBER THE TWENTY-SECOND 1799
    """

  expected = """
    == One
    Not confident: a date contradicts the only candidate.
      B14: Nathaniel Pemberton, died 30 December 1799, aged 55 (score 198)
        NATHANIEL PEMBERTON DIED THE FIRST OF JUNE IN THE YEAR OF OUR LORD 1799
        Contradicted: the stone clearly reads FIRST OF JUNE IN THE YEAR OF OUR LORD 1799.
      Look again at line 3, column 10:
        DIED THE FIRST OF JUNE IN THE YEAR OF OUR LORD 1799
                 ^^^^^^^^^^^^^^^^^^^^^^^^^^^^^^^^^^^^^^^^^^
        If this was read correctly, the register is wrong or the stone is someone else's.

    == Two
    Not confident: a date contradicts the only candidate.
      B14: Nathaniel Pemberton, died 30 December 1799, aged 55 (score 258)
        NATHANIEL PEMBERTON DIED DECEMBER THE TWENTY SECOND 1799
        Contradicted: the stone clearly reads DECEMBER THE TWENTY SECOND 1799.
      Look again at line 6, column 6:
        DIED DECEMBER THE TWENTY-SECOND 1799
             ^^^^^^^^^^^^^^^^^^^^^^^^^^^^^^^
        If this was read correctly, the register is wrong or the stone is someone else's.
    """

  expect_report(stones, expected)
}

test "a day such as FIVE AND TWENTIETH is read whole" with scenarios {
  set_max_claim_steps(20_000_000)
  stones = """
    == One
    HARRIET UNDERWOOD
    DIED THE TWO AND TWENTIETH OF SEPTEMBER 1851
    == Two
    HARRIET UNDERWOOD
    DIED THE FIVE-AND-TWENTIETH OF SEPTEMBER 1851
    """

  expected = """
    == One
    Confident match.
      B15: Harriet Underwood, died 22 September 1851, aged 67 (score 250)
        HARRIET UNDERWOOD DIED THE TWO AND TWENTIETH OF SEPTEMBER 1851

    == Two
    Not confident: a date contradicts the only candidate.
      B15: Harriet Underwood, died 22 September 1851, aged 67 (score 250)
        HARRIET UNDERWOOD DIED THE FIVE AND TWENTIETH OF SEPTEMBER 1851
        Contradicted: the stone clearly reads FIVE AND TWENTIETH OF SEPTEMBER 1851.
      Look again at line 6, column 10:
        DIED THE FIVE-AND-TWENTIETH OF SEPTEMBER 1851
                 ^^^^^^^^^^^^^^^^^^^^^^^^^^^^^^^^^^^^
        If this was read correctly, the register is wrong or the stone is someone else's.
    """

  expect_report(stones, expected, burials.replace("1851-09-04", "1851-09-22"))
}

test "a date with YE or A.D. in it contradicts an entry" with scenarios {
  set_max_claim_steps(20_000_000)
  stones = """
    == One
    NATHANIEL PEMBERTON
    DIED JUNE YE 30TH 1799
    == Two
    NATHANIEL PEMBERTON
    DIED IN JUNE A.D. 1799
    """

  expected = """
    == One
    Not confident: a date contradicts the only candidate.
      B14: Nathaniel Pemberton, died 30 December 1799, aged 55 (score 226)
        NATHANIEL PEMBERTON DIED JUNE YE 30TH 1799
        Contradicted: the stone clearly reads JUNE YE 30TH 1799.
      Look again at line 3, column 6:
        DIED JUNE YE 30TH 1799
             ^^^^^^^^^^^^^^^^^
        If this was read correctly, the register is wrong or the stone is someone else's.

    == Two
    Not confident: a date contradicts the only candidate.
      B14: Nathaniel Pemberton, died 30 December 1799, aged 55 (score 198)
        NATHANIEL PEMBERTON DIED IN JUNE A D 1799
        Contradicted: the stone clearly reads JUNE A D 1799.
      Look again at line 6, column 9:
        DIED IN JUNE A.D. 1799
                ^^^^^^^^^^^^^^
        If this was read correctly, the register is wrong or the stone is someone else's.
    """

  expect_report(stones, expected)
}

test "an entry's own date may be shortened or written out" with scenarios {
  set_max_claim_steps(20_000_000)
  stones = """
    == One
    HARRIET UNDERWOOD
    DIED SEPTR 4 1851
    == Two
    HARRIET UNDERWOOD
    HIS FIRST WIFE
    DIED SEPTEMBER YE 4TH A.D. 1851
    MAY SHE REST IN PEACE
    """

  expected = """
    == One
    Confident match.
      B15: Harriet Underwood, died 4 September 1851, aged 67 (score 206)
        HARRIET UNDERWOOD DIED SEPTR 4 1851

    == Two
    Confident match.
      B15: Harriet Underwood, died 4 September 1851, aged 67 (score 262)
        HARRIET UNDERWOOD HIS FIRST WIFE DIED SEPTEMBER YE 4TH A D 1851 MAY SHE REST IN PEACE
    """

  expect_report(stones, expected)
}

test "a month straight after DIED contradicts an entry, whatever follows it" with scenarios {
  set_max_claim_steps(20_000_000)
  stones = """
    == One
    NATHANIEL PEMBERTON
    DIED JULY IN HIS 56TH YEAR
    == Two
    NATHANIEL PEMBERTON
    DIED DECEMBER IN HIS 56TH YEAR
    """

  expected = """
    == One
    Not confident: a date contradicts the only candidate.
      B14: Nathaniel Pemberton, died 30 December 1799, aged 55 (score 212)
        NATHANIEL PEMBERTON DIED JULY IN HIS 56TH YEAR[+s]
        Contradicted: the stone clearly reads JULY.
      Look again at line 3, column 6:
        DIED JULY IN HIS 56TH YEAR
             ^^^^
        If this was read correctly, the register is wrong or the stone is someone else's.

    == Two
    Confident match.
      B14: Nathaniel Pemberton, died 30 December 1799, aged 55 (score 272)
        NATHANIEL PEMBERTON DIED DECEMBER IN HIS 56TH YEAR[+s]
    """

  expect_report(stones, expected)
}

test "a month after the year of death belongs to it" with scenarios {
  set_max_claim_steps(20_000_000)
  expect_verdicts([
    ("JOHN MARSH DIED 1843 DECEMBER", contradicted, john),
    ("JOHN MARSH DIED 1843 IN JULY AGED 61", contradicted, john),
    ("JOHN MARSH DIED 1843 ON JULY 14", contradicted, john),
    ("JOHN MARSH DIED 1843 DECEMBER [2]", contradicted, john),
    ("JOHN MARSH DIED 1843 IN DEC?MBER AGED 61", worn_month, john),
    ("JOHN MARSH DIED 1843 IN JUNE AGED 61", confident, john),
    ("JOHN MARSH DIED 1843 MAY HE REST IN PEACE", confident, john),
    ("JOHN MARSH DIED 1843 MAY [2] REST", confident, john),
  ])
}

test "a surname that spells a month isn't held against its bearer" with scenarios {
  stones = """
    == One
    ELIZABETH MARCH 1843
    == Two
    ELIZABETH MARCH 1841
    == Three
    ELIZABETH MARCH
    DIED MARCH 1843
    == Four
    HARRIET UNDERWOOD MARCH 1851
    """

  expected = """
    == One
    Confident match.
      B16: Elizabeth March, died 2 August 1843, aged 70 (score 143)
        ELIZABETH MARCH 1843

    == Two
    Not confident: a date contradicts the only candidate.
      B16: Elizabeth March, died 2 August 1843, aged 70 (score 123)
        ELIZABETH MARCH 1841[=3]
        Contradicted: the stone clearly reads 1841.
      Look again at line 4, column 17:
        ELIZABETH MARCH 1841
                        ^^^^
        If this was read correctly, the register is wrong or the stone is someone else's.

    == Three
    Not confident: a date contradicts the only candidate.
      B16: Elizabeth March, died 2 August 1843, aged 70 (score 166)
        ELIZABETH MARCH DIED MARCH 1843
        Contradicted: the stone clearly reads MARCH 1843.
      Look again at line 7, column 6:
        DIED MARCH 1843
             ^^^^^^^^^^
        If this was read correctly, the register is wrong or the stone is someone else's.

    == Four
    Not confident: a date contradicts the only candidate.
      B15: Harriet Underwood, died 4 September 1851, aged 67 (score 155)
        HARRIET UNDERWOOD MARCH 1851
        Contradicted: the stone clearly reads MARCH 1851.
      Look again at line 9, column 19:
        HARRIET UNDERWOOD MARCH 1851
                          ^^^^^^^^^^
        If this was read correctly, the register is wrong or the stone is someone else's.
    """

  expect_report(stones, expected)
}

test "a worn month that can't be the entry's raises a doubt" with scenarios {
  set_max_claim_steps(20_000_000)
  stones = """
    == One
    NATHANIEL PEMBERTON
    DIED ?ANUARY 30 1799
    == Two
    NATHANIEL PEMBERTON
    DIED JANU[3] 30 1799
    == Three
    NATHANIEL PEMBERTON
    DIED JU(N/H)E 30 1799
    """

  expected = """
    == One
    Not confident: a worn month doesn't fit the entry.
      B14: Nathaniel Pemberton, died 30 December 1799, aged 55 (score 210)
        NATHANIEL PEMBERTON DIED [...]ANUARY 30 1799
      Look again at line 3, column 6:
        DIED ?ANUARY 30 1799
             ^^^^^^^
        If this is a month, the register is wrong or the stone is someone else's.

    == Two
    Not confident: a worn month doesn't fit the entry.
      B14: Nathaniel Pemberton, died 30 December 1799, aged 55 (score 210)
        NATHANIEL PEMBERTON DIED JANU[...] 30 1799
      Look again at line 6, column 6:
        DIED JANU[3] 30 1799
             ^^^^^^^
        If this is a month, the register is wrong or the stone is someone else's.

    == Three
    Not confident: a worn month doesn't fit the entry.
      B14: Nathaniel Pemberton, died 30 December 1799, aged 55 (score 210)
        NATHANIEL PEMBERTON DIED JU[n/h]E 30 1799
      Look again at line 9, column 6:
        DIED JU(N/H)E 30 1799
             ^^^^^^^^
        If this is a month, the register is wrong or the stone is someone else's.
    """

  expect_report(stones, expected)
}

test "a worn word that may be the entry's month or name raises no doubt" with scenarios {
  set_max_claim_steps(20_000_000)
  stones = """
    == One
    NATHANIEL PEMBERTON
    DIED [3]EMBER 30 1799
    == Two
    JOHN MAR[2] 1843
    AGED 61
    == Three
    NATHANIEL PEMBERTON
    BORN ?ANUARY 1744
    DIED 1799
    """

  expected = """
    == One
    Confident match.
      B14: Nathaniel Pemberton, died 30 December 1799, aged 55 (score 250)
        NATHANIEL PEMBERTON DIED [dec]EMBER 30 1799

    == Two
    Confident match.
      B03: John Marsh, died 14 June 1843, aged 61 (score 129)
        JOHN MAR[sh] 1843 AGED 61

    == Three
    Confident match.
      B14: Nathaniel Pemberton, died 30 December 1799, aged 55 (score 250)
        NATHANIEL PEMBERTON BORN [...]ANUARY 1744 DIED 1799
    """

  expect_report(stones, expected)
}

test "a Roman year counts if it has stops in it, or is partly worn" with scenarios {
  set_max_claim_steps(20_000_000)
  stones = """
    == One
    NATHANIEL PEMBERTON
    DIED M.DCC.LXXIX
    == Two
    NATHANIEL PEMBERTON
    DIED MDCC.XCIX
    == Three
    NATHANIEL PEMBERTON M.D. L.R.C.P.
    DIED 1799
    == Four
    NATHANIEL PEMBERTON
    DIED MDCCCXL[3]
    """

  expected = """
    == One
    Not confident: a date contradicts the only candidate.
      B14: Nathaniel Pemberton, died 30 December 1799, aged 55 (score 186)
        NATHANIEL PEMBERTON DIED M DCC LXX[=c]IX
        Contradicted: the stone clearly reads M DCC LXXIX.
      Look again at line 3, column 6:
        DIED M.DCC.LXXIX
             ^^^^^^^^^^^
        If this was read correctly, the register is wrong or the stone is someone else's.

    == Two
    Confident match.
      B14: Nathaniel Pemberton, died 30 December 1799, aged 55 (score 226)
        NATHANIEL PEMBERTON DIED MDCC XCIX

    == Three
    Confident match.
      B14: Nathaniel Pemberton, died 30 December 1799, aged 55 (score 198)
        NATHANIEL PEMBERTON M D L R C P DIED 1799

    == Four
    Not confident: the entry doesn't account for a number on the stone.
      B14: Nathaniel Pemberton, died 30 December 1799, aged 55 (score 186)
        NATHANIEL PEMBERTON DIED MDCCCXL[cix]
      Look again at line 12, column 13:
        DIED MDCCCXL[3]
                    ^^^
        [cix] would support the candidate.
    """

  expect_report(stones, expected)
}

test "a year such as 1749/50 fits either of its two" with scenarios {
  set_max_claim_steps(20_000_000)
  stones = """
    == One
    EDWARD HOLLOWAY
    DIED 10 FEBRUARY 1749/50
    == Two
    EDWARD HOLLOWAY
    DIED 10 FEBRUARY 1748/9
    """

  expected = """
    == One
    Confident match.
      B18: Edward Holloway, died 10 February 1750, aged 44 (score 214)
        EDWARD HOLLOWAY DIED 10 FEBRUARY 174[=5]9[=0] 50

    == Two
    Not confident: a date contradicts the only candidate.
      B18: Edward Holloway, died 10 February 1750, aged 44 (score 214)
        EDWARD HOLLOWAY DIED 10 FEBRUARY 174[=5]8[=0] 9
        Contradicted: the stone clearly reads 10 FEBRUARY 1748 9.
      Look again at line 6, column 6:
        DIED 10 FEBRUARY 1748/9
             ^^^^^^^^^^^^^^^^^^
        If this was read correctly, the register is wrong or the stone is someone else's.
    """

  expect_report(stones, expected)
}

test "a birth that the register can't check raises a doubt" with scenarios {
  set_max_claim_steps(20_000_000)
  stones = """
    == One
    WALTER AINSWORTH B.A., D. 1832
    == Two
    WALTER AINSWORTH
    B. 1790 D. 1860
    == Three
    WALTER AINSWORTH
    BORN 1790
    DIED [4]
    """

  expected = """
    == One
    Not confident: the entry doesn't account for a number on the stone.
      B17: Walter Ainsworth, died 5 May 1860 (score 120)
        WALTER AINSWORTH B A D 1832

    == Two
    Confident match.
      B17: Walter Ainsworth, died 5 May 1860 (score 147)
        WALTER AINSWORTH B 1790 D 1860

    == Three
    Confident match.
      B17: Walter Ainsworth, died 5 May 1860 (score 169)
        WALTER AINSWORTH BORN 1790 DIED [...]
    """

  expect_report(stones, expected)
}

test "a digit isn't put between two that were read side by side" with scenarios {
  expect_verdicts([
    ("RICHARD WHITLOCK DIED 18[2]", stray_number, richard),
    ("HANNAH FELL DIED 19[2]", stray_number, hannah),
    ("SAMUEL O'NEILL DIED 182?", stray_number, "B10: Samuel O'Neill, died 1812"),
    ("RICHARD WHITLOCK DIED 17[2]", confident, richard),
    ("RICHARD WHITLOCK DIED 1[2]7", confident, richard),
  ])
}

test "words or their order tell a birth from a death" with scenarios {
  set_max_claim_steps(20_000_000)
  expect_verdicts([
    ("THOMAS COLE 1790 - 1832", confident, thomas),
    ("THOMAS COLE 1832 - 1790", contradicted, thomas),
    ("THOMAS COLE BORN ON 5 MAY 1790", confident, thomas),
    ("THOMAS COLE DIED 8.19.1832", confident, thomas),
  ])
}

test "a gap before FIRST makes it the 21st just if it has room for TWENTY" with scenarios {
  set_max_claim_steps(20_000_000)
  expect_verdicts([
    ("HANNAH FELL DIED [6] FIRST OF FEBRUARY 1799", confident, hannah),
    ("HANNAH FELL DIED [2] FIRST OF FEBRUARY 1799", contradicted, hannah),
  ])
}
