// Runs the command on stones for several people.
import server/scenarios { run_command, write_file }
import ../main { with_tool }
import ./parish {
  ann_marsh, burials, confident, expect_report, expect_summary, hannah, john, name_unread, relative,
  walter,
}

// Only her surname tells her from Ann Marsh.
const with_ann_cole = "{burials}\nB23,Ann,Cole,,1850-01-09,64"

test "each person on a stone is reported in turn, with their own dates" with scenarios {
  set_max_claim_steps(20_000_000)
  stones = """
    == One
    JOHN MARSH DIED 1843 ALSO HARRIET UNDERWOOD DIED 1849
    --
    AL[2] WILLIAM HOLLOWAY DIED 1861
    --
    ALSO THREE INFANTS
    == Two
    ALSO WILLIAM HOLLOWAY DIED 1861
    --
    """

  expected = """
    == One (person 1 of 4)
    Confident match.
      B03: John Marsh, died 14 June 1843, aged 61 (score 130)
        JOHN MARSH DIED 1843

    == One (person 2 of 4)
    Not confident: a date contradicts the only candidate.
      B15: Harriet Underwood, died 4 September 1851, aged 67 (score 155)
        ALSO HARRIET UNDERWOOD DIED 1849
        Contradicted: the stone clearly reads 1849.
      Look again at line 2, column 50:
        JOHN MARSH DIED 1843 ALSO HARRIET UNDERWOOD DIED 1849
                                                         ^^^^
        If this was read correctly, the register is wrong or the stone is someone else's.

    == One (person 3 of 4)
    Confident match.
      B19: William Holloway, died 2 March 1861, aged 70 (score 178)
        AL[...] WILLIAM HOLLOWAY DIED 1861

    == One (person 4 of 4)
    No candidate: too little of what was read fits any entry.

    == Two
    Confident match.
      B19: William Holloway, died 2 March 1861, aged 70 (score 178)
        ALSO WILLIAM HOLLOWAY DIED 1861
    """

  expect_report(stones, expected)
}

test "one entry is never a confident match for two people on a stone" with scenarios {
  set_max_claim_steps(20_000_000)
  stones = """
    == One
    JOHN MARSH DIED 1843
    ALSO JOHN MARSH HIS SON
    DIED 18[2]
    """

  expected = """
    == One (person 1 of 2)
    Not confident: the entry also fits another person on this stone.
      B03: John Marsh, died 14 June 1843, aged 61 (score 130)
        JOHN MARSH DIED 1843

    == One (person 2 of 2)
    Not confident: the entry also fits another person on this stone.
      B03: John Marsh, died 14 June 1843, aged 61 (score 110)
        ALSO JOHN MARSH HIS SON DIED 18[43]
      Look again at line 4, column 8:
        DIED 18[2]
               ^^^
        [43] would support the candidate.
    """

  expect_report(stones, expected)
}

test "a later person may leave out the family's surname" with scenarios {
  set_max_claim_steps(20_000_000)
  stones = """
    == North wall
    IN MEMORY OF
    JOHN MARSH
    DIED JUNE 14 1843 AGED 61
    ALSO ANN HIS WIFE
    DIED JAN 9 1850 AGED 64
    ALSO HARRIET UNDERWOOD
    DIED 1851
    ALSO OF SARAH DAUGHTER OF THE ABOVE
    DIED MAY 5 1860 AGED 40
    """

  expected = """
    == North wall (person 1 of 4)
    Confident match.
      B03: John Marsh, died 14 June 1843, aged 61 (score 286)
        IN MEMORY OF JOHN MARSH DIED JUNE 14 1843 AGED 61

    == North wall (person 2 of 4)
    Confident match.
      B05: Ann Marsh, died 9 January 1850, aged 64 (score 144)
        ALSO ANN HIS WIFE DIED JAN 9 1850 AGED 64
        Surname understood from person 1.

    == North wall (person 3 of 4)
    Confident match.
      B15: Harriet Underwood, died 4 September 1851, aged 67 (score 186)
        ALSO HARRIET UNDERWOOD DIED 1851

    == North wall (person 4 of 4)
    Confident match.
      B21: Sarah Marsh, died 5 May 1860, aged 40 (score 160)
        ALSO OF SARAH DAUGHTER OF THE ABOVE DIED MAY 5 1860 AGED 40
        Surname understood from person 1.
    """

  expect_report(stones, expected, with_ann_cole)
}

test "someone who has another surname isn't given the family's" with scenarios {
  set_max_claim_steps(20_000_000)
  stones = """
    == One
    JOHN MARSH DIED 1843
    ALSO SARAH JONES THEIR DAUGHTER
    DIED MAY 5 1860 AGED 40
    == Two
    JOHN MARSH DIED 1843
    ALSO SARAH WIFE OF PETER JONES
    DIED MAY 5 1860 AGED 40
    """

  expected = """
    == One (person 1 of 2)
    Confident match.
      B03: John Marsh, died 14 June 1843, aged 61 (score 130)
        JOHN MARSH DIED 1843

    == One (person 2 of 2)
    Not confident: too little of the name was read.
      B21: Sarah Marsh, died 5 May 1860, aged 40 (score 160)
        ALSO SARAH JONES THEIR DAUGHTER DIED MAY 5 1860 AGED 40
        Surname understood from person 1.

    == Two (person 1 of 2)
    Confident match.
      B03: John Marsh, died 14 June 1843, aged 61 (score 130)
        JOHN MARSH DIED 1843

    == Two (person 2 of 2)
    Not confident: too little of the name was read.
      B21: Sarah Marsh, died 5 May 1860, aged 40 (score 160)
        ALSO SARAH WIFE OF PETER JONES DIED MAY 5 1860 AGED 40
        Surname understood from person 1.
    """

  expect_report(stones, expected)
}

test "a surname is only the family's if the close rivals share it" with scenarios {
  set_max_claim_steps(20_000_000)
  stones = """
    == One
    THOMAS [2]LE DIED 1832 AGED 42
    ALSO HIS WIFE ANN
    DIED JAN 9 1850 AGED 64
    == Two
    THOMAS [2]LE DIED 1832
    ALSO HIS WIFE ANN
    DIED JAN 9 1850 AGED 64
    """

  expected = """
    == One (person 1 of 2)
    Confident match.
      B06: Thomas Cole, born 5 May 1790, died 19 August 1832, aged 42 (score 164)
        THOMAS [co]LE DIED 1832 AGED 42

    == One (person 2 of 2)
    Confident match.
      B23: Ann Cole, died 9 January 1850, aged 64 (score 148)
        ALSO HIS WIFE ANN DIED JAN 9 1850 AGED 64
        Surname understood from person 1.

    == Two (person 1 of 2)
    Undecided between 2 candidates.
      B06: Thomas Cole, born 5 May 1790, died 19 August 1832, aged 42 (score 122)
        THOMAS [co]LE DIED 1832
      B07: Thomas Gale, died 3 September 1832, aged 19 (score 122)
        THOMAS [ga]LE DIED 1832
      Look again at line 6, column 8:
        THOMAS [2]LE DIED 1832
               ^^^
        [co] would point to B06.
        [ga] would point to B07.

    == Two (person 2 of 2)
    Undecided between 2 candidates.
      B05: Ann Marsh, died 9 January 1850, aged 64 (score 124)
        ALSO HIS WIFE ANN DIED JAN 9 1850 AGED 64
      B23: Ann Cole, died 9 January 1850, aged 64 (score 124)
        ALSO HIS WIFE ANN DIED JAN 9 1850 AGED 64
      Nothing on the stone is likely to tell them apart.
    """

  expect_report(stones, expected, with_ann_cole)
}

test "the line on an understood surname names its giver, and comes before a contradiction"
    with scenarios {
  set_max_claim_steps(20_000_000)
  stones = """
    HARRIET UNDERWOOD DIED 1851
    ALSO JOHN MARSH DIED 1843
    ALSO HIS WIFE ANN
    DIED JAN 9 1851 AGED 64
    """

  expected = """
    == unnamed stone (person 1 of 3)
    Confident match.
      B15: Harriet Underwood, died 4 September 1851, aged 67 (score 186)
        HARRIET UNDERWOOD DIED 1851

    == unnamed stone (person 2 of 3)
    Confident match.
      B03: John Marsh, died 14 June 1843, aged 61 (score 130)
        ALSO JOHN MARSH DIED 1843

    == unnamed stone (person 3 of 3)
    Not confident: a date contradicts the only candidate.
      B05: Ann Marsh, died 9 January 1850, aged 64 (score 128)
        ALSO HIS WIFE ANN DIED JAN 9 1851[=0] AGED 64
        Surname understood from person 2.
        Contradicted: the stone clearly reads JAN 9 1851.
      Look again at line 4, column 6:
        DIED JAN 9 1851 AGED 64
             ^^^^^^^^^^
        If this was read correctly, the register is wrong or the stone is someone else's.
    """

  expect_report(stones, expected, with_ann_cole)
}

test "a family surname isn't carried over to the next stone" with scenarios {
  set_max_claim_steps(20_000_000)
  with_tool(() => {
    write_file("parish", burials)
    stones = "== A\nJOHN MARSH 1843 ALSO A CHILD\n== B\nALSO SARAH HIS DAUGHTER DIED 1860"
    expect not run_command("parish", input: stones).stdout.contains("understood")
  })
}

test "THEIR lets an understood surname count as read, but ELDEST doesn't" with scenarios {
  set_max_claim_steps(20_000_000)
  stones = """
    == One
    JOHN MARSH DIED 1843
    ALSO ANN THEIR DAUGHTER DIED JAN 9 1850
    == Two
    JOHN MARSH DIED 1843
    ALSO ANN ELDEST DAUGHTER OF THE ABOVE DIED JAN 9 1850
    """

  ann = "{ann_marsh} (Surname understood from person 1)"
  expect_summary(stones, [
    "One (person 1 of 2)\t{confident}\t{john}",
    "One (person 2 of 2)\t{confident}\t{ann}",
    "Two (person 1 of 2)\t{confident}\t{john}",
    "Two (person 2 of 2)\t{name_unread}\t{ann}",
  ])
}

test "ERECTED BY reaches past an ALSO, but not to someone who died, or past a --" with scenarios {
  set_max_claim_steps(20_000_000)
  stones = """
    == One
    ERECTED BY HANNAH FELL
    ALSO WALTER PEMBERTON
    == Two
    ERECTED BY HANNAH FELL
    ALSO WALTER PEMBERTON DIED 1861
    == Three
    ERECTED BY HANNAH FELL
    --
    WALTER PEMBERTON
    """

  expect_summary(stones, [
    "One (person 1 of 2)\t{relative}\t{hannah}",
    "One (person 2 of 2)\t{relative}\t{walter}",
    "Two (person 1 of 2)\t{relative}\t{hannah}",
    "Two (person 2 of 2)\t{confident}\t{walter}",
    "Three (person 1 of 2)\t{relative}\t{hannah}",
    "Three (person 2 of 2)\t{confident}\t{walter}",
  ])
}
