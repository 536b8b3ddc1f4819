// Runs the command on stones that name a relative, or whoever erected them.
import server/scenarios
import ./parish {
  ann_marsh, between_two, confident, expect_report, expect_verdicts, john, name_differs, relative,
  richard, walter,
}

test "a wife is found, and not the husband whose name follows hers" with scenarios {
  set_max_claim_steps(20_000_000)
  stones = """
    == One
    MARY WIFE OF WILLIAM HOLLOWAY
    DIED 18[2]
    == Two
    MARY WIDOW OF THE LATE WILLIAM HOLLOWAY
    DIED 1855
    ALSO THE ABOVE WILLIAM HOLLOWAY
    DIED 1861
    """

  expected = """
    == One
    Confident match.
      B20: Mary Holloway, died 20 October 1855, aged 58 (score 126)
        MARY WIFE OF WILLIAM HOLLOWAY DIED 18[55]

    == Two (person 1 of 2)
    Confident match.
      B20: Mary Holloway, died 20 October 1855, aged 58 (score 142)
        MARY WIDOW OF THE LATE WILLIAM HOLLOWAY DIED 1855

    == Two (person 2 of 2)
    Confident match.
      B19: William Holloway, died 2 March 1861, aged 70 (score 178)
        ALSO THE ABOVE WILLIAM HOLLOWAY DIED 1861
    """

  expect_report(stones, expected)
}

test "GRANDMOTHER OF and the like are read as MOTHER OF is" with scenarios {
  set_max_claim_steps(20_000_000)
  both = "B02: William Thackeray, died 2 November 1851, aged 78; {ann_marsh}"
  expect_verdicts([
    ("ANN MARSH GRANDMOTHER OF WILLIAM THACKERAY DIED 185?", between_two, both),
    ("ANN MARSH AUNT OF WILLIAM THACKERAY DIED 185?", between_two, both),
    ("ANN MARSH MOTHER-IN-LAW OF WILLIAM THACKERAY DIED 185?", between_two, both),
    ("ANN STEPDAUGHTER OF JOHN MARSH DIED 18[2]", confident, ann_marsh),
  ])
}

test "a WIFE OF that has lost its space, or has weathered alike, raises a doubt" with scenarios {
  expect_verdicts([
    ("SARAH WIF[2]OF RICHARD WHITLOCK", relative, richard),
    ("SARAH WIFE OE RICHARD WHITLOCK", relative, richard),
    ("SARAH WIEE OF RICHARD WHITLOCK", relative, richard),
    ("SARAH AUN? OF RICHARD WHITLOCK", relative, richard),
  ])
}

test "a relative's surname doesn't override the owner's" with scenarios {
  entries = """
    id,given,surname,died
    A,Ann,Cole,1850
    B,Ann,Thackeray,1850
    C,Ann,Cole,1872
    D,Jane,Cole,1850
    """

  (cole, thackeray) = ("A: Ann Cole, died 1850", "B: Ann Thackeray, died 1850")
  expect_verdicts(
    [
      ("ANN COLE DAUGHTER OF WILLIAM THACKERAY DIED 1850", between_two, "{thackeray}; {cole}"),
      ("ANN DAUGHTER OF WILLIAM THACKERAY DIED 1850", confident, thackeray),
      ("ANN THACKERAY DAUGHTER OF WILLIAM THACKERAY DIED 1850", confident, thackeray),
    ],
    entries,
  )
}

test "a surname that may be just a relative's is doubted" with scenarios {
  set_max_claim_steps(20_000_000)
  expect_verdicts([
    ("ANN JONES SISTER OF JOHN MARSH DIED 1850", relative, ann_marsh),
    ("ANN WIFE OF JOHN COLE AND DAUGHTER OF JOHN MARSH DIED 1850", relative, ann_marsh),
    ("ANN ELDEST DAUGHTER OF JOHN MARSH DIED 1850", confident, ann_marsh),
    ("ANN THE BELOVED WIFE OF JOHN MARSH DIED 1850", confident, ann_marsh),
  ])
}

test "whoever erected a stone isn't taken for its owner" with scenarios {
  set_max_claim_steps(20_000_000)
  stones = """
    == One
    ERECTED BY JOHN SMITH
    == Two
    ERECTED BY HIS SON JOHN SMITH
    == Three
    ERECTED BY JOHN SMITH
    IN MEMORY OF
    HARRIET UNDERWOOD
    DIED 1851
    """

  expected = """
    == One
    Not confident: the name may be a relative's.
      B22: John Smith, died 14 June 1843, aged 61 (score 72)
        ERECTED BY JOHN SMITH

    == Two
    Not confident: the name may be a relative's.
      B22: John Smith, died 14 June 1843, aged 61 (score 72)
        ERECTED BY HIS SON JOHN SMITH

    == Three
    Confident match.
      B15: Harriet Underwood, died 4 September 1851, aged 67 (score 260)
        ERECTED BY JOHN SMITH IN MEMORY OF HARRIET UNDERWOOD DIED 1851
    """

  expect_report(stones, expected)
}

test "an opening leads up to the owner, with or without SACRED" with scenarios {
  set_max_claim_steps(20_000_000)
  stones = """
    == One
    ERECTED BY JOHN MARSH
    TO THE MEMORY OF
    HARRIET UNDERWOOD
    DIED 1851
    == Two
    ERECTED BY A SON OF JOHN MARSH
    IN MEMORY OF HARRIET UNDERWOOD
    DIED 1851
    """

  expected = """
    == One
    Confident match.
      B15: Harriet Underwood, died 4 September 1851, aged 67 (score 286)
        ERECTED BY JOHN MARSH TO THE MEMORY OF HARRIET UNDERWOOD DIED 1851

    == Two
    Confident match.
      B15: Harriet Underwood, died 4 September 1851, aged 67 (score 260)
        ERECTED BY A SON OF JOHN MARSH IN MEMORY OF HARRIET UNDERWOOD DIED 1851
    """

  expect_report(stones, expected)
}

test "a kinship may part a given name from its surname always, only with OF, or never"
    with scenarios {
  set_max_claim_steps(20_000_000)
  expect_verdicts([
    ("ANN SISTER OF PETER MARSH DIED 1850", confident, ann_marsh),
    ("ANN COUSIN OF PETER MARSH DIED 1850", confident, ann_marsh),
    ("ANN NIECE OF PETER MARSH DIED 1850", name_differs, ann_marsh),
    ("ANN HIS SISTER MARSH DIED 1850", confident, ann_marsh),
    ("ANN HIS COUSIN MARSH DIED 1850", name_differs, ann_marsh),
  ])
}

test "a namesake of the relative is confident, and so is someone whose own surname is worn"
    with scenarios {
  set_max_claim_steps(20_000_000)
  expect_verdicts([
    ("JOHN SON OF JOHN MARSH DIED 1843", confident, john),
    ("J SON OF JOHN MARSH DIED 1843", relative, john),
    ("ANN C?LE DAUGHTER OF PETER MARSH DIED 1850", confident, ann_marsh),
  ])
}

test "whoever erected a stone is doubted, before ERECTED THIS or after a later BY" with scenarios {
  set_max_claim_steps(20_000_000)
  expect_verdicts([
    ("ERECTED IN MEMORY OF PETER BY WALTER PEMBERTON", relative, walter),
    ("WALTER PEMBERTON ERECTED THIS STONE", relative, walter),
    ("EREC[3] BY WALTER PEMBERTON", relative, walter),
  ])
}

test "the entry that has the stone's own surname is reported, however far behind" with scenarios {
  entries = "id,given,surname,died\nA,Ann,Cole,1850\nB,Ann,Thackeray,1850\n"
  expected = """
    == unnamed stone
    Undecided between 2 candidates.
      B: Ann Thackeray, died 1850 (score 142)
        ANN COLE DAUGHTER OF WILLIAM THACKERAY DIED 1850
      A: Ann Cole, died 1850 (score 110)
        ANN COLE DAUGHTER OF WILLIAM THACKERAY DIED 1850
      Nothing on the stone is likely to tell them apart.
    """

  expect_report("ANN COLE DAUGHTER OF WILLIAM THACKERAY DIED 1850\n", expected, entries)
}
