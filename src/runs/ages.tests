// Runs the command on stones that give an age in months, weeks or days.
import server/scenarios
import ./parish { between_two, confident, expect_verdicts, john, stray_number, walter }

test "a baby's stone doesn't go to an older child" with scenarios {
  entries = """
    id,given,surname,died,age
    C,John,Marsh,1843,0
    D,John,Marsh,1851,11
    E,Hannah,Fell,1799,1
    """

  (baby, boy) = ("C: John Marsh, died 1843, aged 0", "D: John Marsh, died 1851, aged 11")
  hannah = "E: Hannah Fell, died 1799, aged 1"
  expect_verdicts(
    [
      ("JOHN MARSH DIED 18[2] AGED 11 MONTHS", between_two, "{baby}; {boy}"),
      ("JOHN MARSH DIED 1843 AGED 11 MONTHS", confident, baby),
      ("HANNAH FELL DIED 1799 AGED 18 MONTHS", confident, hannah),
      ("HANNAH FELL DIED 1799 AGED 1 WEEK", stray_number, hannah),
    ],
    entries,
  )
}

test "days aren't years, and only the years are checked if there are both" with scenarios {
  set_max_claim_steps(20_000_000)
  expect_verdicts([
    ("JOHN MARSH DIED 1843 AGED 61 DAYS", stray_number, john),
    ("JOHN MARSH DIED 1843 AGED 61 YEARS AND 3 MONTHS", confident, john),
    ("JOHN MARSH DIED 1843 AGED 16 YEARS AND 3 MONTHS", stray_number, john),
  ])
}

test "months and weeks make whole years, even if the number is worn" with scenarios {
  set_max_claim_steps(20_000_000)
  expect_verdicts([
    ("WALTER PEMBERTON DIED 1861 AGED 11 MONTHS 5 WEEKS", confident, walter),
    ("WALTER PEMBERTON DIED 1861 AGED 52 WEEKS", stray_number, walter),
    ("WALTER PEMBERTON DIED 1861 AGED 1? MONTHS", confident, walter),
  ])
}

test "a worn MONTHS isn't years, but a number before AND 3 MONTHS is" with scenarios {
  set_max_claim_steps(20_000_000)
  expect_verdicts([
    ("JOHN MARSH DIED 1843 AGED 61 MON?HS", stray_number, john),
    ("JOHN MARSH DIED 1843 AGED 61 AND 3 MONTHS", confident, john),
  ])
}
