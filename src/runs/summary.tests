// Runs the command with --summary.
import server/scenarios { run_command, write_file }
import ../inscription
import ../main { refusal, with_tool }
import ./parish {
  ann_marsh, burials, contradicted, expect_summary, expect_verdicts, john, name_differs, nathaniel,
  no_candidate, relative, stray_number, worn_month,
}

test "a summary has a heading, a verdict and an entry, and no key" with scenarios {
  set_max_claim_steps(20_000_000)
  expect_summary("NATH[3]EL PEMB[2]TON DIED 30 DECEMBER 17[2]\n", [
    "unnamed stone\tConfident match.\t{nathaniel}",
  ])
}

test "a summary has a line for each stone, wherever the option stands" with scenarios {
  set_max_claim_steps(20_000_000)
  stones = """
    == By the yew
    MARY WIFE OF WILLIAM HOLLOWAY
    DIED 18[2]

    == Fallen slab
    # face down for years
    [...] AT REST

    == Porch
    NATHANIEL PEMBERTON DIED 30 DECEMBER 1798
    """

  expect_summary(
    stones,
    [
      "By the yew\tConfident match.\tB20: Mary Holloway, died 20 October 1855, aged 58",
      "Fallen slab\t{no_candidate}\t-",
      "Porch\tNot confident: a date contradicts the only candidate.\t{nathaniel}",
    ],
    arguments: each(
      "--summary parish survey",
      "parish --summary survey",
      "parish survey --summary",
    ),
  )
}

test "a summary has a line for each person on a stone" with scenarios {
  expect_summary(
    "== North wall\nJOHN MARSH DIED 14 JUNE 1843\nALSO ANN MARSH DIED JAN 9 1850\n--\n[...] INFANCY\n",
    [
      "North wall (person 1 of 3)\tConfident match.\t{john}",
      "North wall (person 2 of 3)\tConfident match.\t{ann_marsh}",
      "North wall (person 3 of 3)\t{no_candidate}\t-",
    ],
  )
}

test "a summary gives the reason for a doubt" with scenarios {
  set_max_claim_steps(20_000_000)
  stones = """
    == Gate
    JOHN MARSH DIED 14 JUNE 1843
    ALSO JOHN MARSH DIED JUNE 14 1843
    == Porch
    NATHANIEL PEMBERTON DIED 30 ?ANUARY 1799
    """

  repeated = "Not confident: the entry also fits another person on this stone."
  expect_summary(stones, [
    "Gate (person 1 of 2)\t{repeated}\t{john}",
    "Gate (person 2 of 2)\t{repeated}\t{john}",
    "Porch\tNot confident: a worn month doesn't fit the entry.\t{nathaniel}",
  ])
}

test "a summary shows every rival that the margin lets in" with scenarios {
  expect_summary(
    "JOHN MARSH DIED 1843",
    [
      "unnamed stone\tUndecided between 2 candidates.\t{john}; "
        + "B04: John Marsh, died 30 January 1871, aged 58",
    ],
    arguments: "register --margin 31 --summary",
  )
}

test "a summary says when a surname was only understood" with scenarios {
  set_max_claim_steps(20_000_000)
  expect_summary("JOHN MARSH DIED 1843\nALSO ANN HIS WIFE DIED JAN 9 1850", [
    "unnamed stone (person 1 of 2)\tConfident match.\t{john}",
    "unnamed stone (person 2 of 2)\tConfident match.\t{ann_marsh} (Surname understood from person 1)",
  ])
}

test "a tab or a line break in a name doesn't add a field or a line" with scenarios {
  expect_summary(
    "== Row 4\tplot 2\nMARY ANN HOLLOWAY SMITH DIED 1825\n",
    [
      "Row 4\u{fffd}plot 2\tConfident match.\tline 3: Mary\u{fffd}Ann Holloway\u{fffd}Smith, died 1825",
    ],
    "given,surname,died\nNathaniel,Pemberton,1799-06-30\n\"Mary\tAnn\",\"Holloway\nSmith\",1825\n",
    "parish --summary --margin 30",
  )
}

test "a tab or a line break in an id doesn't add a field or a line" with scenarios {
  odd = each("\t", "\n", "\r", "\u{85}", "\u{2028}")
  expect_summary(
    "MARY HOLLOWAY DIED 1825",
    ["unnamed stone\tConfident match.\tB\u{fffd}8: Mary Holloway, died 1825"],
    "id,given,surname,died\n\"B{odd}8\",Mary,Holloway,1825",
  )
}

test "a mistake is refused before any of a summary is printed" with scenarios {
  with_tool(() => {
    write_file("parish", burials)
    stones = "== Porch\nNATHANIEL PEMBERTON DIED 1799\n== Gate\nJOHN MAR... DIED 1843\n"
    expect run_command("parish --summary", input: stones)
      == refusal(1, "standard input:4:9: {inscription.Mistake.bad_gap.message}")
  })
}

test "the help lists --summary" with scenarios {
  with_tool(() => {
    expect run_command("--help").stdout.contains("\n  --summary ")
  })
}

test "of several reasons for doubt, the first in a fixed order is given" with scenarios {
  set_max_claim_steps(20_000_000)
  expect_verdicts([
    ("JOAN MARSH DIED 14 JUNE 1843 AGED 12", name_differs, john),
    ("ERECTED BY JOHN MARSH 1843 AGED 12", relative, john),
    ("JOHN MARSH DIED ?ANUARY 1843 AGED 12", stray_number, john),
    ("JOHN MARSH DIED ?ANUARY 1843 AGED 61", worn_month, john),
    ("JOAN MARSH DIED 14 JULY 1843 AGED 61", contradicted, john),
  ])
}
