// These tests run the real main on a simulated machine.
import server/scenarios { CommandResult, run_command, write_file }

const demo_register: [u8] = embed "../demo/register.csv"
const demo_stones: [u8] = embed "../demo/stones.txt"
const demo_output: [u8] = embed "../demo/expected.txt"

const parish = """
  id,given,surname,born,died,age
  B02,William,Thackeray,,1851-11-02,78
  B03,John,Marsh,,1843-06-14,61
  B05,Ann,Marsh,,1850-01-09,64
  B06,Thomas,Cole,1790-05-05,1832-08-19,42
  B07,Thomas,Gale,,1832-09-03,19
  B09,Hannah,Fell,,1799-02-21,33
  B10,Samuel,O'Neill,,1812,
  B12,Richard,Whitlock,,1787-07-07,71
  B13,Walter,Pemberton,,1861-04-02,1
  B14,Nathaniel,Pemberton,,1799-12-30,55
  B15,Harriet,Underwood,,1851-09-04,67
  B16,Elizabeth,March,,1843-08-02,70
  B17,Walter,Ainsworth,,1860-05-05,
  B18,Edward,Holloway,,1750-02-10,44
  B19,William,Holloway,,1861-03-02,70
  B20,Mary,Holloway,,1855-10-20,58
  B21,Sarah,Marsh,,1860-05-05,40
  B22,John,Smith,,1843-06-14,61
  """

// Only her surname tells her from Ann Marsh.
const with_ann_cole = "{parish}\nB23,Ann,Cole,,1850-01-09,64"

// Some of the parish's entries, as they're printed.
const john = "B03: John Marsh, died 14 June 1843, aged 61"
const ann_marsh = "B05: Ann Marsh, died 9 January 1850, aged 64"
const richard = "B12: Richard Whitlock, died 7 July 1787, aged 71"
const nathaniel = "B14: Nathaniel Pemberton, died 30 December 1799, aged 55"

const confident = "Confident match."
const between_two = "Undecided between 2 candidates."
const no_candidate = "No candidate: too little of what was read fits any entry."
const contradicted = "Not confident: a date contradicts the only candidate."
const relative = "Not confident: the name may be a relative's."
const stray_number = "Not confident: the entry doesn't account for a number on the stone."
const worn_month = "Not confident: a worn month doesn't fit the entry."

fn with_tool(scene: fn()) {
  files = [("register", demo_register), ("stones", demo_stones)]
  scenarios.run(main, autostart: false, files: files, scene)
}

fn refusal(exit_code: u8, message: Str) -> CommandResult {
  CommandResult { exit_code, stderr: "headstone: {message}\n" }
}

fn expect_report(stones: Str, expected: Str, entries: Str = parish) {
  with_tool(() => {
    write_file("parish", entries)
    expect run_command("parish", input: stones)
      == CommandResult { stdout: "{expected}\n\n{report.legend}\n" }
  })
}

fn expect_summary(
  stones: Str,
  lines: [Text],
  entries: Str = parish,
  arguments: Str = "parish --summary",
) {
  with_tool(() => {
    write_file("parish", entries)
    write_file("survey", stones)
    expect run_command(arguments, input: stones) == CommandResult { stdout: "{lines.join("\n")}\n" }
  })
}

// Each stone has its text, its verdict and its candidates.
fn expect_verdicts(stones: [(Str, Str, Str)], entries: Str = parish) {
  expect_summary(
    stones.map(((text, _, _)) => "== {text}\n{text}\n").join(""),
    stones.map(((text, verdict, owners)) => "{text}\t{verdict}\t{owners}"),
    entries,
  )
}

test "the demo" with scenarios {
  with_tool(() => {
    expect run_command("register stones") == CommandResult { stdout: demo_output.utf8_lossy() }
  })
}

test "the margin can be widened, but not narrowed" with scenarios {
  with_tool(() => {
    stone = "JOHN MARSH DIED 1843"
    expect run_command("register", input: stone).stdout.contains("Confident match")
    expect run_command("register --margin 31", input: stone).stdout.contains("between 2 candidates")
    expect run_command("register --margin 11", input: stone).exit_code == 2
  })
}

test "bad input is refused before anything is printed" with scenarios {
  with_tool(() => {
    write_file("bad", "given,surname,died\nA,B,")
    write_file("binary", [u8(0xff)])
    expect run_command("bad stones") == refusal(1, "bad:2: died needs at least a year")
    expect run_command("register binary") == refusal(1, "binary: this isn't UTF-8 text")
    expect run_command("register") == refusal(1, "standard input: there's no inscription")
    expect run_command("register", input: "JOHN\n== B\nJO]")
      == refusal(1, "standard input:3:3: this bracket wasn't opened")
    expect run_command("x") == refusal(2, "\"x\": no such file or folder")
  })
}

test "a file can't send control codes to the terminal" with scenarios {
  with_tool(() => {
    write_file("odd", "id,given,surname,died\n\u{1b}[2J,\"John\nB\",Smith,1843")
    output = run_command("odd", input: "== \u{1b}[2J\nJOHN SMITH 1843").stdout
    expect output.contains("John\u{fffd}B Smith") and not output.contains("\u{1b}")
  })
}

test "a shortened month contradicts an entry" with scenarios {
  stones = """
    == One
    NATHANIEL PEMBERTON
    DIED SEPTR 30 1799
    == Two
    NATHANIEL PEMBERTON
    DIED 30TH FEBRY 1799
    """

  expected = """
    == One
    Not confident: a date contradicts the only candidate.
      B14: Nathaniel Pemberton, died 30 December 1799, aged 55 (score 210)
        NATHANIEL PEMBERTON DIED SEPTR 30 1799
        Contradicted: the stone clearly reads SEPTR 30 1799.
      Look again at line 3, column 6:
        DIED SEPTR 30 1799
             ^^^^^^^^^^^^^
        If this was read correctly, the register is wrong or the stone is someone else's.

    == Two
    Not confident: a date contradicts the only candidate.
      B14: Nathaniel Pemberton, died 30 December 1799, aged 55 (score 226)
        NATHANIEL PEMBERTON DIED 30TH FEBRY 1799
        Contradicted: the stone clearly reads 30TH FEBRY 1799.
      Look again at line 6, column 6:
        DIED 30TH FEBRY 1799
             ^^^^^^^^^^^^^^^
        If this was read correctly, the register is wrong or the stone is someone else's.
    """

  expect_report(stones, expected)
}

test "a day in words contradicts an entry" with scenarios {
  stones = """
    == One
    NATHANIEL PEMBERTON
    DIED THE FIRST OF JUNE IN THE YEAR OF OUR LORD 1799
    == Two
    NATHANIEL PEMBERTON
    DIED DECEMBER THE TWENTY-SECOND 1799
    """

  expected = """
    == One
    Not confident: a date contradicts the only candidate.
      B14: Nathaniel Pemberton, died 30 December 1799, aged 55 (score 198)
        NATHANIEL PEMBERTON DIED THE FIRST OF JUNE IN THE YEAR OF OUR LORD 1799
        Contradicted: the stone clearly reads FIRST OF JUNE IN THE YEAR OF OUR LORD 1799.
      Look again at line 3, column 10:
        DIED THE FIRST OF JUNE IN THE YEAR OF OUR LORD 1799
                 ^^^^^^^^^^^^^^^^^^^^^^^^^^^^^^^^^^^^^^^^^^
        If this was read correctly, the register is wrong or the stone is someone else's.

    == Two
    Not confident: a date contradicts the only candidate.
      B14: Nathaniel Pemberton, died 30 December 1799, aged 55 (score 258)
        NATHANIEL PEMBERTON DIED DECEMBER THE TWENTY SECOND 1799
        Contradicted: the stone clearly reads DECEMBER THE TWENTY SECOND 1799.
      Look again at line 6, column 6:
        DIED DECEMBER THE TWENTY-SECOND 1799
             ^^^^^^^^^^^^^^^^^^^^^^^^^^^^^^^
        If this was read correctly, the register is wrong or the stone is someone else's.
    """

  expect_report(stones, expected)
}

test "a date with YE or A.D. in it contradicts an entry" with scenarios {
  stones = """
    == One
    NATHANIEL PEMBERTON
    DIED JUNE YE 30TH 1799
    == Two
    NATHANIEL PEMBERTON
    DIED IN JUNE A.D. 1799
    """

  expected = """
    == One
    Not confident: a date contradicts the only candidate.
      B14: Nathaniel Pemberton, died 30 December 1799, aged 55 (score 226)
        NATHANIEL PEMBERTON DIED JUNE YE 30TH 1799
        Contradicted: the stone clearly reads JUNE YE 30TH 1799.
      Look again at line 3, column 6:
        DIED JUNE YE 30TH 1799
             ^^^^^^^^^^^^^^^^^
        If this was read correctly, the register is wrong or the stone is someone else's.

    == Two
    Not confident: a date contradicts the only candidate.
      B14: Nathaniel Pemberton, died 30 December 1799, aged 55 (score 198)
        NATHANIEL PEMBERTON DIED IN JUNE A D 1799
        Contradicted: the stone clearly reads JUNE A D 1799.
      Look again at line 6, column 9:
        DIED IN JUNE A.D. 1799
                ^^^^^^^^^^^^^^
        If this was read correctly, the register is wrong or the stone is someone else's.
    """

  expect_report(stones, expected)
}

test "an entry's own date may be shortened or written out" with scenarios {
  stones = """
    == One
    HARRIET UNDERWOOD
    DIED SEPTR 4 1851
    == Two
    HARRIET UNDERWOOD
    HIS FIRST WIFE
    DIED SEPTEMBER YE 4TH A.D. 1851
    MAY SHE REST IN PEACE
    """

  expected = """
    == One
    Confident match.
      B15: Harriet Underwood, died 4 September 1851, aged 67 (score 206)
        HARRIET UNDERWOOD DIED SEPTR 4 1851

    == Two
    Confident match.
      B15: Harriet Underwood, died 4 September 1851, aged 67 (score 262)
        HARRIET UNDERWOOD HIS FIRST WIFE DIED SEPTEMBER YE 4TH A D 1851 MAY SHE REST IN PEACE
    """

  expect_report(stones, expected)
}

test "a worn month that can't be the entry's raises a doubt" with scenarios {
  stones = """
    == One
    NATHANIEL PEMBERTON
    DIED ?ANUARY 30 1799
    == Two
    NATHANIEL PEMBERTON
    DIED JANU[3] 30 1799
    == Three
    NATHANIEL PEMBERTON
    DIED JU(N/H)E 30 1799
    """

  expected = """
    == One
    Not confident: a worn month doesn't fit the entry.
      B14: Nathaniel Pemberton, died 30 December 1799, aged 55 (score 210)
        NATHANIEL PEMBERTON DIED [...]ANUARY 30 1799
      Look again at line 3, column 6:
        DIED ?ANUARY 30 1799
             ^^^^^^^
        If this is a month, the register is wrong or the stone is someone else's.

    == Two
    Not confident: a worn month doesn't fit the entry.
      B14: Nathaniel Pemberton, died 30 December 1799, aged 55 (score 210)
        NATHANIEL PEMBERTON DIED JANU[...] 30 1799
      Look again at line 6, column 6:
        DIED JANU[3] 30 1799
             ^^^^^^^
        If this is a month, the register is wrong or the stone is someone else's.

    == Three
    Not confident: a worn month doesn't fit the entry.
      B14: Nathaniel Pemberton, died 30 December 1799, aged 55 (score 210)
        NATHANIEL PEMBERTON DIED JU[n/h]E 30 1799
      Look again at line 9, column 6:
        DIED JU(N/H)E 30 1799
             ^^^^^^^^
        If this is a month, the register is wrong or the stone is someone else's.
    """

  expect_report(stones, expected)
}

test "a worn word that may be the entry's month or name raises none" with scenarios {
  stones = """
    == One
    NATHANIEL PEMBERTON
    DIED [3]EMBER 30 1799
    == Two
    JOHN MAR[2] 1843
    AGED 61
    == Three
    NATHANIEL PEMBERTON
    BORN ?ANUARY 1744
    DIED 1799
    """

  expected = """
    == One
    Confident match.
      B14: Nathaniel Pemberton, died 30 December 1799, aged 55 (score 250)
        NATHANIEL PEMBERTON DIED [dec]EMBER 30 1799

    == Two
    Confident match.
      B03: John Marsh, died 14 June 1843, aged 61 (score 129)
        JOHN MAR[sh] 1843 AGED 61

    == Three
    Confident match.
      B14: Nathaniel Pemberton, died 30 December 1799, aged 55 (score 250)
        NATHANIEL PEMBERTON BORN [...]ANUARY 1744 DIED 1799
    """

  expect_report(stones, expected)
}

test "reports come in the stones' order, and a late mistake stops them all" with scenarios {
  with_tool(() => {
    labels = List.filled_by(3 * stones_per_job + 1, at => "== {at}")
    stones = labels.map(label => "{label}\nJOHN MARSH\n").join("")
    output = run_command("register", input: stones).stdout
    expect output.lines().filter(line => line.starts_with("==")).join(",") == labels.join(",")
    expect run_command("register", input: "{stones}==\n]")
      == refusal(1, "standard input:{2 * labels.size + 1}:1: write the stone's name after ==")
  })
}

test "two stones are never run together" with scenarios {
  with_tool(() => {
    expect run_command("register", input: "== A\nJOHN MARSH 1843== B\nANN MARSH")
      == refusal(1, "standard input:2:16: == has to begin its line")
    expect run_command("register", input: "== A\rJOHN MARSH\r== B\rANN MARSH")
      == run_command("register", input: "== A\nJOHN MARSH\n== B\nANN MARSH")
  })
}

test "whoever erected a stone isn't taken for its owner" with scenarios {
  stones = """
    == One
    ERECTED BY JOHN SMITH
    == Two
    ERECTED BY HIS SON JOHN SMITH
    == Three
    ERECTED BY JOHN SMITH
    IN MEMORY OF
    HARRIET UNDERWOOD
    DIED 1851
    """

  expected = """
    == One
    Not confident: the name may be a relative's.
      B22: John Smith, died 14 June 1843, aged 61 (score 72)
        ERECTED BY JOHN SMITH

    == Two
    Not confident: the name may be a relative's.
      B22: John Smith, died 14 June 1843, aged 61 (score 72)
        ERECTED BY HIS SON JOHN SMITH

    == Three
    Confident match.
      B15: Harriet Underwood, died 4 September 1851, aged 67 (score 260)
        ERECTED BY JOHN SMITH IN MEMORY OF HARRIET UNDERWOOD DIED 1851
    """

  expect_report(stones, expected)
}

test "a month straight after DIED contradicts an entry, whatever follows it" with scenarios {
  stones = """
    == One
    NATHANIEL PEMBERTON
    DIED JULY IN HIS 56TH YEAR
    == Two
    NATHANIEL PEMBERTON
    DIED DECEMBER IN HIS 56TH YEAR
    """

  expected = """
    == One
    Not confident: a date contradicts the only candidate.
      B14: Nathaniel Pemberton, died 30 December 1799, aged 55 (score 212)
        NATHANIEL PEMBERTON DIED JULY IN HIS 56TH YEAR[+s]
        Contradicted: the stone clearly reads JULY.
      Look again at line 3, column 6:
        DIED JULY IN HIS 56TH YEAR
             ^^^^
        If this was read correctly, the register is wrong or the stone is someone else's.

    == Two
    Confident match.
      B14: Nathaniel Pemberton, died 30 December 1799, aged 55 (score 272)
        NATHANIEL PEMBERTON DIED DECEMBER IN HIS 56TH YEAR[+s]
    """

  expect_report(stones, expected)
}

test "a Roman year counts if it has stops in it, or is partly worn" with scenarios {
  stones = """
    == One
    NATHANIEL PEMBERTON
    DIED M.DCC.LXXIX
    == Two
    NATHANIEL PEMBERTON
    DIED MDCC.XCIX
    == Three
    NATHANIEL PEMBERTON M.D. L.R.C.P.
    DIED 1799
    == Four
    NATHANIEL PEMBERTON
    DIED MDCCCXL[3]
    """

  expected = """
    == One
    Not confident: a date contradicts the only candidate.
      B14: Nathaniel Pemberton, died 30 December 1799, aged 55 (score 186)
        NATHANIEL PEMBERTON DIED M DCC LXX[=c]IX
        Contradicted: the stone clearly reads M DCC LXXIX.
      Look again at line 3, column 6:
        DIED M.DCC.LXXIX
             ^^^^^^^^^^^
        If this was read correctly, the register is wrong or the stone is someone else's.

    == Two
    Confident match.
      B14: Nathaniel Pemberton, died 30 December 1799, aged 55 (score 226)
        NATHANIEL PEMBERTON DIED MDCC XCIX

    == Three
    Confident match.
      B14: Nathaniel Pemberton, died 30 December 1799, aged 55 (score 198)
        NATHANIEL PEMBERTON M D L R C P DIED 1799

    == Four
    Not confident: the entry doesn't account for a number on the stone.
      B14: Nathaniel Pemberton, died 30 December 1799, aged 55 (score 186)
        NATHANIEL PEMBERTON DIED MDCCCXL[cix]
      Look again at line 12, column 13:
        DIED MDCCCXL[3]
                    ^^^
        [cix] would support the candidate.
    """

  expect_report(stones, expected)
}

test "a day such as FIVE AND TWENTIETH is read whole" with scenarios {
  stones = """
    == One
    HARRIET UNDERWOOD
    DIED THE TWO AND TWENTIETH OF SEPTEMBER 1851
    == Two
    HARRIET UNDERWOOD
    DIED THE FIVE-AND-TWENTIETH OF SEPTEMBER 1851
    """

  expected = """
    == One
    Confident match.
      B15: Harriet Underwood, died 22 September 1851, aged 67 (score 250)
        HARRIET UNDERWOOD DIED THE TWO AND TWENTIETH OF SEPTEMBER 1851

    == Two
    Not confident: a date contradicts the only candidate.
      B15: Harriet Underwood, died 22 September 1851, aged 67 (score 250)
        HARRIET UNDERWOOD DIED THE FIVE AND TWENTIETH OF SEPTEMBER 1851
        Contradicted: the stone clearly reads FIVE AND TWENTIETH OF SEPTEMBER 1851.
      Look again at line 6, column 10:
        DIED THE FIVE-AND-TWENTIETH OF SEPTEMBER 1851
                 ^^^^^^^^^^^^^^^^^^^^^^^^^^^^^^^^^^^^
        If this was read correctly, the register is wrong or the stone is someone else's.
    """

  expect_report(stones, expected, parish.replace("1851-09-04", "1851-09-22"))
}

test "a birth that the register can't check raises a doubt" with scenarios {
  stones = """
    == One
    WALTER AINSWORTH B.A., D. 1832
    == Two
    WALTER AINSWORTH
    B. 1790 D. 1860
    == Three
    WALTER AINSWORTH
    BORN 1790
    DIED [4]
    """

  expected = """
    == One
    Not confident: the entry doesn't account for a number on the stone.
      B17: Walter Ainsworth, died 5 May 1860 (score 120)
        WALTER AINSWORTH B A D 1832

    == Two
    Confident match.
      B17: Walter Ainsworth, died 5 May 1860 (score 147)
        WALTER AINSWORTH B 1790 D 1860

    == Three
    Confident match.
      B17: Walter Ainsworth, died 5 May 1860 (score 169)
        WALTER AINSWORTH BORN 1790 DIED [...]
    """

  expect_report(stones, expected)
}

test "a surname that spells a month isn't held against its bearer" with scenarios {
  stones = """
    == One
    ELIZABETH MARCH 1843
    == Two
    ELIZABETH MARCH 1841
    == Three
    ELIZABETH MARCH
    DIED MARCH 1843
    == Four
    HARRIET UNDERWOOD MARCH 1851
    """

  expected = """
    == One
    Confident match.
      B16: Elizabeth March, died 2 August 1843, aged 70 (score 143)
        ELIZABETH MARCH 1843

    == Two
    Not confident: a date contradicts the only candidate.
      B16: Elizabeth March, died 2 August 1843, aged 70 (score 123)
        ELIZABETH MARCH 1841[=3]
        Contradicted: the stone clearly reads 1841.
      Look again at line 4, column 17:
        ELIZABETH MARCH 1841
                        ^^^^
        If this was read correctly, the register is wrong or the stone is someone else's.

    == Three
    Not confident: a date contradicts the only candidate.
      B16: Elizabeth March, died 2 August 1843, aged 70 (score 166)
        ELIZABETH MARCH DIED MARCH 1843
        Contradicted: the stone clearly reads MARCH 1843.
      Look again at line 7, column 6:
        DIED MARCH 1843
             ^^^^^^^^^^
        If this was read correctly, the register is wrong or the stone is someone else's.

    == Four
    Not confident: a date contradicts the only candidate.
      B15: Harriet Underwood, died 4 September 1851, aged 67 (score 155)
        HARRIET UNDERWOOD MARCH 1851
        Contradicted: the stone clearly reads MARCH 1851.
      Look again at line 9, column 19:
        HARRIET UNDERWOOD MARCH 1851
                          ^^^^^^^^^^
        If this was read correctly, the register is wrong or the stone is someone else's.
    """

  expect_report(stones, expected)
}

test "a year such as 1749/50 fits either of its two" with scenarios {
  stones = """
    == One
    EDWARD HOLLOWAY
    DIED 10 FEBRUARY 1749/50
    == Two
    EDWARD HOLLOWAY
    DIED 10 FEBRUARY 1748/9
    """

  expected = """
    == One
    Confident match.
      B18: Edward Holloway, died 10 February 1750, aged 44 (score 214)
        EDWARD HOLLOWAY DIED 10 FEBRUARY 174[=5]9[=0] 50

    == Two
    Not confident: a date contradicts the only candidate.
      B18: Edward Holloway, died 10 February 1750, aged 44 (score 214)
        EDWARD HOLLOWAY DIED 10 FEBRUARY 174[=5]8[=0] 9
        Contradicted: the stone clearly reads 10 FEBRUARY 1748 9.
      Look again at line 6, column 6:
        DIED 10 FEBRUARY 1748/9
             ^^^^^^^^^^^^^^^^^^
        If this was read correctly, the register is wrong or the stone is someone else's.
    """

  expect_report(stones, expected)
}

test "a note after the start of a line is refused" with scenarios {
  with_tool(() => {
    expect run_command("register", input: "# mossy\nNATHANIEL PEMBERTON\nDIED 1799 # photo 12\n")
      == refusal(1, "standard input:3:11: # has to begin its line")
  })
}

test "an opening leads up to the owner, with or without SACRED" with scenarios {
  stones = """
    == One
    ERECTED BY JOHN MARSH
    TO THE MEMORY OF
    HARRIET UNDERWOOD
    DIED 1851
    == Two
    ERECTED BY A SON OF JOHN MARSH
    IN MEMORY OF HARRIET UNDERWOOD
    DIED 1851
    """

  expected = """
    == One
    Confident match.
      B15: Harriet Underwood, died 4 September 1851, aged 67 (score 286)
        ERECTED BY JOHN MARSH TO THE MEMORY OF HARRIET UNDERWOOD DIED 1851

    == Two
    Confident match.
      B15: Harriet Underwood, died 4 September 1851, aged 67 (score 260)
        ERECTED BY A SON OF JOHN MARSH IN MEMORY OF HARRIET UNDERWOOD DIED 1851
    """

  expect_report(stones, expected)
}

test "each person on a stone is reported in turn, with their own dates" with scenarios {
  stones = """
    == One
    JOHN MARSH DIED 1843 ALSO HARRIET UNDERWOOD DIED 1849
    --
    AL[2] WILLIAM HOLLOWAY DIED 1861
    --
    ALSO THREE INFANTS
    == Two
    ALSO WILLIAM HOLLOWAY DIED 1861
    --
    """

  expected = """
    == One (person 1 of 4)
    Confident match.
      B03: John Marsh, died 14 June 1843, aged 61 (score 130)
        JOHN MARSH DIED 1843

    == One (person 2 of 4)
    Not confident: a date contradicts the only candidate.
      B15: Harriet Underwood, died 4 September 1851, aged 67 (score 155)
        ALSO HARRIET UNDERWOOD DIED 1849
        Contradicted: the stone clearly reads 1849.
      Look again at line 2, column 50:
        JOHN MARSH DIED 1843 ALSO HARRIET UNDERWOOD DIED 1849
                                                         ^^^^
        If this was read correctly, the register is wrong or the stone is someone else's.

    == One (person 3 of 4)
    Confident match.
      B19: William Holloway, died 2 March 1861, aged 70 (score 178)
        AL[...] WILLIAM HOLLOWAY DIED 1861

    == One (person 4 of 4)
    No candidate: too little of what was read fits any entry.

    == Two
    Confident match.
      B19: William Holloway, died 2 March 1861, aged 70 (score 178)
        ALSO WILLIAM HOLLOWAY DIED 1861
    """

  expect_report(stones, expected)
}

test "one entry is never a confident match for two people on a stone" with scenarios {
  stones = """
    == One
    JOHN MARSH DIED 1843
    ALSO JOHN MARSH HIS SON
    DIED 18[2]
    """

  expected = """
    == One (person 1 of 2)
    Not confident: the entry also fits another person on this stone.
      B03: John Marsh, died 14 June 1843, aged 61 (score 130)
        JOHN MARSH DIED 1843

    == One (person 2 of 2)
    Not confident: the entry also fits another person on this stone.
      B03: John Marsh, died 14 June 1843, aged 61 (score 110)
        ALSO JOHN MARSH HIS SON DIED 18[43]
      Look again at line 4, column 8:
        DIED 18[2]
               ^^^
        [43] would support the candidate.
    """

  expect_report(stones, expected)
}

test "a wife is found, and not the husband whose name follows hers" with scenarios {
  stones = """
    == One
    MARY WIFE OF WILLIAM HOLLOWAY
    DIED 18[2]
    == Two
    MARY WIDOW OF THE LATE WILLIAM HOLLOWAY
    DIED 1855
    ALSO THE ABOVE WILLIAM HOLLOWAY
    DIED 1861
    """

  expected = """
    == One
    Confident match.
      B20: Mary Holloway, died 20 October 1855, aged 58 (score 126)
        MARY WIFE OF WILLIAM HOLLOWAY DIED 18[55]

    == Two (person 1 of 2)
    Confident match.
      B20: Mary Holloway, died 20 October 1855, aged 58 (score 142)
        MARY WIDOW OF THE LATE WILLIAM HOLLOWAY DIED 1855

    == Two (person 2 of 2)
    Confident match.
      B19: William Holloway, died 2 March 1861, aged 70 (score 178)
        ALSO THE ABOVE WILLIAM HOLLOWAY DIED 1861
    """

  expect_report(stones, expected)
}

test "a later person may leave out the family's surname" with scenarios {
  stones = """
    == North wall
    IN MEMORY OF
    JOHN MARSH
    DIED JUNE 14 1843 AGED 61
    ALSO ANN HIS WIFE
    DIED JAN 9 1850 AGED 64
    ALSO HARRIET UNDERWOOD
    DIED 1851
    ALSO OF SARAH DAUGHTER OF THE ABOVE
    DIED MAY 5 1860 AGED 40
    """

  expected = """
    == North wall (person 1 of 4)
    Confident match.
      B03: John Marsh, died 14 June 1843, aged 61 (score 286)
        IN MEMORY OF JOHN MARSH DIED JUNE 14 1843 AGED 61

    == North wall (person 2 of 4)
    Confident match.
      B05: Ann Marsh, died 9 January 1850, aged 64 (score 144)
        ALSO ANN HIS WIFE DIED JAN 9 1850 AGED 64
        Surname understood from person 1.

    == North wall (person 3 of 4)
    Confident match.
      B15: Harriet Underwood, died 4 September 1851, aged 67 (score 186)
        ALSO HARRIET UNDERWOOD DIED 1851

    == North wall (person 4 of 4)
    Confident match.
      B21: Sarah Marsh, died 5 May 1860, aged 40 (score 160)
        ALSO OF SARAH DAUGHTER OF THE ABOVE DIED MAY 5 1860 AGED 40
        Surname understood from person 1.
    """

  expect_report(stones, expected, with_ann_cole)
}

test "someone who has another surname isn't given the family's" with scenarios {
  stones = """
    == One
    JOHN MARSH DIED 1843
    ALSO SARAH JONES THEIR DAUGHTER
    DIED MAY 5 1860 AGED 40
    == Two
    JOHN MARSH DIED 1843
    ALSO SARAH WIFE OF PETER JONES
    DIED MAY 5 1860 AGED 40
    """

  expected = """
    == One (person 1 of 2)
    Confident match.
      B03: John Marsh, died 14 June 1843, aged 61 (score 130)
        JOHN MARSH DIED 1843

    == One (person 2 of 2)
    Not confident: too little of the name was read.
      B21: Sarah Marsh, died 5 May 1860, aged 40 (score 160)
        ALSO SARAH JONES THEIR DAUGHTER DIED MAY 5 1860 AGED 40
        Surname understood from person 1.

    == Two (person 1 of 2)
    Confident match.
      B03: John Marsh, died 14 June 1843, aged 61 (score 130)
        JOHN MARSH DIED 1843

    == Two (person 2 of 2)
    Not confident: too little of the name was read.
      B21: Sarah Marsh, died 5 May 1860, aged 40 (score 160)
        ALSO SARAH WIFE OF PETER JONES DIED MAY 5 1860 AGED 40
        Surname understood from person 1.
    """

  expect_report(stones, expected)
}

test "a surname is only the family's if the close rivals share it" with scenarios {
  stones = """
    == One
    THOMAS [2]LE DIED 1832 AGED 42
    ALSO HIS WIFE ANN
    DIED JAN 9 1850 AGED 64
    == Two
    THOMAS [2]LE DIED 1832
    ALSO HIS WIFE ANN
    DIED JAN 9 1850 AGED 64
    """

  expected = """
    == One (person 1 of 2)
    Confident match.
      B06: Thomas Cole, born 5 May 1790, died 19 August 1832, aged 42 (score 164)
        THOMAS [co]LE DIED 1832 AGED 42

    == One (person 2 of 2)
    Confident match.
      B23: Ann Cole, died 9 January 1850, aged 64 (score 148)
        ALSO HIS WIFE ANN DIED JAN 9 1850 AGED 64
        Surname understood from person 1.

    == Two (person 1 of 2)
    Undecided between 2 candidates.
      B06: Thomas Cole, born 5 May 1790, died 19 August 1832, aged 42 (score 122)
        THOMAS [co]LE DIED 1832
      B07: Thomas Gale, died 3 September 1832, aged 19 (score 122)
        THOMAS [ga]LE DIED 1832
      Look again at line 6, column 8:
        THOMAS [2]LE DIED 1832
               ^^^
        [co] would point to B06.
        [ga] would point to B07.

    == Two (person 2 of 2)
    Undecided between 2 candidates.
      B05: Ann Marsh, died 9 January 1850, aged 64 (score 124)
        ALSO HIS WIFE ANN DIED JAN 9 1850 AGED 64
      B23: Ann Cole, died 9 January 1850, aged 64 (score 124)
        ALSO HIS WIFE ANN DIED JAN 9 1850 AGED 64
      Nothing on the stone is likely to tell them apart.
    """

  expect_report(stones, expected, with_ann_cole)
}

test "the line on an understood surname names its giver, and comes before a contradiction"
    with scenarios {
  stones = """
    HARRIET UNDERWOOD DIED 1851
    ALSO JOHN MARSH DIED 1843
    ALSO HIS WIFE ANN
    DIED JAN 9 1851 AGED 64
    """

  expected = """
    == unnamed stone (person 1 of 3)
    Confident match.
      B15: Harriet Underwood, died 4 September 1851, aged 67 (score 186)
        HARRIET UNDERWOOD DIED 1851

    == unnamed stone (person 2 of 3)
    Confident match.
      B03: John Marsh, died 14 June 1843, aged 61 (score 130)
        ALSO JOHN MARSH DIED 1843

    == unnamed stone (person 3 of 3)
    Not confident: a date contradicts the only candidate.
      B05: Ann Marsh, died 9 January 1850, aged 64 (score 128)
        ALSO HIS WIFE ANN DIED JAN 9 1851[=0] AGED 64
        Surname understood from person 2.
        Contradicted: the stone clearly reads JAN 9 1851.
      Look again at line 4, column 6:
        DIED JAN 9 1851 AGED 64
             ^^^^^^^^^^
        If this was read correctly, the register is wrong or the stone is someone else's.
    """

  expect_report(stones, expected, with_ann_cole)
}

test "a family surname isn't carried over to the next stone" with scenarios {
  with_tool(() => {
    write_file("parish", parish)
    stones = "== A\nJOHN MARSH 1843 ALSO A CHILD\n== B\nALSO SARAH HIS DAUGHTER DIED 1860"
    expect not run_command("parish", input: stones).stdout.contains("understood")
  })
}

test "a summary has a heading, a verdict and an entry, and no key" with scenarios {
  expect_summary("NATH[3]EL PEMB[2]TON DIED 30 DECEMBER 17[2]\n", [
    "unnamed stone\tConfident match.\t{nathaniel}",
  ])
}

test "a summary has a line for each stone, wherever the option stands" with scenarios {
  stones = """
    == By the yew
    MARY WIFE OF WILLIAM HOLLOWAY
    DIED 18[2]

    == Fallen slab
    # face down for years
    [...] AT REST

    == Porch
    NATHANIEL PEMBERTON DIED 30 DECEMBER 1798
    """

  expect_summary(
    stones,
    [
      "By the yew\tConfident match.\tB20: Mary Holloway, died 20 October 1855, aged 58",
      "Fallen slab\t{no_candidate}\t-",
      "Porch\tNot confident: a date contradicts the only candidate.\t{nathaniel}",
    ],
    arguments: each(
      "--summary parish survey",
      "parish --summary survey",
      "parish survey --summary",
    ),
  )
}

test "a summary has a line for each person on a stone" with scenarios {
  expect_summary(
    "== North wall\nJOHN MARSH DIED 14 JUNE 1843\nALSO ANN MARSH DIED JAN 9 1850\n--\n[...] INFANCY\n",
    [
      "North wall (person 1 of 3)\tConfident match.\t{john}",
      "North wall (person 2 of 3)\tConfident match.\t{ann_marsh}",
      "North wall (person 3 of 3)\t{no_candidate}\t-",
    ],
  )
}

test "a summary gives the reason for a doubt" with scenarios {
  stones = """
    == Gate
    JOHN MARSH DIED 14 JUNE 1843
    ALSO JOHN MARSH DIED JUNE 14 1843
    == Porch
    NATHANIEL PEMBERTON DIED 30 ?ANUARY 1799
    """

  repeated = "Not confident: the entry also fits another person on this stone."
  expect_summary(stones, [
    "Gate (person 1 of 2)\t{repeated}\t{john}",
    "Gate (person 2 of 2)\t{repeated}\t{john}",
    "Porch\tNot confident: a worn month doesn't fit the entry.\t{nathaniel}",
  ])
}

test "a tab or a line break in a name doesn't add a field or a line" with scenarios {
  expect_summary(
    "== Row 4\tplot 2\nMARY ANN HOLLOWAY SMITH DIED 1825\n",
    [
      "Row 4\u{fffd}plot 2\tConfident match.\tline 3: Mary\u{fffd}Ann Holloway\u{fffd}Smith, died 1825",
    ],
    "given,surname,died\nNathaniel,Pemberton,1799-06-30\n\"Mary\tAnn\",\"Holloway\nSmith\",1825\n",
    "parish --summary --margin 30",
  )
}

test "nor does one in an id" with scenarios {
  odd = each("\t", "\n", "\r", "\u{85}", "\u{2028}")
  expect_summary(
    "MARY HOLLOWAY DIED 1825",
    ["unnamed stone\tConfident match.\tB\u{fffd}8: Mary Holloway, died 1825"],
    "id,given,surname,died\n\"B{odd}8\",Mary,Holloway,1825",
  )
}

test "a mistake is refused before any of a summary is printed" with scenarios {
  with_tool(() => {
    write_file("parish", parish)
    stones = "== Porch\nNATHANIEL PEMBERTON DIED 1799\n== Gate\nJOHN MAR... DIED 1843\n"
    expect run_command("parish --summary", input: stones)
      == refusal(1, "standard input:4:9: {inscription.Mistake.bad_gap.message}")
  })
}

test "a summary shows every rival that the margin lets in" with scenarios {
  expect_summary(
    "JOHN MARSH DIED 1843",
    [
      "unnamed stone\tUndecided between 2 candidates.\t{john}; "
        + "B04: John Marsh, died 30 January 1871, aged 58",
    ],
    arguments: "register --margin 31 --summary",
  )
}

test "a summary says when a surname was only understood" with scenarios {
  expect_summary("JOHN MARSH DIED 1843\nALSO ANN HIS WIFE DIED JAN 9 1850", [
    "unnamed stone (person 1 of 2)\tConfident match.\t{john}",
    "unnamed stone (person 2 of 2)\tConfident match.\t{ann_marsh} (Surname understood from person 1)",
  ])
}

test "the help lists --summary" with scenarios {
  with_tool(() => {
    expect run_command("--help").stdout.contains("\n  --summary ")
  })
}

test "a digit isn't put between two that were read side by side" with scenarios {
  expect_verdicts([
    ("RICHARD WHITLOCK DIED 18[2]", stray_number, richard),
    ("HANNAH FELL DIED 19[2]", stray_number, "B09: Hannah Fell, died 21 February 1799, aged 33"),
    ("SAMUEL O'NEILL DIED 182?", stray_number, "B10: Samuel O'Neill, died 1812"),
    ("RICHARD WHITLOCK DIED 17[2]", confident, richard),
    ("RICHARD WHITLOCK DIED 1[2]7", confident, richard),
  ])
}

test "a month after the year of death belongs to it" with scenarios {
  expect_verdicts([
    ("JOHN MARSH DIED 1843 DECEMBER", contradicted, john),
    ("JOHN MARSH DIED 1843 IN JULY AGED 61", contradicted, john),
    ("JOHN MARSH DIED 1843 DECEMBER [2]", contradicted, john),
    ("JOHN MARSH DIED 1843 IN DEC?MBER AGED 61", worn_month, john),
    ("JOHN MARSH DIED 1843 IN JUNE AGED 61", confident, john),
    ("JOHN MARSH DIED 1843 MAY HE REST IN PEACE", confident, john),
    ("JOHN MARSH DIED 1843 MAY [2] REST", confident, john),
  ])
}

test "GRANDMOTHER OF and the like are read as MOTHER OF is" with scenarios {
  both = "B02: William Thackeray, died 2 November 1851, aged 78; {ann_marsh}"
  expect_verdicts([
    ("ANN MARSH GRANDMOTHER OF WILLIAM THACKERAY DIED 185?", between_two, both),
    ("ANN MARSH AUNT OF WILLIAM THACKERAY DIED 185?", between_two, both),
    ("ANN MARSH MOTHER-IN-LAW OF WILLIAM THACKERAY DIED 185?", between_two, both),
    ("ANN STEPDAUGHTER OF JOHN MARSH DIED 18[2]", confident, ann_marsh),
  ])
}

test "a WIFE OF that has lost its space, or has weathered alike, raises a doubt" with scenarios {
  expect_verdicts([
    ("SARAH WIF[2]OF RICHARD WHITLOCK", relative, richard),
    ("SARAH WIFE OE RICHARD WHITLOCK", relative, richard),
    ("SARAH WIEE OF RICHARD WHITLOCK", relative, richard),
    ("SARAH AUN? OF RICHARD WHITLOCK", relative, richard),
  ])
}

test "a relative's surname doesn't override the owner's" with scenarios {
  entries = """
    id,given,surname,died
    A,Ann,Cole,1850
    B,Ann,Thackeray,1850
    C,Ann,Cole,1872
    D,Jane,Cole,1850
    """

  (cole, thackeray) = ("A: Ann Cole, died 1850", "B: Ann Thackeray, died 1850")
  expect_verdicts(
    [
      ("ANN COLE DAUGHTER OF WILLIAM THACKERAY DIED 1850", between_two, "{thackeray}; {cole}"),
      ("ANN DAUGHTER OF WILLIAM THACKERAY DIED 1850", confident, thackeray),
      ("ANN THACKERAY DAUGHTER OF WILLIAM THACKERAY DIED 1850", confident, thackeray),
    ],
    entries,
  )
}

test "a surname that may be just a relative's is doubted" with scenarios {
  expect_verdicts([
    ("ANN JONES SISTER OF JOHN MARSH DIED 1850", relative, ann_marsh),
    ("ANN WIFE OF JOHN COLE AND DAUGHTER OF JOHN MARSH DIED 1850", relative, ann_marsh),
    ("ANN ELDEST DAUGHTER OF JOHN MARSH DIED 1850", confident, ann_marsh),
    ("ANN THE BELOVED WIFE OF JOHN MARSH DIED 1850", confident, ann_marsh),
  ])
}

test "a baby's stone doesn't go to an older child" with scenarios {
  entries = """
    id,given,surname,died,age
    C,John,Marsh,1843,0
    D,John,Marsh,1851,11
    E,Hannah,Fell,1799,1
    """

  (baby, boy) = ("C: John Marsh, died 1843, aged 0", "D: John Marsh, died 1851, aged 11")
  hannah = "E: Hannah Fell, died 1799, aged 1"
  expect_verdicts(
    [
      ("JOHN MARSH DIED 18[2] AGED 11 MONTHS", between_two, "{baby}; {boy}"),
      ("JOHN MARSH DIED 1843 AGED 11 MONTHS", confident, baby),
      ("HANNAH FELL DIED 1799 AGED 18 MONTHS", confident, hannah),
      ("HANNAH FELL DIED 1799 AGED 1 WEEK", stray_number, hannah),
    ],
    entries,
  )
}

test "days aren't years, and only the years are checked if there are both" with scenarios {
  expect_verdicts([
    ("JOHN MARSH DIED 1843 AGED 61 DAYS", stray_number, john),
    ("JOHN MARSH DIED 1843 AGED 61 YEARS AND 3 MONTHS", confident, john),
    ("JOHN MARSH DIED 1843 AGED 16 YEARS AND 3 MONTHS", stray_number, john),
  ])
}
