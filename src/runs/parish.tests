// The register that the tests in this folder share, and their ways of running the command on it.
import server/scenarios { CommandResult, run_command, write_file }
import ../main { with_tool }
import ../report

pub const burials = """
  id,given,surname,born,died,age
  B02,William,Thackeray,,1851-11-02,78
  B03,John,Marsh,,1843-06-14,61
  B05,Ann,Marsh,,1850-01-09,64
  B06,Thomas,Cole,1790-05-05,1832-08-19,42
  B07,Thomas,Gale,,1832-09-03,19
  B09,Hannah,Fell,,1799-02-21,33
  B10,Samuel,O'Neill,,1812,
  B12,Richard,Whitlock,,1787-07-07,71
  B13,Walter,Pemberton,,1861-04-02,1
  B14,Nathaniel,Pemberton,,1799-12-30,55
  B15,Harriet,Underwood,,1851-09-04,67
  B16,Elizabeth,March,,1843-08-02,70
  B17,Walter,Ainsworth,,1860-05-05,
  B18,Edward,Holloway,,1750-02-10,44
  B19,William,Holloway,,1861-03-02,70
  B20,Mary,Holloway,,1855-10-20,58
  B21,Sarah,Marsh,,1860-05-05,40
  B22,John,Smith,,1843-06-14,61
  """

// Some of the parish's entries, as they're printed.
pub const john = "B03: John Marsh, died 14 June 1843, aged 61"
pub const ann_marsh = "B05: Ann Marsh, died 9 January 1850, aged 64"
pub const thomas = "B06: Thomas Cole, born 5 May 1790, died 19 August 1832, aged 42"
pub const hannah = "B09: Hannah Fell, died 21 February 1799, aged 33"
pub const richard = "B12: Richard Whitlock, died 7 July 1787, aged 71"
pub const walter = "B13: Walter Pemberton, died 2 April 1861, aged 1"
pub const nathaniel = "B14: Nathaniel Pemberton, died 30 December 1799, aged 55"

pub const confident = "Confident match."
pub const between_two = "Undecided between 2 candidates."
pub const no_candidate = "No candidate: too little of what was read fits any entry."
pub const contradicted = "Not confident: a date contradicts the only candidate."
pub const name_unread = "Not confident: too little of the name was read."
pub const name_differs = "Not confident: the name isn't quite what was read."
pub const relative = "Not confident: the name may be a relative's."
pub const stray_number = "Not confident: the entry doesn't account for a number on the stone."
pub const worn_month = "Not confident: a worn month doesn't fit the entry."

pub fn expect_report(stones: Str, expected: Str, entries: Str = burials) {
  with_tool(() => {
    write_file("parish", entries)
    expect run_command("parish", input: stones)
      == CommandResult { stdout: "{expected}\n\n{report.legend}\n" }
  })
}

pub fn expect_summary(
  stones: Str,
  lines: [Text],
  entries: Str = burials,
  arguments: Str = "parish --summary",
) {
  with_tool(() => {
    write_file("parish", entries)
    write_file("survey", stones)
    expect run_command(arguments, input: stones) == CommandResult { stdout: "{lines.join("\n")}\n" }
  })
}

// Each stone has its text, its verdict and its candidates.
pub fn expect_verdicts(stones: [(Str, Str, Str)], entries: Str = burials) {
  expect_summary(
    stones.map(((text, _, _)) => "== {text}\n{text}\n").join(""),
    stones.map(((text, verdict, owners)) => "{text}\t{verdict}\t{owners}"),
    entries,
  )
}
