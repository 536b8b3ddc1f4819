import ./samples
import ./verdict { Verdict }

fn findings_on(text: Str, rows: [Str], margin: Margin = verdict.usual_margin) -> List<Finding> {
  persons = people.of_stone(inscription.transcripts("== A\n{text}")[0].parse())
  var searcher = Searcher.new()
  findings(
    persons,
    Catalog.of(samples.register_of(rows)),
    margin,
    persons.map(_ => 8),
    edit searcher,
  )
}

// Each has the verdict that it would get on a stone of its own.
table Epitaph  | text: Str                       | entry: Int? | alone: Verdict {
  john         | "JOHN MARSH DIED 1843"          | 0           | :confident
  worn_john    | "JOHN MARSH DIED 18[2]"         | 0           | :confident
  wrong_john   | "JOHN MARSH DIED 1850"          | 0           | :contradicted
  joan         | "JOAN MARSH DIED 1843"          | 0           | :doubtful(:name_differs)
  harriet      | "HARRIET UNDERWOOD 4 SEPT 1851" | 1           | :confident
  late_harriet | "HARRIET UNDERWOOD 4 JUNE 1851" | 1           | :contradicted
  infants      | "THREE INFANTS"                 | none        | :nobody
}

type FewEpitaphs = List<(Epitaph, Bool)> where 1 <= it.size <= 5

test "a person is judged by their own dates, and doubted just if their entry is confident twice" (
  carved: FewEpitaphs,
) {
  text = carved.map(((own, has_also)) => "{if has_also { "ALSO" } else { "--\n" }} {own.text}")
  rows = ["John,Marsh,,1843-06-14,61", "Harriet,Underwood,,1851-09-04,67"]
  found = findings_on(text.join("\n"), rows)
  expect found.size == carved.size
  for at, (own, _) in carved {
    count = carved.count(((other, _)) => other.alone == :confident and other.entry == own.entry)
    is_repeated = own.alone == :confident and count > 1
    expect found[at].verdict == if is_repeated { :doubtful(:repeated) } else { own.alone }
    expect found[at].candidates.first()?.index == own.entry
  }
}

const marshes = """
  John,Marsh,,1843-06-14,61
  John,Marsh,,1848-06-14,
  Thomas,Marsh,,1832,
  Thomas,Fox,,1832,
  Walter,Marsh,,1821,
  Walter,Cole,,1821,
  Elizabeth,Marsh,,1850-01-09,64
  """

// Who gave the surname that's understood for Elizabeth, after these people.
fn giver(earlier: Str, rows: Str = marshes, margin: Margin = verdict.usual_margin) -> Int? {
  found = findings_on("{earlier} ALSO ELIZABETH HIS WIFE DIED 1850", [rows], margin)
  found[found.size - 1].candidates[0].understood_from
}

test "a surname is the family's if half of it is read, whatever the verdict and the margin" {
  first =
    each("JOHN MARSH", "JOHN MAR[2]", "JOHN MARSN", "JOAN MARSH", "JOHN MARSH 1799", "MARSH 1843")
  expect giver(first, margin: each(12, 1000)) == 1
}

test "a surname isn't the family's if under half is read, or a letter is wrong, missing or extra" {
  first =
    each("JOHN MA[3]", "JOHN MARZH", "JOHN MARSHY", "JOHN MASH", "ARSH 1843", "JOHN 1843", "RIP")
  expect giver(first) is none
}

test "a surname isn't the family's if an entry within 12 points has another" {
  // Each letter that only weathers alike leaves an entry 8 points behind, and one too many 12.
  rows = "John,Marsh,,1843,\nJohn,<>,,1843,\nElizabeth,Marsh,,1850,"
  margin = each(12, 1000)
  expect giver("JOHN MARSH", rows.replace("<>", "Marsn"), margin) is none
  expect giver("JOHN MARSH", rows.replace("<>", "Marshe"), margin) is none
  expect giver("JOHN MARSH", rows.replace("<>", "Mapsn"), margin) == 1
}

test "MC and MAC are one surname, among rivals and for later people" {
  rows = "John,McKay,,1843,\nJohn,MacKay,,1843,\nElizabeth,{each("MACKAY", "Mckay")},,1850,"
  expect giver("JOHN {each("MCKAY", "MACKAY")}", rows) == 1
}

test "a stone may have several family surnames, and the first to give each is named" {
  expect giver("THOMAS FOX ALSO WALTER MARSH ALSO JOHN MARSH 1843 ALSO WALTER COLE") == 2
}

test "a surname isn't understood for anyone before its giver" {
  found = findings_on("ELIZABETH HIS WIFE DIED 1850 ALSO JOHN MARSH 1843", [marshes])
  expect found[0].verdict == :doubtful(:name_unread)
  expect found[0].candidates[0].understood_from is none
}

fn last_verdict(text: Str) -> Verdict {
  found = findings_on(text, ["John,Pemberton,,1843,", "Harriet,Underwood,,1851,"])
  found[found.size - 1].verdict
}

test "an ALSO doesn't hide that someone only erected the stone" {
  text = each(
    "ERECTED BY ANN FOX AND ALSO JOHN PEMBERTON",
    "EREC[3] BY ANN FOX ALSO PETER FOX ALSO JOHN PEMBERTON",
    "HARRIET UNDERWOOD DIED 1851 ERECTED BY ANN FOX ALSO BY JOHN PEMBERTON 1843",
    "ERECTED IN MEMORY OF ANN FOX ALSO OF PETER BY JOHN PEMBERTON",
    "ERECTED IN MEMORY OF ANN FOX ALSO OF PETER BY MARY ALSO JOHN PEMBERTON",
    "THIS STONE WAS ERECTED ALSO BY JOHN PEMBERTON",
  )

  expect last_verdict(text) == :doubtful(:relative)
}

test "a later person isn't doubted just because someone erected the stone" {
  text = each(
    "ERECTED BY ANN FOX ALSO JOHN PEMBERTON 1843",
    "ERECTED BY ANN FOX ALSO JOHN PEMBERTON DIED [4]",
    "ERECTED BY ANN FOX ALSO IN MEM?RY OF JOHN PEMBERTON",
    "ERECTED BY ANN FOX\n--\nJOHN PEMBERTON",
    "ERECTED BY ANN FOX ALSO PETER DIED 1800 ALSO JOHN PEMBERTON",
    "ERECTED BY ANN FOX IN MEMORY OF PETER ALSO JOHN PEMBERTON",
    "ERECTED BY ANN FOX IN MEM?RY OF HARRIET UNDERWOOD ALSO JOHN PEMBERTON",
    "ERECTED IN MEMORY OF ANN FOX ALSO JOHN PEMBERTON BY THEIR SON",
    "?ERE[7] HARRIET UNDERWOOD ALSO JOHN PEMBERTON",
  )

  expect last_verdict(text) == :confident
}
