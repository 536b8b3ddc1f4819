import ./people
import ./samples
import ./verdict { Verdict }

fn findings_on(text: Str, rows: [Str], margin: Margin = verdict.usual_margin) -> List<Finding> {
  stones = people.of_stone(inscription.transcripts("== A\n{text}")[0].parse())
  var searcher = Searcher.new()
  findings(stones, Catalog.of(samples.register_of(rows)), margin, rows.size, edit searcher)
}

// Each has the verdict that it would get on a stone of its own.
table Epitaph  | text: Str                       | entry: Int? | alone: Verdict {
  john         | "JOHN MARSH DIED 1843"          | 0           | :confident
  worn_john    | "JOHN MARSH DIED 18[2]"         | 0           | :confident
  wrong_john   | "JOHN MARSH DIED 1850"          | 0           | :contradicted
  joan         | "JOAN MARSH DIED 1843"          | 0           | :doubtful(:name_differs)
  harriet      | "HARRIET UNDERWOOD 4 SEPT 1851" | 1           | :confident
  late_harriet | "HARRIET UNDERWOOD 4 JUNE 1851" | 1           | :contradicted
  infants      | "THREE INFANTS"                 | none        | :nobody
}

type FewEpitaphs = List<(Epitaph, Bool)> where 1 <= it.size <= 5

test "each is judged by their own dates, and doubted just if their entry is confident twice" (
  carved: FewEpitaphs,
) {
  text = carved.map(((own, has_also)) => "{if has_also { "ALSO" } else { "--\n" }} {own.text}")
  rows = ["John,Marsh,,1843-06-14,61", "Harriet,Underwood,,1851-09-04,67"]
  found = findings_on(text.join("\n"), rows)
  expect found.size == carved.size
  for at, (own, _) in carved {
    count = carved.count(((other, _)) => other.alone == :confident and other.entry == own.entry)
    is_repeated = own.alone == :confident and count > 1
    expect found[at].verdict == if is_repeated { :doubtful(:repeated) } else { own.alone }
    expect found[at].candidates.first()?.index == own.entry
  }
}
