import ./samples { Carving, Person }

// Returns the column at which the spot starts, and why it was chosen.
fn spot(transcription: Str, rows: [Str]) -> (Int, Purpose)? {
  marks = samples.marks(transcription)
  chosen = try choose(marks, samples.finding(marks, samples.register_of(rows)))
  (marks[chosen.first].place.column, chosen.purpose)
}

fn apart(texts: [Str]) -> Purpose {
  :tell_apart(List.filled_by(texts.size, at => Outcome { text: texts[at], entries: [at] }))
}

const johns = ["John,Cole,,1843,61", "John,Cole,,1848,67"]

test "the spot is the one that parts the most rivals" {
  rows = ["John,Cole,,1843,", "John,Cole,,1871,", "John,Gale,,1850,"]
  expect spot("J[3] [2]LE DIED 18[2]", rows) == (19, apart(["43", "71", "50"]))
}

test "a worn spot comes before a clear letter" {
  expect spot("JOHN COLE 1843 AGED 6?", johns) == (22, apart(["1", "7"]))
  expect spot("J?HN COLE 1843", johns) == (14, apart(["3", "8"]))
}

expect spot("JOHN COLE 184(3/8)", johns) == (14, apart(["3", "8"]))
expect spot("[3] J[3] COLE [20]", johns) == (15, :explore)
expect spot("J?HN COLE", johns) is none
expect spot("JOHN COLE 3 MAY 1790", johns[..1]) == (11, :check_date)
expect spot("JOHN COLE ?UNE 17[2] ?ULY 18[2]", ["John,Cole,1780-05,1843-05,"]) == (11, :check_month)
expect spot("IN M[5] OF J?HN C[3] 1843", johns[..1]) == (18, :confirm("OLE"))
expect spot("[5]RET C[3] 1843", ["Margaret,Cole,,1843,"]) == (9, :confirm("OLE"))
expect spot("J?HN COLE 1843", johns[..1]) is none
expect spot("[2] RIP [9]", johns) == (9, :explore)

// The plain version, which compares every pair of candidates at every mark.
fn plain_most_telling(marks: [Mark], candidates: [Candidate]) -> Size? {
  var best: Size? = none, best_rank = (false, 0), text = List<u8>()
  for at, mark in marks {
    var texts = List<List<u8>>()
    for candidate in candidates {
      write_expected(mark, candidate.alignment.at(at), edit text)
      if not text.is_empty() { texts.push(text) }
    }

    pairs = texts.sum(one => texts.count(other => other != one)) / 2
    if pairs > 0 and (mark.is_worn(), pairs) > best_rank {
      (best, best_rank) = (at, (mark.is_worn(), pairs))
    }
  }

  best
}

type FewPeople = List<Person> where it.size <= 8

test "the most telling spot is the plain version's" (
  owner: Person,
  others: FewPeople,
  carving: Carving,
) {
  marks = samples.stone_for(owner, carving)
  candidates = samples.finding(marks, samples.register_with([owner] + others), 1000).candidates
  expect most_telling(marks, candidates)?.first == plain_most_telling(marks, candidates)
}
