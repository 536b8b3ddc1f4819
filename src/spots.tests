import ./samples

// Returns the column at which the spot starts, and why it was chosen.
fn spot(transcription: Str, rows: [Str]) -> (Int, Purpose)? {
  marks = samples.marks(transcription)
  chosen = try choose(marks, samples.finding(marks, samples.register_of(rows)))
  (marks[chosen.first].place.column, chosen.purpose)
}

fn apart(texts: [Str]) -> Purpose {
  :tell_apart(List.filled_by(texts.size, at => Outcome { text: texts[at], entries: [at] }))
}

const johns = ["John,Cole,,1843,61", "John,Cole,,1848,67"]

test "the spot is the one that parts the most rivals" {
  rows = ["John,Cole,,1843,", "John,Cole,,1871,", "John,Gale,,1850,"]
  expect spot("J[3] [2]LE DIED 18[2]", rows) == (19, apart(["43", "71", "50"]))
}

test "a worn spot comes before a clear letter" {
  expect spot("JOHN COLE 1843 AGED 6?", johns) == (22, apart(["1", "7"]))
  expect spot("J?HN COLE 1843", johns) == (14, apart(["3", "8"]))
}

expect spot("JOHN COLE 184(3/8)", johns) == (14, apart(["3", "8"]))
expect spot("[3] J[3] COLE [20]", johns) == (15, :explore)
expect spot("J?HN COLE", johns) is none
expect spot("JOHN COLE 3 MAY 1790", johns[..1]) == (11, :check_date)
expect spot("JOHN COLE ?UNE 17[2] ?ULY 18[2]", ["John,Cole,1780-05,1843-05,"]) == (11, :check_month)
expect spot("IN M[5] OF J?HN C[3] 1843", johns[..1]) == (18, :confirm("OLE"))
expect spot("[5]RET C[3] 1843", ["Margaret,Cole,,1843,"]) == (9, :confirm("OLE"))
expect spot("J?HN COLE 1843", johns[..1]) is none
expect spot("[2] RIP [9]", johns) == (9, :explore)
