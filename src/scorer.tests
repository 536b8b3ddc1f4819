// These only make the calls. What the answers have to be is in scorer.stet's tested claims.
import ./family_surnames { no_family }
import ./inscription { Mark }
import ./register { Register }
import ./samples { Carving, Layout, Opening, Person, Wear }

// Asks every question about every entry, with a floor that's this far below the first one's score.
fn ask_all(marks: [Mark], register: Register, depth: Int, is_tightened: Bool, family_bits: u8) {
  catalog = Catalog.of(register)
  stone = Profile.of(marks)
  family = samples.family_of(register, family_bits)
  inquiry = Inquiry { catalog, stone, family }
  floor = inquiry.plain_score(0) - depth
  entries = List.filled_by(register.rows.size, index => u32(index))
  var scorer = Scorer.new()
  var course = scorer.begin(inquiry)
  if is_tightened { scorer.tighten(inquiry, edit course) }

  expect scorer.race(inquiry, course, entries, floor).any(finisher => finisher.index == 0)
  for pace in Pace.all {
    for part in entries.chunks(lanes) { _ = scorer.scores(inquiry, course, part, floor, pace) }
  }
}

fn people(count: Size) -> List<Person> {
  List.filled_by(count, at => Person {
    given: samples.Given.all[at % 6],
    surname: samples.Surname.all[at % 7 % 6],
    born: samples.Day.all.get(at % 9),
    died: samples.Day.all[at / 2 % 6],
    year: u8(at),
    age: u8(at % 5),
  })
}

// A generated test has too few steps for these claims, so this one makes its own stones.
test "the scorer's answers are right for every layout and every kind of wear" {
  set_max_claim_steps(100_000_000)
  (layout, wear) = (each(Layout.all), each(Wear.all))
  turn = Int(layout) + Int(wear)
  entries = people(turn + 3)[turn..]
  spots = [9, 23, 38].map(at => (u8(at + turn), wear))
  carving = Carving { opening: Opening.all[turn % 6], layout, day: u8(turn / 2), wear: spots }
  marks = samples.stone_for(entries[0], carving)
  ask_all(marks, samples.register_with(entries), 7 * turn, turn % 2 == 0, 0)

  without_surname = samples.stone_for(entries[0], Carving { ..carving, omits_surname: true })
  ask_all(without_surname, samples.register_with(entries), 3 * turn, turn % 2 == 0, u8(turn))
}

test "the scorer's answers are right when the lanes are full" {
  set_max_claim_steps(1_000_000_000)
  marks = samples.marks("J[3] MAR[2] 3.3.18[2] D[3] 27 MAR[2] 184?")
  (is_tightened, family_bits) = each((false, u8(0)), (true, u8(0)), (true, u8(0b1100)))
  ask_all(marks, samples.register_with(people(70)), 60, is_tightened, family_bits)
}

test "the scorer's answers are right with many panels, and more runners than start at once" {
  set_max_claim_steps(2_000_000_000)
  rows = List.filled_by(runners_at_once + 9, at => "A,B{at},,1843,")
  catalog = Catalog.of(samples.register_of([rows.join("\n")]))
  stone = Profile.of(samples.marks("A B20??"))
  inquiry = Inquiry { catalog, stone, family: no_family }
  var scorer = Scorer.new()
  course = scorer.begin(inquiry)
  entries = List.filled_by(rows.size, index => u32(index))
  finished = scorer.race(inquiry, course, entries, inquiry.plain_score(2000))
  expect finished.map(finisher => finisher.index).sorted() == entries[2000..]
}
