import ./align { Alignment }
import ./alphabet
import ./family_surnames { no_family }
import ./inscription
import ./own_surnames
import ./plain
import ./register { Register }
import ./samples { Carving, Person }
import ./wordings { Role, Wordings }

// The plain version, which aligns every entry a number at a time.
fn plain_finding(
  marks: [Mark],
  register: Register,
  family: FamilySurnames,
  margin: Margin,
) -> Finding {
  stone = Profile.of(marks)
  base = align.score(stone, Wordings.of_nobody()) + Role.given.unused + Role.surname.unused
  everyone = List.filled_by(register.rows.size, index => {
    own = Wordings.of(register.entry(index), family.has(register.rows[index].surname))
    Match { index, alignment: Frozen.of(align.trace_best(stone, own)) }
  })

  stone_dates = StoneDates.of(marks)
  finding = verdict.judge(marks, stone_dates, register, family, base, everyone, margin)

  // Beside anyone who may have only a relative's surname is everyone who has the stone's.
  shown = everyone.filter(other => {
    entry = register.entry(other.index)
    finding.candidates.any(candidate => {
      own = register.entry(candidate.index)
      candidate.index == other.index
        or (own_surnames.other_surname(marks, own, candidate.alignment) is some(word)
          and family_surnames.are_one(alphabet.spell(word), entry.surname)
          and alphabet.text_of(own.given).cut(' ').0 == alphabet.text_of(entry.given).cut(' ').0
          and conflicts.is_possible(stone_dates.for_entry(register, other.index), entry.life))
    })
  })

  if shown.size == finding.candidates.size { return finding }
  verdict.judge(marks, stone_dates, register, family, base, shown, Int.max_value())
}

fn expect_plain_findings(
  stones: [List<Mark>],
  register: Register,
  margin: Margin,
  family_bits: u8 = 0,
) {
  family = samples.family_of(register, family_bits)
  catalog = Catalog.of(register)
  var usual = Searcher.new()
  var other = Searcher.new(Thresholds { tighten_above: 0, longest_trail: 60 })
  for marks in stones {
    expected = plain_finding(marks, register, family, margin)
    expect usual.finding(catalog, marks, family, margin, 0) == expected
    expect other.finding(catalog, marks, family, margin, 1) == expected
  }
}

const demo_register: [u8] = embed "../demo/register.csv"
const demo_stones: [u8] = embed "../demo/stones.txt"

test "a search finds what aligning every entry does, on the demo" {
  stones = inscription.transcripts(demo_stones.utf8_lossy()).map(stone => stone.parse().marks)
  expect_plain_findings(stones, register.parse(demo_register.utf8_lossy()), each(12, 40))
}

type FewPeople = List<Person> where it.size <= 8

test "a search finds what aligning every entry does, on generated stones" (
  owner: Person,
  others: FewPeople,
  carvings: [Carving; 2],
  is_registered: Bool,
  widening: u8?,
  family_bits: u8?,
) {
  register = samples.register_with(if is_registered { others + [owner] } else { others })
  stones = carvings.map(carving => samples.stone_for(owner, carving))
  expect_plain_findings(
    stones,
    register,
    verdict.usual_margin + (widening else 0),
    family_bits else 0,
  )
}

test "a search finds what aligning every entry does when a relative's surname may hide the owner" (
  owner: Person,
  others: FewPeople,
  year: u8,
  family_bits: u8?,
) {
  namesake = Person { ..owner, surname: :long, year }
  register = samples.register_with(others + [owner, namesake])
  name = "{owner.given.text} {owner.surname.text} SON OF PETER {namesake.surname.text}"
  stones = ["", "DIED {owner.death_year()}"].map(date => samples.marks("{name} {date}"))
  expect_plain_findings(stones, register, verdict.usual_margin, family_bits else 0)
}

test "a real entry is shown with the plain version's score" (
  owner: Person,
  other: Person,
  carving: Carving,
) {
  register = samples.register_with([owner, other])
  marks = samples.stone_for(owner, carving)
  for candidate in samples.finding(marks, register, Int.max_value()).candidates {
    own = Wordings.of(register.entry(candidate.index))
    expect candidate.alignment.score == plain.score_by_slots(marks, own)
  }
}

test "a search finds what aligning every entry does when hundreds are close" {
  set_max_claim_steps(1_000_000_000)
  given = ["John", "Joan", "Mary Ann", "James"]
  rows = List.filled_by(150, at => {
    born = if at % 3 == 0 { "{1770 + at % 7}-03-{1 + at % 28}" } else { "" }
    died = "{1838 + at % 11}-{1 + at % 5}-{1 + at % 9}"
    "{given[at % 4]},{["Marsh", "March", "Fox"][at / 50]},{born},{died},{60 + at % 13}"
  })

  (transcription, margin, family_bits) = each(
    ("J[3] MAR[2] D[3] [2] MAR[2] 184?", verdict.usual_margin, 0),
    ("J[3] [3] D[3] [2] MAR[2] 184?", verdict.usual_margin, 0b101),
    ("IN MEMORY OF [9]RSH 177? [3]3", 30, 0),
    ("JOAN MARSH DIED 2 FEB 1840", verdict.usual_margin, 0),
    ("J[3] FOX 1843", Int.max_value(), 0),
  )

  register = samples.register_of([rows.join("\n")])
  expect_plain_findings([samples.marks(transcription)], register, margin, u8(family_bits))
}

test "a search finds what aligning every entry does when any kind of date contradicts the best" {
  register = samples.register_of([
    "Christopher Nathaniel,Pemberton,,1760-02-03,",
    "John,Pemberton,1770-06-05,1843-12-09,",
    "Ann,Pemberton,1770-05-06,1843-06-05,",
    "Mary,Pemberton,,1770-06-25,",
    "Jane,Pemberton,,1770,",
    "Emma,Pemberton,,1843-06,73",
  ])

  date = each("5 JUNE 1770", "1770", "5 JUNE", "5.6.1770", "[6] FIFTH OF JUNE", "JUNE 1843")
  stone = "CHRISTOPHER NATHANIEL PEMBERTON {each("", "BORN", "DIED")} {date} {each("", "[...]")}"
  expect_plain_findings([samples.marks(stone)], register, verdict.usual_margin)
}

test "a name that's too long for the lanes is scored too" {
  rows = [400, 3, 401, 6000].map(size => ",{"E".repeat(size)},,1843,")
  register = samples.register_of([rows.join("\n")])
  stone = samples.marks(each("X 1843", "EEE[...]", "EE[2]E"))
  expect_plain_findings([stone], register, Int.max_value(), each(0, 0b1111))
}

test "a score that's too high is caught, and so is one that's too low if it's aligned again" {
  catalog = Catalog.of(samples.register_of(["John,Fox,,1843,"]))
  stone = Profile.of(samples.marks("JOHN FOX 1843"))
  best = align.trace_best(stone, Wordings.of(catalog.register.entry(0)))
  without_year = align.trace_best(stone, Wordings.of(samples.entry("John,Fox,,2777,")))
  (alignment, rescored, is_right) = each(
    (best, 1, true),
    (Alignment { ..best, score: best.score + 1 }, 0, false),
    (without_year, 0, true),
    (without_year, 1, false),
  )

  candidate = Candidate { index: 0, alignment: Frozen.of(alignment), conflict: none }
  inquiry = Inquiry { catalog, stone, family: no_family }
  expect are_scores_right(inquiry, [candidate], rescored) == is_right
}

test "a search finds what aligning every entry does when an age is in months" (
  owner: Person,
  others: FewPeople,
  widening: u8?,
) {
  name = "{owner.given.text} {owner.surname.text}"
  years = (owner.age else 70) % 80
  stones = [
    "AGED {years} MONTHS",
    "DIED 18[2] AGED {years} YRS 3 WKS",
    "[9] {years}?MOS {years}",
  ].map(rest => samples.marks("{name} {rest}"))
  register = samples.register_with(others + [owner])
  expect_plain_findings(stones, register, verdict.usual_margin + (widening else 0))
}
