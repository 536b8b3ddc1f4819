// Matches the people on one stone, and settles what depends on more than one of them.
import ./catalog { Catalog }
import ./doubts
import ./erectors { Credit }
import ./family_surnames { FamilySurnames }
import ./inscription { Mark }
import ./overlay { Overlay }
import ./own_surnames
import ./people { PersonText }
import ./profile { Profile }
import ./register { Register }
import ./scorer { Inquiry }
import ./search { Searcher }
import ./stone_dates { StoneDates }
import ./verdict { Finding, Margin }

// A finding for each person. `rescored` says how many of each one's candidates are aligned again.
pub fn findings(
  people: [PersonText],
  catalog: Catalog,
  margin: Margin,
  rescored: [Size],
  edit searcher: Searcher,
) -> List<Finding> {
  require rescored.size == people.size
  claim are_right(result, people, catalog, margin, searcher.scorer.is_sound)
  claim has_no_entry_twice(result)

  searched = search_in_turn(people, catalog, margin, rescored, edit searcher)
  spec before = searched
  found = with_repeats_doubted(with_erectors_doubted(searched, people))
  proof stay_right(found, before, people, catalog, margin, searcher.scorer.is_sound)
  found
}

fn search_in_turn(
  people: [PersonText],
  catalog: Catalog,
  margin: Margin,
  rescored: [Size],
  edit searcher: Searcher,
) -> List<Finding> {
  claim are_right(result, people, catalog, margin, searcher.scorer.is_sound)

  var found = List<Finding>(), family = FamilySurnames {}
  for at, person in people {
    invariant is_from_first(family, at)
    invariant are_right(found, people[..at], catalog, margin, searcher.scorer.is_sound)

    finding = searcher.finding(catalog, person.marks, family, margin, rescored[at])
    if at + 1 < people.size
        and surname_given(person.marks, finding, catalog.register) is some(surname) {
      family.add(catalog.register, surname, at + 1)
    }

    found.push(finding)
  }

  found
}

// Each person's finding is right for some family surnames, all of which come from earlier people.
pub spec fn are_right(
  found: [Finding],
  people: [PersonText],
  catalog: Catalog,
  margin: Int,
  is_sound: Bool,
) -> Bool {
  found.size == people.size and every at, person in people {
    any family: FamilySurnames {
      is_from_first(family, at) and is_right(found[at], person, family, catalog, margin, is_sound)
    }
  }
}

spec fn is_from_first(family: FamilySurnames, count: Int) -> Bool {
  every _, giver in family.givers { 1 <= giver <= count }
}

// A finding heeds the dates in its own person's text. What it says of rivals rests on scorer.stet's
// tested claims.
spec fn is_right(
  finding: Finding,
  person: PersonText,
  family: FamilySurnames,
  catalog: Catalog,
  margin: Int,
  is_sound: Bool,
) -> Bool {
  verdict.heeds_dates(finding, StoneDates.of(person.marks), catalog.register)
    and verdict.heeds_years(finding, person.marks, catalog.register)
    and verdict.marks_understood(finding, family, catalog.register)
    and if is_sound {
      search.is_complete(
        Inquiry { catalog, stone: Profile.of(person.marks), family },
        StoneDates.of(person.marks),
        margin,
        finding,
      )
    }
}

// The candidates are the same, and no match has become confident.
spec fn are_no_surer(found: [Finding], earlier: [Finding]) -> Bool {
  found.size == earlier.size and every at in 0..found.size {
    identical(found[at].candidates, earlier[at].candidates)
      and if found[at].verdict == :confident { earlier[at].verdict == :confident }
  }
}

proof fn stay_right(
  found: [Finding],
  earlier: [Finding],
  people: [PersonText],
  catalog: Catalog,
  margin: Int,
  is_sound: Bool,
) {
  require are_no_surer(found, earlier), are_right(earlier, people, catalog, margin, is_sound)
  claim are_right(found, people, catalog, margin, is_sound)
}

pub spec fn has_no_entry_twice(found: [Finding]) -> Bool {
  every later in 0..found.size {
    every earlier in 0..later {
      if found[earlier].verdict == :confident and found[later].verdict == :confident {
        every candidate in found[earlier].candidates { not found[later].shows(candidate.index) }
      }
    }
  }
}

// The surname that a person gives the stone, by its position in the register. No margin is less
// than the usual one, so the candidates include every entry that's that close.
fn surname_given(marks: [Mark], finding: Finding, register: Register) -> u32? {
  first = try finding.candidates.first()
  entry = register.entry(first.index)
  is_shared = finding.candidates.all(other => {
    other.alignment.score < first.alignment.score - verdict.usual_margin
      or family_surnames.are_one(
        entry.surname,
        register.surnames[register.rows[other.index].surname].symbols,
      )
  })

  is_given = is_shared and own_surnames.is_sure(marks, entry, first.alignment)
  if is_given { register.rows[first.index].surname } else { none }
}

// An earlier person's ERECTED BY may run on into a later one's text.
fn with_erectors_doubted(take found: List<Finding>, people: [PersonText]) -> List<Finding> {
  claim are_no_surer(result, old found)

  var credit = Credit.closed
  for at in 1..people.size {
    marks = people[at].marks
    credit = credit.after(people[at - 1].marks, opening_end(people[at - 1].marks, found[at - 1]))
    credit = credit.carried_into(marks)
    if found[at].verdict == :confident
        and doubts.is_credited(marks, found[at].candidates[0].alignment, credit) {
      found[at].verdict = :doubtful(:relative)
    }
  }

  found
}

fn opening_end(marks: [Mark], finding: Finding) -> Size {
  first = finding.candidates.first() else return 0
  Overlay.of(marks, first.alignment).opening_end()
}

fn with_repeats_doubted(take found: List<Finding>) -> List<Finding> {
  proved require every finding in found {
    if finding.verdict == :confident { finding.candidates.size == 1 }
  }

  claim are_no_surer(result, old found) and has_no_entry_twice(result)

  if found.size == 1 { return found }

  var seen = Set<Size>(), repeated = Set<Size>()
  for at, finding in found {
    invariant every later in 0..at {
      if confident_entry(found[later]) is some(index) {
        seen.has(index) and every earlier in 0..later {
          if confident_entry(found[earlier]) == index { repeated.has(index) }
        }
      }
    }

    index = confident_entry(finding) else continue
    if seen.has(index) { repeated.add(index) } else { seen.add(index) }
  }

  for edit finding in found {
    if confident_entry(finding) is some(index) and repeated.has(index) {
      finding.verdict = :doubtful(:repeated)
    }
  }

  found
}

fn confident_entry(finding: Finding) -> Size? {
  if finding.verdict is :confident and finding.candidates is [only] { only.index } else { none }
}
