// Matches the people on one stone, and settles what depends on more than one of them.
import ./catalog { Catalog }
import ./doubts
import ./family_surnames { FamilySurnames }
import ./inscription { Mark, Stone }
import ./profile { Profile }
import ./register { Register }
import ./relatives { Credit }
import ./scorer { Inquiry }
import ./search { Searcher }
import ./stone_dates { StoneDates }
import ./verdict { Finding, Margin }

// A finding for each person. `rescored` says how many of each one's candidates are aligned again.
pub fn findings(
  people: [Stone],
  catalog: Catalog,
  margin: Margin,
  rescored: [Size],
  edit searcher: Searcher,
) -> List<Finding> {
  require rescored.size == people.size
  claim are_right(result, people, catalog, margin, searcher.scorer.is_sound)
  claim has_no_entry_twice(result)

  var found = List<Finding>(), family = FamilySurnames {}, credit = Credit.closed
  for at, person in people {
    var finding = searcher.finding(catalog, person.marks, family, margin, rescored[at])
    credit = credit.carried_into(person.marks)
    if finding.verdict == :confident
        and doubts.is_credited(person.marks, finding.candidates[0].alignment, credit) {
      finding.verdict = :doubtful(:relative)
    }

    if at + 1 < people.size {
      credit = credit.after(person.marks, opening_end(person.marks, finding))
      if surname_given(person.marks, finding, catalog.register) is some(surname) {
        family.add(catalog.register, surname, at + 1)
      }
    }

    found.push(finding)
  }

  with_repeats_doubted(found)
}

// Each person's finding is right for some family surnames, all of which come from earlier people.
pub spec fn are_right(
  found: [Finding],
  people: [Stone],
  catalog: Catalog,
  margin: Int,
  is_sound: Bool,
) -> Bool {
  found.size == people.size and every at, person in people {
    any family: FamilySurnames {
      is_from_first(family, at) and is_right(found[at], person, family, catalog, margin, is_sound)
    }
  }
}

spec fn is_from_first(family: FamilySurnames, count: Int) -> Bool {
  every _, giver in family.givers { 1 <= giver <= count }
}

// A finding heeds the dates in its own person's text. What it says of rivals rests on scorer.stet's
// tested claims.
spec fn is_right(
  finding: Finding,
  person: Stone,
  family: FamilySurnames,
  catalog: Catalog,
  margin: Int,
  is_sound: Bool,
) -> Bool {
  verdict.heeds_dates(finding, StoneDates.of(person.marks), catalog.register)
    and verdict.heeds_years(finding, person.marks, catalog.register)
    and verdict.marks_understood(finding, family, catalog.register)
    and if is_sound {
      search.is_complete(
        Inquiry { catalog, stone: Profile.of(person.marks), family },
        StoneDates.of(person.marks),
        margin,
        finding,
      )
    }
}

pub spec fn has_no_entry_twice(found: [Finding]) -> Bool {
  every later in 0..found.size {
    every earlier in 0..later {
      if found[earlier].verdict == :confident and found[later].verdict == :confident {
        every candidate in found[earlier].candidates { not found[later].shows(candidate.index) }
      }
    }
  }
}

fn opening_end(marks: [Mark], finding: Finding) -> Size {
  first = finding.candidates.first() else return 0
  doubts.after_opening(marks, first.alignment.by_mark())
}

// The surname that a person gives the stone, by its position in the register. No margin is less
// than the usual one, so the candidates include every entry that's that close.
fn surname_given(marks: [Mark], finding: Finding, register: Register) -> u32? {
  first = try finding.candidates.first()
  entry = register.entry(first.index)
  is_shared = finding.candidates.all(other => {
    other.alignment.score < first.alignment.score - verdict.usual_margin
      or family_surnames.are_one(
        entry.surname,
        register.surnames[register.rows[other.index].surname].symbols,
      )
  })

  is_given = is_shared and doubts.is_surname_sure(marks, entry, first.alignment)
  if is_given { register.rows[first.index].surname } else { none }
}

fn with_repeats_doubted(take found: List<Finding>) -> List<Finding> {
  if found.size == 1 { return found }

  var seen = Set<Size>(), repeated = Set<Size>()
  for finding in found {
    index = confident_entry(finding) else continue
    if seen.has(index) { repeated.add(index) } else { seen.add(index) }
  }

  for edit finding in found {
    if confident_entry(finding) is some(index) and repeated.has(index) {
      finding.verdict = :doubtful(:repeated)
    }
  }

  found
}

fn confident_entry(finding: Finding) -> Size? {
  if finding.verdict is :confident { finding.candidates[0].index } else { none }
}
