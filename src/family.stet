// Matches the people on one stone, and settles what depends on more than one of them.
import ./catalog { Catalog }
import ./family_surnames { no_family }
import ./inscription { Stone }
import ./profile { Profile }
import ./scorer { Inquiry }
import ./search { Searcher }
import ./stone_dates { StoneDates }
import ./verdict { Finding, Margin }

// A finding for each person. The first `rescored` candidates of each are aligned again.
pub fn findings(
  people: [Stone],
  catalog: Catalog,
  margin: Margin,
  rescored: Size,
  edit searcher: Searcher,
) -> List<Finding> {
  claim are_right(result, people, catalog, margin, searcher.scorer.is_sound)
  claim has_no_entry_twice(result)

  var found = List<Finding>()
  for person in people {
    found.push(searcher.finding(catalog, person.marks, no_family, margin, rescored))
  }

  with_repeats_doubted(found)
}

// Each finding heeds the dates in its own person's text. What it says of rivals rests on
// scorer.stet's tested claims.
pub spec fn are_right(
  found: [Finding],
  people: [Stone],
  catalog: Catalog,
  margin: Int,
  is_sound: Bool,
) -> Bool {
  found.size == people.size and every at, person in people {
    verdict.heeds_dates(found[at], StoneDates.of(person.marks), catalog.register)
      and verdict.heeds_years(found[at], person.marks, catalog.register)
      and if is_sound {
        search.is_complete(
          Inquiry { catalog, stone: Profile.of(person.marks), family: no_family },
          StoneDates.of(person.marks),
          margin,
          found[at],
        )
      }
  }
}

pub spec fn has_no_entry_twice(found: [Finding]) -> Bool {
  every later in 0..found.size {
    every earlier in 0..later {
      if found[earlier].verdict == :confident and found[later].verdict == :confident {
        every candidate in found[earlier].candidates { not found[later].shows(candidate.index) }
      }
    }
  }
}

fn with_repeats_doubted(take found: List<Finding>) -> List<Finding> {
  if found.size == 1 { return found }

  var seen = Set<Size>(), repeated = Set<Size>()
  for finding in found {
    index = confident_entry(finding) else continue
    if seen.has(index) { repeated.add(index) } else { seen.add(index) }
  }

  for edit finding in found {
    if confident_entry(finding) is some(index) and repeated.has(index) {
      finding.verdict = :doubtful(:repeated)
    }
  }

  found
}

fn confident_entry(finding: Finding) -> Size? {
  if finding.verdict is :confident { finding.candidates[0].index } else { none }
}
