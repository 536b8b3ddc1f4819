// In ANN COLE DAUGHTER OF WILLIAM THACKERAY, Ann Thackeray earns more than Ann Cole, just because
// her name is longer. This finds the entries that have the stone's own surname, however far behind.
import ./align { Alignment }
import ./alphabet { Symbol }
import ./conflicts
import ./doubts
import ./family_surnames { are_one }
import ./inscription { Mark }
import ./register { Register }
import ./stone_dates { StoneDates }
import ./verdict { Candidate }

// A first given name and a surname.
data Name { first: List<Symbol>, surname: List<Symbol> }

// The uncontradicted entries to show beside these candidates, in the register's order.
pub fn entries_beside(
  candidates: [Candidate],
  marks: [Mark],
  stone_dates: StoneDates,
  register: Register,
) -> List<Size> {
  claim every index in result { conflicts.allows(stone_dates, register, index) }

  var names = List<Name>(), found = List<Size>()
  for candidate in candidates {
    // A stone can have thousands of candidates, and this passes over most of them quickly.
    if not has_text_before_surname(candidate.alignment) { continue }

    entry = register.entry(candidate.index)
    word = doubts.other_surname(marks, entry, candidate.alignment) else continue
    names.push_unique(Name { first: first_name(entry.given), surname: alphabet.symbols_of(word) })
  }

  if names.is_empty() { return found }

  shown = Set.of(candidates.map(candidate => candidate.index))
  for index, row in register.rows {
    is_named = names.any(name => {
      are_one(register.surnames[row.surname].symbols, name.surname)
        and first_name(register.given_names[row.given].symbols) == name.first
    })

    if is_named
        and not shown.has(index)
        and conflicts.is_possible(stone_dates.for_entry(register, index), register.life(index)) {
      found.push(index)
    }
  }

  found
}

fn has_text_before_surname(alignment: Alignment) -> Bool {
  first = alignment.steps.find_where(step => step.role() == :surname) else return false
  alignment.steps.get(first - 1) == :aside
}

fn first_name(given: [Symbol]) -> [Symbol] { given[..given.find(' ') else given.size] }
