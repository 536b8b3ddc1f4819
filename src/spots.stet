// Chooses the spot on a stone that's most worth another look.
import ./align { Step }
import ./inscription { Mark }
import ./restore
import ./verdict { Candidate, Finding }
import ./wordings { Role }

// What would be seen at a spot if the stone belonged to one of these entries.
pub data Outcome { text: Text, entries: List<Size> }

pub type Purpose =
  | tell_apart(List<Outcome>)  // The candidates expect different things here.
  | check_date                 // This date contradicts the only candidate.
  | check_month                // As a month, this worn word would contradict the only candidate.
  | confirm(Text)              // The only candidate leans on this restoration.
  | explore                    // No candidate can say all that was in this gap.

// The marks from `first` to `last`.
pub data Spot { first: Size, last: Size, purpose: Purpose }

pub fn choose(marks: [Mark], finding: Finding) -> Spot? {
  candidates = finding.candidates
  match finding.verdict {
    :confident => none
    :rivals => most_telling(marks, candidates) else widest_unexplained(marks, candidates)
    :contradicted => candidates[0].conflict.map(date => Spot {
      first: date.first,
      last: date.end - 1,
      purpose: :check_date,
    })
    :worn_month(word) => Spot { first: word.first, last: word.end - 1, purpose: :check_month }
    :doubtful(_) => most_restored(marks, candidates[0]) else widest_unexplained(marks, candidates)
    :nobody => widest_unexplained(marks, candidates)
  }
}

// The spot that tells the most pairs of candidates apart. A clear letter is only chosen if no worn
// spot would help, since it's unlikely to read differently the second time.
fn most_telling(marks: [Mark], candidates: [Candidate]) -> Spot? {
  at = try (most_telling_of(marks, true, candidates) else most_telling_of(marks, false, candidates))
  Spot { first: at, last: at, purpose: :tell_apart(outcomes_at(marks[at], at, candidates)) }
}

// The first of the best among the worn marks, or among the clear ones.
fn most_telling_of(marks: [Mark], is_worn: Bool, candidates: [Candidate]) -> Size? {
  all_pairs = candidates.size * (candidates.size - 1) / 2
  var best: Size? = none, best_pairs = 0
  var counts = Map<List<u8>, Int>(), text = List<u8>()
  for at, mark in marks {
    if mark.is_worn() != is_worn { continue }

    // Each candidate is told apart from those before it that expect something else.
    var total = 0, pairs = 0
    counts.clear()
    for candidate in candidates {
      write_expected(mark, candidate.alignment.at(at), edit text)
      if text.is_empty() { continue }
      edit same = counts.get_or_insert(text, 0)
      pairs += total - same
      (total, same) = (total + 1, same + 1)
    }

    if pairs > best_pairs { (best, best_pairs) = (at, pairs) }
    if pairs == all_pairs { break }
  }

  best
}

// Groups the candidates by what they expect here, with the best candidate's group first.
fn outcomes_at(mark: Mark, at: Size, candidates: [Candidate]) -> List<Outcome> {
  var groups = Map<List<u8>, List<Size>>(), text = List<u8>()
  for candidate in candidates {
    write_expected(mark, candidate.alignment.at(at), edit text)
    if not text.is_empty() { groups.get_or_insert(text, []).push(candidate.index) }
  }

  groups.map((bytes, entries) => Outcome { text: bytes.utf8_lossy(), entries })
}

// Sets `text` to what a wording has at this mark, which may be nothing.
inline fn write_expected(mark: Mark, steps: [Step], edit text: List<u8>) {
  text.clear()
  if mark.is_gap() {
    restore.fill_gap(steps, byte => if not (text.is_empty() and is_padding(byte)) {
      text.push(byte)
    })
  } else if align.paired_symbol(steps) is some(symbol) {
    text.push(symbol)
  }

  while text.last() is some(byte) and is_padding(byte) { text.pop() }
}

fn is_padding(byte: u8) -> Bool { byte is ' ' | '.' }

// The worn spot that hides the largest share of a name, or else the most of the entry's letters.
fn most_restored(marks: [Mark], candidate: Candidate) -> Spot? {
  steps = candidate.alignment.steps
  given_size = steps.count(step => own_role(step) == :given)
  surname_size = steps.count(step => own_role(step) == :surname)
  ranks = List.filled_by(marks.size, at => {
    if not marks[at].is_worn() { return (0, 0) }
    here = candidate.alignment.at(at)
    percent = here.sum(step => match own_role(step) {
      some(:given) => 100 / given_size
      some(:surname) => 100 / surname_size
      else => 0
    })

    (percent, here.count(step => own_role(step) is not none))
  })

  at = try ranks.find_max_by(rank => rank)
  if ranks[at] == (0, 0) { return none }
  var text = List<u8>()
  write_expected(marks[at], candidate.alignment.at(at), edit text)
  if text.is_empty() {
    none
  } else {
    Spot { first: at, last: at, purpose: :confirm(text.utf8_lossy()) }
  }
}

// The role of a symbol that comes from the entry, and not from the stock words.
fn own_role(step: Step) -> Role? {
  match step {
    :paired(role, _) | :added(role, _) if not role.is_stock() => role
    else => none
  }
}

fn widest_unexplained(marks: [Mark], candidates: [Candidate]) -> Spot? {
  gaps = List.filled_by(marks.size, at => at).filter(at => {
    marks[at].is_gap()
      and (candidates.is_empty()
        or candidates.any(candidate => candidate.alignment.at(at).has(:aside)))
  })

  at = try gaps.max_by(at => if marks[at].reading is :gap(_, most) {
    most
  } else {
    Int.max_value()
  })

  Spot { first: at, last: at, purpose: :explore }
}
