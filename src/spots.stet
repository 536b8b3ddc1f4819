// Chooses the spot on a stone that's most worth another look.
import ./align { Step }
import ./inscription { Mark }
import ./restore
import ./verdict { Candidate, Finding }
import ./wordings { Role }

// What would be seen at a spot if the stone belonged to one of these entries.
pub data Outcome { text: Text, entries: List<Size> }

pub type Purpose =
  | tell_apart(List<Outcome>)  // The candidates expect different things here.
  | check_date                 // This date contradicts the only candidate.
  | check_month                // As a month, this worn word would contradict the only candidate.
  | confirm(Text)              // The only candidate leans on this restoration.
  | explore                    // No candidate can say all that was in this gap.

// The marks from `first` to `last`.
pub data Spot { first: Size, last: Size, purpose: Purpose }

pub fn choose(marks: [Mark], finding: Finding) -> Spot? {
  candidates = finding.candidates
  match finding.verdict {
    :confident => none
    :rivals => most_telling(marks, candidates) else widest_unexplained(marks, candidates)
    :contradicted => candidates[0].conflict.map(date => Spot {
      first: date.first,
      last: date.end - 1,
      purpose: :check_date,
    })
    :worn_month(word) => Spot { first: word.first, last: word.end - 1, purpose: :check_month }
    :doubtful(_) => most_restored(marks, candidates[0]) else widest_unexplained(marks, candidates)
    :nobody => widest_unexplained(marks, candidates)
  }
}

// The spot that tells the most pairs of candidates apart. A clear letter is only chosen if no worn
// spot would help, since it's unlikely to read differently the second time.
fn most_telling(marks: [Mark], candidates: [Candidate]) -> Spot? {
  var best: Spot? = none, best_rank = (false, 0)
  for at, mark in marks {
    outcomes = outcomes_at(mark, at, candidates)
    rank = (mark.is_worn(), pairs_told_apart(outcomes))
    if outcomes.size > 1 and rank > best_rank {
      (best, best_rank) = (Spot { first: at, last: at, purpose: :tell_apart(outcomes) }, rank)
    }
  }

  best
}

// Groups the candidates by what they expect here, with the best candidate's group first.
fn outcomes_at(mark: Mark, at: Size, candidates: [Candidate]) -> List<Outcome> {
  var groups = Map<Text, List<Size>>()
  for candidate in candidates {
    if expected(mark, candidate.alignment.at(at)) is some(text) {
      groups.get_or_insert(text, []).push(candidate.index)
    }
  }

  groups.map((text, entries) => Outcome { text, entries })
}

fn pairs_told_apart(outcomes: [Outcome]) -> Int {
  total = outcomes.sum(outcome => outcome.entries.size)
  outcomes.sum(outcome => outcome.entries.size * (total - outcome.entries.size)) / 2
}

// What a wording has at this mark, if it has anything.
fn expected(mark: Mark, steps: [Step]) -> Text? {
  text: Text = if mark.is_gap() {
    restore.gap_filling(steps).trim_chars(padding)
  } else {
    "{Char(try align.paired_symbol(steps))}".trim()
  }

  if text.is_empty() { none } else { text }
}

const padding = ascii_set(" .")

// The worn spot that hides the largest share of a name, or else the most of the entry's letters.
fn most_restored(marks: [Mark], candidate: Candidate) -> Spot? {
  roles = candidate.alignment.by_mark().map(steps => own_roles(steps))
  given_size = roles.sum(here => here.count(role => role == :given))
  surname_size = roles.sum(here => here.count(role => role == :surname))
  ranks = List.filled_by(marks.size, at => {
    if not marks[at].is_worn() { return (0, 0) }
    percent = roles[at].sum(role => match role {
      :given => 100 / given_size
      :surname => 100 / surname_size
      else => 0
    })

    (percent, roles[at].size)
  })

  at = try ranks.find_max_by(rank => rank)
  if ranks[at] == (0, 0) { return none }
  text = try expected(marks[at], candidate.alignment.at(at))
  Spot { first: at, last: at, purpose: :confirm(text) }
}

// The role of each symbol that comes from the entry, and not from the stock words.
fn own_roles(steps: [Step]) -> List<Role> {
  steps.filter_map(step => match step {
    :paired(role, _) | :added(role, _) if not role.is_stock() => role
    else => none
  })
}

fn widest_unexplained(marks: [Mark], candidates: [Candidate]) -> Spot? {
  gaps = List.filled_by(marks.size, at => at).filter(at => {
    marks[at].is_gap()
      and (candidates.is_empty()
        or candidates.any(candidate => candidate.alignment.at(at).has(:aside)))
  })

  at = try gaps.max_by(at => if marks[at].reading is :gap(_, most) {
    most
  } else {
    Int.max_value()
  })

  Spot { first: at, last: at, purpose: :explore }
}
