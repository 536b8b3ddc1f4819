// Chooses the candidates to show for a stone, and says how far to trust them. `judge` goes by the
// entries that are near the best, and isn't the last word: `with_own_surnames` may add rivals from
// further behind, and family.stet may doubt a match because of the other people on the stone.
import ./align { Alignment }
import ./conflicts { contradicts }
import ./dates { ClearDate }
import ./doubts { Doubt }
import ./family_surnames { FamilySurnames }
import ./inscription { Mark, Stretch }
import ./own_surnames { Name }
import ./profile { letter_points, mistake_cost }
import ./register { Life, Register }
import ./stone_dates { StoneDates }
import ./worn_months { is_misfit }

// Entries within this many points of the best are its rivals. One slip of a volunteer's could
// make up that much.
pub const usual_margin = mistake_cost
pub type Margin = Int where it >= usual_margin

// The points that an entry needs, beyond what the stock words earn, to be worth naming at all, and
// to be a confident match.
pub const points_to_name = 3 * letter_points
const points_to_trust = 8 * letter_points

pub data Candidate {
  index: Size,  // The entry's position in the register.
  alignment: Frozen<Alignment>,
  conflict: Frozen<ClearDate>?,
  understood_from: Int? = none,  // The person who gave the family surname, if it's left out.
}

pub type Verdict =
  | nobody
  | rivals
  | contradicted
  | doubtful(Doubt)
  | worn_month(Stretch)
  | confident

pub data Finding { verdict: Verdict, candidates: List<Candidate> }

pub spec fn Finding.shows(self, index: Int) -> Bool {
  any candidate in @candidates { candidate.index == index }
}

// A confident match is one entry, which none of the stone's dates contradicts.
pub spec fn heeds_dates(finding: Finding, stone_dates: StoneDates, register: Register) -> Bool {
  if finding.verdict == :confident {
    finding.candidates is [only] and conflicts.allows(stone_dates, register, only.index)
  }
}

pub spec fn heeds_years(finding: Finding, marks: [Mark], register: Register) -> Bool {
  if finding.verdict == :confident {
    finding.candidates is [only]
      and register.rows.get(only.index) is some(row)
      and conflicts.has_no_wrong_year(marks, row)
  }
}

// A candidate is marked just if it has a family surname, and its wording has no letter of that.
pub spec fn marks_understood(finding: Finding, family: FamilySurnames, register: Register) -> Bool {
  every candidate in finding.candidates {
    register.rows.get(candidate.index) is some(row)
      and candidate.understood_from
        == if any step in candidate.alignment.steps { step.role() == :surname } {
          none
        } else {
          family.givers.get(row.surname)
        }
  }
}

// An entry that a search has found, with its best wording.
pub data Match { index: Size, alignment: Frozen<Alignment> }

// `matches` has the entries that may be shown, in the register's order, and it may have others too.
// `base` is what the stone's stock words earn for anyone whose name is lost in a gap.
pub fn judge(
  marks: [Mark],
  stone_dates: StoneDates,
  register: Register,
  family: FamilySurnames,
  base: Int,
  matches: [Match],
  margin: Margin,
) -> Finding {
  proved require stone_dates == StoneDates.of(marks)

  claim heeds_dates(result, StoneDates.of(marks), register)
  claim marks_understood(result, family, register)

  // With no birth or age to go by, a year only passes beside the death's, or straight after BORN.
  claim if result.verdict == :confident {
    life = register.life(result.candidates[0].index)
    own = stone_dates.for_entry(register, result.candidates[0].index)
    life.birth_years() is not none
      or (any date in own { date.may_be_in(life.died.year) })
      or every date in own { date.year is none or date.follows_born }
  }

  // No other match is close to a confident one.
  claim if result.verdict == :confident {
    every other in matches {
      other.index == result.candidates[0].index
        or other.alignment.score < result.candidates[0].alignment.score - margin
    }
  }

  // Nor does its stone have a worn month that can't be the entry's.
  claim if result.verdict == :confident {
    every word in worn_months.words(marks) {
      not is_misfit(
        marks,
        word,
        register.life(result.candidates[0].index),
        result.candidates[0].alignment,
      )
    }
  }

  // Someone is shown if any match has enough points. So is every match that's within the margin of
  // the best, and every uncontradicted one that's within the margin of the best of those.
  claim (result.verdict == :nobody) == result.candidates.is_empty()
  claim (result.verdict == :nobody)
    == every entry in matches { entry.alignment.score < base + points_to_name }
  claim if result.verdict != :nobody {
    every entry in matches {
      if every other in matches { other.alignment.score - entry.alignment.score <= margin } {
        result.shows(entry.index)
      }
    }
  }

  claim if any entry in matches {
    conflicts.allows(stone_dates, register, entry.index)
      and entry.alignment.score >= base + points_to_name
  } {
    every entry in matches {
      if conflicts.allows(stone_dates, register, entry.index) and every other in matches {
        if conflicts.allows(stone_dates, register, other.index) {
          other.alignment.score - entry.alignment.score <= margin
        }
      } {
        result.shows(entry.index)
      }
    }
  }

  claim every shown in result.candidates {
    any entry in matches {
      entry.index == shown.index and entry.alignment.score == shown.alignment.score
    }
  }

  scores = scores_of(matches)
  is_possible = matches.map(
    entry => conflicts.is_possible(
      stone_dates.for_entry(register, entry.index),
      register.life(entry.index),
    )
  )
  shown = shortlist(scores, is_possible, base + points_to_name, margin)
  candidates = shown.map(
    at => candidate_of(marks, stone_dates, register, family, matches[at], is_possible[at])
  )

  // These carry shortlist's claims from positions over to entries, which is slow to prove without.
  prove every at in 0..matches.size {
    scores[at] == matches[at].alignment.score
      and is_possible[at] == conflicts.allows(stone_dates, register, matches[at].index)
  }

  prove every at in shown {
    any candidate in candidates { candidate.index == matches[at].index }
  }

  verdict: Verdict = match shown {
    [] => :nobody
    [only] if not is_possible[only] or candidates[0].conflict is not none => :contradicted
    [only] if scores[only] < base + points_to_trust => :doubtful(:little_read)
    [_] => of_only(marks, stone_dates, register, candidates[0])
    else => :rivals
  }

  Finding { verdict, candidates }
}

// Adds the entries that a relative's surname may have hidden, which leaves the stone undecided
// whatever `judge` found. They're further behind than any of the candidates, or they'd be among
// them, so no search has aligned them and `trace` has to.
pub fn with_own_surnames(
  take finding: Finding,
  marks: [Mark],
  stone_dates: StoneDates,
  register: Register,
  family: FamilySurnames,
  trace: fn(Size) -> Alignment,
) -> Finding {
  entries = hidden_entries(finding.candidates, marks, stone_dates, register)
  if entries.is_empty() { return finding }

  others = entries.map(index => {
    entry = Match { index, alignment: Frozen.of(trace(index)) }
    candidate_of(marks, stone_dates, register, family, entry, true)
  })

  candidates = finding.candidates + others.sorted_by(other => -other.alignment.score)
  Finding { verdict: :rivals, candidates }
}

fn hidden_entries(
  candidates: [Candidate],
  marks: [Mark],
  stone_dates: StoneDates,
  register: Register,
) -> List<Size> {
  claim every index in result { conflicts.allows(stone_dates, register, index) }

  var names = List<Name>()
  for candidate in candidates {
    name =
      own_surnames.hidden_name(marks, register, candidate.index, candidate.alignment) else continue
    names.push_unique(name)
  }

  if names.is_empty() { return [] }

  shown = Set.of(candidates.map(candidate => candidate.index))
  own_surnames.entries_named(names, stone_dates, register).filter(index => not shown.has(index))
}

// An entry `is_possible` if none of its dates contradicts it.
fn candidate_of(
  marks: [Mark],
  stone_dates: StoneDates,
  register: Register,
  family: FamilySurnames,
  entry: Match,
  is_possible: Bool,
) -> Candidate {
  Candidate {
    index: entry.index,
    alignment: entry.alignment,
    conflict: if is_possible {
      conflict_beside_surname(marks, stone_dates, register, family, entry)
    } else {
      first_conflict(stone_dates.for_entry(register, entry.index), register.life(entry.index))
    },
    understood_from: understood_from(register, family, entry),
  }
}

fn understood_from(register: Register, family: FamilySurnames, entry: Match) -> Int? {
  giver = try family.givers.get(register.rows[entry.index].surname)
  if entry.alignment.has_surname() { none } else { giver }
}

fn first_conflict(clear_dates: [ClearDate], life: Life) -> Frozen<ClearDate>? {
  Frozen.of(try clear_dates.first_where(date => contradicts(date, life)))
}

// In ANN M?Y MAY 1843 and MAY 1843 ANN MAY, the first clear MAY is a month after all. Only the
// alignment can tell where the surname is, since the worn word in M?Y MAY 1843 may be Mary. Nor is
// any word the surname if that's only understood.
fn conflict_beside_surname(
  marks: [Mark],
  stone_dates: StoneDates,
  register: Register,
  family: FamilySurnames,
  entry: Match,
) -> Frozen<ClearDate>? {
  word = (try stone_dates.namesake(register, entry.index)).surname
  is_named_elsewhere = any at in 0..marks.size {
    not (word.first <= at < word.first + word.letters.size)
      and marks[at].is_letter()
      and entry.alignment.at(at).any(step => step.role() == :surname)
  }

  if is_named_elsewhere or understood_from(register, family, entry) is not none {
    first_conflict(stone_dates.usual, register.life(entry.index))
  } else {
    none
  }
}

fn scores_of(matches: [Match]) -> List<Int> { matches.map(entry => entry.alignment.score) }

fn of_only(marks: [Mark], stone_dates: StoneDates, register: Register, only: Candidate) -> Verdict {
  clear_dates = stone_dates.for_entry(register, only.index)
  entry = register.entry(only.index)
  is_understood = only.understood_from is not none
  match doubts.find(marks, clear_dates, entry, only.alignment, register, is_understood) {
    some(doubt) => :doubtful(doubt)
    none => by_worn_months(marks, register.life(only.index), only.alignment)
  }
}

// The last test of a match that's otherwise confident.
fn by_worn_months(marks: [Mark], life: Life, alignment: Alignment) -> Verdict {
  misfit = worn_months.words(marks).first_where(word => is_misfit(marks, word, life, alignment))
  if misfit is some(word) { :worn_month(word) } else { :confident }
}

spec fn is_near_best(scores: [Int], index: Int, margin: Int) -> Bool {
  0 <= index < scores.size and every score in scores { score - scores[index] <= margin }
}

// Returns the entries that are close to the best, from the highest score down. If a date
// contradicts the best, the best of those that are still possible is shown too, with its own
// rivals.
fn shortlist(scores: [Int], is_possible: [Bool], least: Int, margin: Margin) -> List<Size> {
  require is_possible.size == scores.size
  claim result.is_empty() == every score in scores { score < least }
  claim every index in result { index < scores.size }
  claim if not result.is_empty() {
    every index in 0..scores.size {
      if is_near_best(scores, index, margin) { result.has(index) }
    }
  }

  claim if result is [only] {
    every index in 0..scores.size { index == only or scores[index] < scores[only] - margin }
  }

  claim if any index in 0..scores.size { is_possible[index] and scores[index] >= least } {
    every index in 0..scores.size {
      if is_possible[index] and every other in 0..scores.size {
        if is_possible[other] { scores[other] - scores[index] <= margin }
      } {
        result.has(index)
      }
    }
  }

  best = scores.max() else return []
  if best < least { return [] }

  everyone: List<Size> = List.filled_by(scores.size, index => index)
  best_possible = everyone.filter(index => is_possible[index]).map(index => scores[index]).max()
  shown = everyone.filter(index => {
    best - scores[index] <= margin
      or (is_possible[index]
        and best_possible is some(top)
        and top >= least
        and top - scores[index] <= margin)
  })

  shown.sorted_by(index => -scores[index])
}
