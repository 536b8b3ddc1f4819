// The plain version. It tries each phrase on every stretch of the stone. It reads the marks itself
// and has its own copy of every cost, so that a slip in profile.stet or in Role's table shows.
import ./alphabet { Symbol }
import ./inscription { Mark, Reading }
import ./wordings { Role, Wordings }

// Spells out every wording, and scores each by itself.
pub fn score(marks: [Mark], wordings: Wordings) -> Int {
  spaces = spaces_of(marks)
  slots = Role.all.map(role => wordings.phrases(role).map(phrase => placings(spaces, role, phrase)))
  best_wording(spaces, slots, wordings.has_family_surname, 0, List.filled(spaces.size + 1, 0))
}

// `ends` has the score of one wording's first `done` slots, for each place where they may end.
fn best_wording(
  spaces: [Space],
  slots: [List<Placings>],
  is_family: Bool,
  done: Size,
  ends: [Int],
) -> Int {
  role = Role.all.get(done) else return highest(ends)
  var best = best_wording(spaces, slots, is_family, done + 1, left_out(ends, role, is_family))
  for phrase in slots[done] {
    next = followed_by(spaces, ends, role, phrase)
    best = max(best, best_wording(spaces, slots, is_family, done + 1, next))
  }

  best
}

// A real entry has millions of wordings, so this keeps just the best so far after each slot.
pub fn score_by_slots(marks: [Mark], wordings: Wordings) -> Int {
  spaces = spaces_of(marks)
  var ends = List.filled(spaces.size + 1, 0)
  for role in Role.all {
    var ways: List<List<Int>> = [left_out(ends, role, wordings.has_family_surname)]
    for phrase in wordings.phrases(role) {
      ways.push(followed_by(spaces, ends, role, placings(spaces, role, phrase)))
    }

    ends = List.filled_by(ends.size, end => highest(ways.map(way => way[end])))
  }

  highest(ends)
}

fn highest(scores: [Int]) -> Int { scores.max() else panic("there's always a way") }

fn left_out(ends: [Int], role: Role, is_family: Bool) -> List<Int> {
  ends.map(score => score - if is_family and role == :surname { 0 } else { unused_cost(role) })
}

fn followed_by(spaces: [Space], ends: [Int], role: Role, phrase: Placings) -> List<Int> {
  var best = List.filled(ends.size, Int.min_value())
  for start in 0..ends.size {
    reached = highest(List.filled_by(start + 1, last_end => {
      is_next = start == last_end or (start == last_end + 1 and can_part(spaces[last_end]))
      ends[last_end] - if is_next { 0 } else { detour_cost(role) }
    }))

    for width, fit in phrase[start] {
      best[start + width] = max(best[start + width], reached + fit - used_cost(role))
    }
  }

  best
}

// A phrase's score for each start, and each number of spaces from there.
type Placings = List<List<Int>>

fn placings(spaces: [Space], role: Role, phrase: [Symbol]) -> Placings {
  fits = phrase.map(symbol => spaces.map(space => fit(space, symbol)))
  skips = spaces.map(skip_cost)
  extras = List.filled_by(spaces.size + 1, at => extra_cost(spaces.get(at - 1)?.reading))
  edges = List.filled_by(spaces.size + 1, at => edge_cost(spaces, at))
  List.filled_by(spaces.size + 1, start => {
    // The textbook table for aligning two texts from end to end, a row for each symbol. A phrase
    // can't begin by skipping a space.
    var row = List.filled(spaces.size + 1 - start, impossible)
    row[0] = 0
    for symbol_fits in fits {
      above = copy row
      row[0] = above[0] - extras[start]
      for j in 1..row.size {
        paired = above[j - 1] + symbol_fits[start + j - 1]
        row[j] = max(paired, max(above[j] - extras[start + j], row[j - 1] - skips[start + j - 1]))
      }
    }

    // Given names neither cover what's about a relative, nor start straight after any of it. Nor
    // does an age with a number of days.
    first = max(start - 1, 0)
    barred = spaces[first..].find_where(space => {
      (role == :given and space.is_about_relative) or (role == :age and space.counts_days)
    })

    List.filled_by(row.size, width => {
      if barred is some(at) and first + at < start + width { return impossible }
      row[width] - edges[start] - edges[start + width]
    })
  })
}

const impossible = -1_000_000_000

// Room for one symbol. A gap has one for each letter that it may hold, and may do without those
// beyond its least width.
data Space { reading: Reading, is_spare: Bool, is_about_relative: Bool, counts_days: Bool }

fn spaces_of(marks: [Mark]) -> List<Space> {
  var spaces = List<Space>()
  for at, mark in marks {
    is_about_relative = is_after_relation(marks, at)
    counts_days = is_number_of_days(marks, at)
    (least, most) = if mark.reading is :gap(a, b) { (a, b) } else { (1, 1) }
    for count in 1..=most {
      spaces.push(Space {
        reading: mark.reading,
        is_spare: count > least,
        is_about_relative,
        counts_days,
      })
    }
  }

  spaces
}

// The tests carve no other unit for this version, and no wear in its number.
fn is_number_of_days(marks: [Mark], at: Size) -> Bool {
  rest = inscription.outline(marks[at..])
  marks[at].is_digit() and rest.trim_chars(digits).starts_with(" DAYS")
}

const digits = ascii_set("0123456789")

// These are the only kinships that the tests carve for this version.
const relations = [" WIFE OF ", " SON OF ", " AUNT IN LAW OF "]

const openings = [
  "IN MEMORY OF",
  "IN LOVING MEMORY OF",
  "SACRED TO THE MEMORY OF",
  "TO THE MEMORY OF",
  "HERE LIES",
  "HERE RESTS",
  "HERE LIETH THE BODY OF",
]

fn is_after_relation(marks: [Mark], at: Size) -> Bool {
  if not marks.any(mark => mark.shows('O')) { return false }

  // In this text, a mark is one place further on. A gap is a _, and a doubtful letter is a ?.
  var text = " "
  for mark in marks {
    text.push(if mark.reading is :clear(seen) { seen } else if mark.is_gap() { '_' } else { '?' })
  }

  text.push(' ')
  words = text.replace("_", " ")
  last = if marks[at].is_space() { at + 1 } else { at }
  for first in reverse 0..=last {
    if openings.any(opening => words[first..].starts_with(" {opening} ")) { return false }
    if first <= at and relations.any(relation => text[first..].starts_with(relation)) {
      return true
    }
  }

  false
}

fn fit(space: Space, symbol: Symbol) -> Int {
  match space.reading {
    :gap(_, _) | :open_gap => 0
    :clear(seen) if seen == symbol => if seen == ' ' { 2 } else { 8 }
    :clear(seen) => if look_alike(seen, symbol) { 0 } else { -12 }
    :doubtful(choices) if choices.has(symbol) => if choices.size > 2 { 4 } else { 6 }
    :doubtful(choices) => if choices.any(seen => look_alike(seen, symbol)) { -2 } else { -12 }
  }
}

const alike: List<Text> = [
  "CGOQ0", "DO", "EF", "EL", "FP", "BPR", "IJLT1", "IY", "HN", "MN", "UV", "VW", "VY", "KR", "KX",
  "S5", "B8", "Z2", "0689", "358", "56", "17", "14",
]

fn look_alike(a: u8, b: u8) -> Bool {
  alike.any(group => group.bytes.has(a) and group.bytes.has(b))
}

fn skip_cost(space: Space) -> Int {
  match space.reading {
    :open_gap => 0
    :gap(_, _) => if space.is_spare { 0 } else { 3 }
    :clear(' ') | :doubtful(_) => 8
    :clear(_) => 12
  }
}

// For a symbol that has no space, just after this reading.
table extra_cost(before: Reading?) -> Int {
  some(:open_gap)  => 0
  some(:gap(_, _)) => 4
  else             => 12
}

fn can_part(space: Space) -> Bool { space.reading is :clear(' ') | :gap(_, _) }

fn edge_cost(spaces: [Space], at: Size) -> Int {
  if at == 0 or at == spaces.size { return 0 }
  sides = spaces[at - 1..=at]
  if sides.any(side => side.reading is :clear(' ')) { return 0 }
  if sides.any(side => side.reading is :gap(_, _) | :open_gap) { 2 } else { 12 }
}

table used_cost(role: Role) -> Int {
  :given or :surname                             => 0
  :death_year or :age                            => 1
  :death_day or :death_month or :death_day_after => 4
  :died or :aged                                 => 5
  :born or :birth_year or :years                 => 6
  :birth_day or :birth_month or :birth_day_after => 6
  :opening or :death_numbers                     => 10
  :birth_numbers                                 => 12
}

table unused_cost(role: Role) -> Int {
  :given   => 12
  :surname => 24
  else     => 0
}

table detour_cost(role: Role) -> Int {
  :opening => 0
  :surname => 12
  else     => 4
}
