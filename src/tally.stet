// Adds up an alignment's steps again, a number at a time. It's far quicker than aligning, so every
// candidate can be checked, but it only shows that a score isn't too high.
import ./align { Alignment, Step }
import ./alphabet { Symbol }
import ./lanes { phrase_cost, unused_costs }
import ./lexicon { Keys, Lexicon }
import ./profile { Profile }
import ./wordings { Role }

// Whether the steps cover the stone, spell one of the entry's wordings, and earn just that score.
pub fn is_earned(
  alignment: Alignment,
  stone: Profile,
  lexicon: Lexicon,
  keys: Keys,
  has_family_surname: Bool = false,
) -> Bool {
  steps = alignment.steps[..]
  var total = -unused_costs, next: Size = 0, seam: Size = 0, last: (Role, Size)? = none
  while next < steps.size {
    role = steps[next].role() else {
      (next, seam) = (next + 1, seam + 1)
      continue
    }

    phrase = first_phrase(steps[next..], role, stone, seam) else return false
    if not offers(lexicon, keys, role, steps[next..][..phrase.steps], phrase.symbols) {
      return false
    }

    if last is some((last_role, last_end)) {
      if Int(last_role) >= Int(role) { return false }
      is_next = seam == last_end or (seam == last_end + 1 and stone.cells[last_end].can_part)
      if not is_next { total -= role.detour }
    }

    total += phrase.points - phrase_cost(role)
    (next, seam, last) = (next + phrase.steps, phrase.end, (role, phrase.end))
  }

  if has_family_surname and not alignment.has_surname() { total += Role.surname.unused }
  seam == stone.cells.size and total == alignment.score
}

// One phrase's counts of steps and symbols, the seam at which it ends, and what it earns.
data Placed { steps: Size, symbols: Size, end: Size, points: Int }

// Returns none if the phrase begins by dropping a cell, runs off the stone or meets a seam that
// bars it.
inline fn first_phrase(steps: [Step], role: Role, stone: Profile, start: Size) -> Placed? {
  if steps[0] is :dropped(_) { return none }

  var placed = Placed {
    steps: 0,
    symbols: 0,
    end: start,
    points: -(try stone.seams.get(start)).edge,
  }

  for step in steps {
    match step {
      :paired(own, symbol) if own == role => {
        placed.points += (try stone.cells.get(placed.end)).fit(symbol)
        (placed.symbols, placed.end) = (placed.symbols + 1, placed.end + 1)
      }
      :added(own, _) if own == role => {
        placed.points -= stone.seams[placed.end].extra
        placed.symbols += 1
      }
      :dropped(own) if own == role => {
        placed.points -= (try stone.cells.get(placed.end)).skip
        placed.end += 1
      }
      else => break
    }

    placed.steps += 1
  }

  if stone.seams[start..=placed.end].any(seam => seam.bars(role)) { return none }
  Placed { ..placed, points: placed.points - stone.seams[placed.end].edge }
}

inline fn offers(lexicon: Lexicon, keys: Keys, role: Role, steps: [Step], size: Size) -> Bool {
  span = lexicon.choices[lexicon.choice(keys, role)]
  for phrase in span.first..span.end {
    if lexicon.phrases[phrase].size == size and spells(steps, lexicon.symbols_of(phrase)) {
      return true
    }
  }

  false
}

inline fn spells(steps: [Step], symbols: [Symbol]) -> Bool {
  var at: Size = 0
  for step in steps {
    if step is :paired(_, symbol) | :added(_, symbol) {
      if symbols[at] != symbol { return false }
      at += 1
    }
  }

  true
}
