// Turns a stone's marks into the numbers that an alignment adds up. The stone becomes a row of
// cells, each with room for one symbol, and there's a seam before, between and after them.
import masks
import ./ages
import ./alphabet { Symbol, code }
import ./inscription { Mark, Reading }
import ./look_alikes
import ./relatives
import ./wordings { Cost, Role }

// What a clearly read letter earns if the wording has it. Other scores are set against this.
pub const letter_points = 8

// What it costs to have a wrong letter, or one too many or too few.
pub const mistake_cost = 12

pub type Fit = i8 where -24 <= it <= letter_points

pub data Cell {
  fits: [Fit; 64],  // What each symbol earns here, by its `code`.
  skip: Cost,       // The cost of passing over this cell in the middle of a phrase.
  can_part: Bool,   // Whether this can be the space between two phrases.
  mark: Size,       // The mark that this cell is part of.
}

pub data Seam {
  extra: Cost,  // The cost of a symbol that's put here, with no cell of its own.
  edge: Cost,  // The cost of starting or ending a phrase here.
  is_about_relative: Bool = false,  // Whether the cell before it is, as after WIFE OF.
  is_in_count: Bool = false,  // Whether that cell is a digit of 11 MONTHS or the like.
}

// Whether this slot's phrases can't start, end or pass here.
pub fn Seam.bars(self, role: Role) -> Bool {
  (@is_about_relative and role is :given) or (@is_in_count and role is :age)
}

pub data Profile { cells: List<Cell>, seams: List<Seam> } where seams.size == cells.size + 1

pub fn Cell.fit(self, symbol: Symbol) -> Int { @fits[Int(code(symbol))] }

pub fn Profile.of(marks: [Mark]) -> Profile {
  var cells = List<Cell>()
  cells.reserve(marks.sum(mark => if mark.reading is :gap(_, most) { most } else { 1 }))
  for index, mark in marks { add_cells(edit cells, mark.reading, index) }

  about_relatives = relatives.marks_about_relatives(marks)
  var in_counts = List.filled(marks.size, false)
  for count in ages.counts(marks) {
    for at in count.first..count.end { in_counts[at] = not marks[at].is_gap() }
  }

  seams = List.filled_by(cells.size + 1, at => {
    right = if cells.get(at) is some(cell) { edge_cost(marks[cell.mark].reading) } else { 0 }
    before = cells.get(at - 1) else return Seam { extra: mistake_cost, edge: 0 }
    left = marks[before.mark].reading
    Seam {
      extra: extra_cost(left),
      edge: min(edge_cost(left), right),
      is_about_relative: about_relatives[before.mark],
      is_in_count: in_counts[before.mark],
    }
  })

  Profile { cells, seams }
}

// A gap has a cell for each letter that it may hold. Any symbol fits there, but earns nothing, and
// the cells beyond its least width are free to skip. A gap of unknown width is one cell, and any
// number of symbols and phrases can be added at the seam after it.
fn add_cells(edit cells: List<Cell>, reading: Reading, mark: Size) {
  lost = Cell { fits: [0; 64], skip: 0, can_part: true, mark }
  match reading {
    :clear(' ') => cells.push(Cell { fits: fits_of([' '], 2, 0), skip: 8, can_part: true, mark })
    :clear(symbol) => cells.push(Cell {
      fits: clear_fits[Int(code(symbol))],
      skip: mistake_cost,
      can_part: false,
      mark,
    })
    :doubtful(choices) => cells.push(Cell {
      fits: fits_of(choices, if choices.size <= 2 { 6 } else { 4 }, -2),
      skip: 8,
      can_part: false,
      mark,
    })
    :gap(least, most) => for at in 0..most {
      cells.push(Cell { ..lost, skip: if at < least { 3 } else { 0 } })
    }
    :open_gap => cells.push(Cell { ..lost, can_part: false })
  }
}

const clear_fits: List<[Fit; 64]> =
  List.filled_by(64, own => { fits_of([Symbol.of(own + ' ') else ' '], letter_points, 0) })

fn fits_of(choices: [Symbol], if_same: Fit, if_alike: Fit) -> [Fit; 64] {
  var fits: [Fit; 64] = [-mistake_cost; 64]
  for choice in choices {
    var alike = look_alikes.of(choice)
    while alike != 0 {
      fits[masks.first_set_bit(alike)] = if_alike
      alike = masks.clear_first_set_bit(alike)
    }
  }

  for choice in choices { fits[Int(code(choice))] = if_same }
  fits
}

// A gap's width is rough, so it's cheap to put more letters in it than were counted.
table extra_cost(left: Reading) -> Cost {
  :open_gap  => 0
  :gap(_, _) => 4
  else       => mistake_cost
}

// Phrases should start and end where words do, or the stone does. A gap may hide such a place.
table edge_cost(neighbor: Reading) -> Cost {
  :clear(' ')             => 0
  :gap(_, _) or :open_gap => 2
  else                    => mistake_cost
}
