// The dates on a stone depend on whose it is, since ANN MAY 1843 has no month for Ann May.
import ./dates { ClearDate, Surname, has_every_year }
import ./inscription { Mark }
import ./register { Register }

pub data StoneDates { usual: List<ClearDate> = [], by_surname: List<Namesake> = [] }

// The dates for someone whose surname is this word.
pub data Namesake { surname: Surname, clear_dates: List<ClearDate> }

pub const no_dates = StoneDates {}

pub fn StoneDates.of(marks: [Mark]) -> StoneDates {
  claim result.have_every_year(marks)

  usual = dates.find(marks)
  by_surname = dates.possible_surnames(marks, usual)
    .map(surname => Namesake { surname, clear_dates: dates.find(marks, surname.first) })

  StoneDates { usual, by_surname }
}

// No year in digits is overlooked, whoever's stone it is.
pub spec fn StoneDates.have_every_year(self, marks: [Mark]) -> Bool {
  has_every_year(marks, @usual)
    and every namesake in @by_surname { has_every_year(marks, namesake.clear_dates) }
}

pub fn StoneDates.is_empty(self) -> Bool { @usual.is_empty() and @by_surname.is_empty() }

// The dates that are held against this entry.
pub fn StoneDates.for_entry(self, register: Register, index: Size) -> [ClearDate] {
  if @namesake(register, index) is some(namesake) { namesake.clear_dates } else { @usual }
}

pub fn StoneDates.namesake(self, register: Register, index: Size) -> read Namesake? {
  @by_surname.first_where(namesake => is_named(register, index, namesake.surname))
}

fn is_named(register: Register, index: Size, surname: Surname) -> Bool {
  row = register.rows[index]
  if register.surnames[row.surname].symbols != surname.letters { return false }

  initial = surname.initial else return true
  given = register.given_names[row.given].symbols
  any at in 0..given.size { given[at] == initial and (at == 0 or given[at - 1] == ' ') }
}

// Whether the stone has such a date, whoever's it is.
pub inline fn StoneDates.always_have(self, is_such: fn(ClearDate) -> Bool) -> Bool {
  @usual.any(is_such) and @by_surname.all(namesake => namesake.clear_dates.any(is_such))
}
