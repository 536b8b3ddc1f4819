// Reads the burial register, which is a CSV file with a row for each person.
import csv
import printf
import time { Day, Month }
import ./alphabet { Symbol }

pub type Year = Int where 1000 <= it <= 9999
pub type Age = Int where 0 <= it <= 150

// Old registers often give only the year, or the year and the month.
pub data Date { year: Year, month: Month? = none, day: Day? = none }

pub data Entry {
  id: Text,
  name: Text,           // The name as the register writes it.
  given: List<Symbol>,  // This is empty for someone whose given name wasn't recorded.
  surname: List<Symbol>,
  born: Date? = none,
  died: Date,
  age: Age? = none,
}

pub data BadRegister { line: Int, message: Text }

pub fn Date.text(self) -> Text {
  month = @month else return "{@year}"
  month_and_year = "{time.month_names[month - 1]} {@year}"
  if @day is some(day) { "{day} {month_and_year}" } else { month_and_year }
}

// The years in which this person can have been born, if the register gives a birth or an age.
pub fn Entry.birth_years(self) -> (Int, Int)? {
  if @born is some(born) { return (born.year, born.year) }
  age = try @age
  (@died.year - age - 1, @died.year - age)
}

pub fn parse(text: Str) -> List<Entry> {
  read_rows(text) catch csv.ParseError(e) {
    fail BadRegister { line: e.line, message: "{e.kind.message()}" }
  }
}

fn read_rows(text: Str) -> List<Entry> {
  var reader = csv.named_reader(text, ',')
  reader.rename_columns(name => name.trim().lower_ascii())
  for column in ["given", "surname", "died"] {
    if not reader.names.any(name => name == column) {
      fail BadRegister { line: 1, message: "there's no column called {column}" }
    }
  }

  var entries = List<Entry>()
  while reader.next() {
    if not reader.row.all(cell => cell.is_blank()) { entries.push(read_entry(reader)) }
  }

  entries
}

fn read_entry(row: csv.Reader) -> Entry {
  id = cell(row, "id")
  entry = Entry {
    id: if id.is_empty() { "line {row.line}" } else { printf.replace_control_chars(id) },
    name: printf.replace_control_chars("{cell(row, "given")} {cell(row, "surname")}".trim()),
    given: read_name(row, "given"),
    surname: read_name(row, "surname"),
    born: read_date(row, "born"),
    died: read_date(row, "died") else fail bad_cell(row, "died", "needs at least a year"),
    age: read_age(row),
  }

  if entry.surname.is_empty() { fail bad_cell(row, "surname", "is empty") }
  if entry.born is some(born) and is_after(born, entry.died) {
    fail bad_cell(row, "born", "is after the death")
  }

  entry
}

// A column that's left out is read as empty.
fn cell(row: csv.Reader, column: Str) -> Str { (row.get(column) else "").trim() }

fn bad_cell(row: csv.Reader, column: Str, problem: Str) -> BadRegister {
  BadRegister { line: row.line, message: "{column} {problem}" }
}

fn read_name(row: csv.Reader, column: Str) -> List<Symbol> {
  alphabet.spell(cell(row, column)) catch e {
    fail bad_cell(row, column, "has '{e.char}', which isn't a Latin letter")
  }
}

fn read_age(row: csv.Reader) -> Age? {
  text = cell(row, "age")
  if text.is_empty() { return none }
  if text.parse_digits(10) is some(number) and Age.of(number) is some(age) { return age }
  fail bad_cell(row, "age", "isn't a whole number of years from 0 to 150")
}

fn read_date(row: csv.Reader, column: Str) -> Date? {
  text = cell(row, column)
  if text.is_empty() { return none }
  date = parse_date(text)
    else fail bad_cell(row, column, "isn't a date such as 1843-03-27, 1843-03 or 1843")
  date
}

fn parse_date(text: Str) -> Date? {
  (year_digits, rest) = text.cut('-')
  year = try Year.of(try year_digits.parse_digits(10))
  (month_digits, day_digits) = (rest else return Date { year }).cut('-')
  month = try Month.of(try month_digits.parse_digits(10))
  day = try Day.of(try (day_digits else return Date { year, month }).parse_digits(10))

  // The Julian calendar, which older registers follow, has a leap day in 1700 too.
  is_leap_day = month == 2 and day == 29 and year % 4 == 0
  if is_leap_day or day <= time.days_in_month(year, month) {
    Date { year, month, day }
  } else {
    none
  }
}

// Whether `a` is surely later than `b`, given the parts that both have.
fn is_after(a: Date, b: Date) -> Bool {
  if a.year != b.year { return a.year > b.year }
  (some(a_month), some(b_month)) = (a.month, b.month) else return false
  if a_month != b_month { return a_month > b_month }
  a.day is some(a_day) and b.day is some(b_day) and a_day > b_day
}
