// Reads the burial register, which is a CSV file with a row for each person.
import csv
import parallel
import printf
import time { Day, Month }
import csv/split
import ./alphabet { Symbol }
import ./printable { Printable, is_printable }

pub type Year = Int where 1000 <= it <= 9999
pub type Age = Int where 0 <= it <= 150

// Old registers often give only the year, or the year and the month.
pub data Date { year: Year, month: Month? = none, day: Day? = none }

pub data Life { born: Date? = none, died: Date, age: Age? = none }

// What's compared with a stone. The id and the names to print stay in the Register.
pub data Entry {
  given: List<Symbol>,  // This is empty for someone whose given name wasn't recorded.
  surname: List<Symbol>,
  life: Life,
}

// A given name or a surname, as it's printed and as it's compared.
pub data Name { text: Printable, symbols: List<Symbol> }

// A Date in four bytes, with 0 for each part that's missing.
pub data PackedDate { year: u16 = 0, month: u8 = 0, day: u8 = 0 } where day <= 31

// An Entry as it's stored. The names are positions in the register's lists.
pub data Row { given: u32, surname: u32, born: PackedDate, died: PackedDate, age: u8? }
  where 1000 <= died.year <= 9999 and (age else 0) <= 150

// Most names come up many times, so each is kept once.
pub type Register {
  pub readonly rows: List<Row> = [],
  pub readonly given_names: List<Name> = [],
  pub readonly surnames: List<Name> = [],
  pub readonly first_names: Set<Text> = Set(),  // The first word of each given name, in symbols.
  ids: Text = "",
  id_ends: List<Size> = [],
}
  claim is_printable(@ids.bytes)

pub data BadRegister { line: Int, message: Text }

// The years in which this person can have been born, if the register gives a birth or an age.
pub fn Life.birth_years(self) -> (Int, Int)? {
  if @born is some(born) { return (born.year, born.year) }
  age = try @age
  (@died.year - age - 1, @died.year - age)
}

fn PackedDate.of(date: Date?) -> PackedDate {
  known = date else return PackedDate {}
  PackedDate { year: u16(known.year), month: u8(known.month else 0), day: u8(known.day else 0) }
}

pub fn PackedDate.unpacked(self) -> Date? {
  Date { year: try Year.of(@year), month: Month.of(@month), day: Day.of(@day) }
}

pub fn Row.life(self) -> Life {
  Life {
    born: @born.unpacked(),
    died: @died.unpacked() else panic("every row has a death"),
    age: @age.map(years => Age(years)),
  }
}

pub fn Register.id(self, index: Size) -> Str {
  claim is_printable(result.bytes)

  @ids[if index == 0 { 0 } else { @id_ends[index - 1] }..@id_ends[index]]
}

// Readies the ids of entries that are about to be printed, so that their waits for memory overlap.
pub fn Register.prefetch_id(self, index: Size) { @ids.bytes.prefetch(@id_ends[index] - 1) }

pub fn Register.life(self, index: Size) -> Life { @rows[index].life() }

pub fn Register.entry(self, index: Size) -> Entry {
  row = @rows[index]
  Entry {
    given: @given_names[row.given].symbols,
    surname: @surnames[row.surname].symbols,
    life: row.life(),
  }
}

// Where each column stands in a row, and how many there are with those that are ignored.
data Columns {
  count: Size,
  id: Size?,
  given: Size,
  surname: Size,
  born: Size?,
  died: Size,
  age: Size?,
}

// Each part looks its names up afresh, so there are few of them.
pub fn parse(text: Str) -> Register { parse_in_parts(text, max(text.size / 8, 1 << 16)) }

// Reads parts of about `part_size` bytes, on all cores.
fn parse_in_parts(text: Str, part_size: Size) -> Register {
  require part_size > 0

  columns = read_header(text)
  header_start = text.size - text.trim_prefix("\u{feff}").trim_start().size
  ends = split.split_offsets(text.bytes, part_size).filter(end => end > header_start) + [text.size]
  parts = List.filled_by(ends.size, at => text[(ends.get(at - 1) else 0)..ends[at]])
  line_counts = parts.map(part => part.count("\n"))

  // Each later part gets a header with no names, so that it's read just like the first.
  blank_header = ",\n"
  join(parallel.filled_by(parts.size, at => if at == 0 {
    read_part(parts[0], columns, 0, line_counts[0])
  } else {
    read_part(blank_header + parts[at], columns, line_counts[..at].sum() - 1, line_counts[at])
  }))
}

// A named reader would refuse two columns of one name, even if both are ignored.
fn read_header(text: Str) -> Columns {
  var reader = csv.reader(text, ',')
  _ = reader.next() catch e { fail bad_csv(e, 0) }
  names = reader.row.map(name => name.trim().lower_ascii())
  Columns {
    count: names.size,
    id: optional(names, "id"),
    given: required(names, "given"),
    surname: required(names, "surname"),
    born: optional(names, "born"),
    died: required(names, "died"),
    age: optional(names, "age"),
  }
}

fn optional(names: [Text], column: Str) -> Size? {
  if names.count(name => name == column) > 1 {
    fail BadRegister { line: 1, message: "two columns are called {column}" }
  }

  names.find_where(name => name == column)
}

fn required(names: [Text], column: Str) -> Size {
  optional(names, column)
    else fail BadRegister { line: 1, message: "there's no column called {column}" }
}

fn bad_csv(error: csv.ParseError, lines_before: Int) -> BadRegister {
  BadRegister { line: lines_before + error.line, message: "{error.kind.message()}" }
}

// Names, with their positions by how the file writes them.
type NameList { names: List<Name> = [], positions: Map<Text, u32> = Map() }

fn NameList.add(edit self, written: Str, take name: Name) -> u32 {
  position = u32(@names.size)
  @positions[written] = position
  @names.push(name)
  position
}

fn NameList.read(edit self, written: Str, column: Str, line: Int) -> u32 {
  if @positions.get(written) is some(position) { return position }
  symbols = alphabet.spell(written) catch e {
    fail bad_cell(line, column, "has '{e.char}', which isn't a Latin letter")
  }

  @add(written, Name { text: printf.replace_control_chars(written), symbols })
}

// Adds another list's names, and returns where each of them now is.
fn NameList.merge(edit self, other: NameList) -> List<u32> {
  other.positions.map((written, at) => @positions.get(written) else @add(written, other.names[at]))
}

// Some of the file's rows, with lists of just their own names.
type Part {
  rows: List<Row> = [],
  given_names: NameList = NameList {},
  surnames: NameList = NameList {},
  ids: Text = "",
  id_ends: List<Size> = [],
}
  claim is_printable(@ids.bytes)

fn read_part(text: Str, columns: Columns, lines_before: Int, line_count: Size) -> Part {
  var part = Part {}
  most_rows = min(line_count + 1, text.size / ",A,1843".size)
  part.rows.reserve_exact(most_rows)
  part.id_ends.reserve_exact(most_rows)
  {
    var reader = csv.reader(text, ',')
    _ = reader.next()  // This is the header.
    while reader.next() {
      if reader.row.size != columns.count {
        fail csv.ParseError { line: reader.line, kind: :wrong_cell_count }
      }

      if reader.row.all(cell => cell.is_blank()) { continue }
      part.add_row(reader.row, columns, lines_before + reader.line)
    }
  } catch csv.ParseError(e) {
    fail bad_csv(e, lines_before)
  }

  part
}

fn Part.add_row(edit self, cells: [Text], columns: Columns, line: Int) {
  given = @given_names.read(cell(cells, columns.given), "given", line)
  surname = @surnames.read(cell(cells, columns.surname), "surname", line)
  born = read_date(cell(cells, columns.born), "born", line)
  died = read_date(cell(cells, columns.died), "died", line)
    else fail bad_cell(line, "died", "needs at least a year")
  age = read_age(cell(cells, columns.age), line)
  if @surnames.names[surname].symbols.is_empty() { fail bad_cell(line, "surname", "is empty") }
  if born is some(birth) and is_after(birth, died) {
    fail bad_cell(line, "born", "is after the death")
  }

  @rows.push(Row { given, surname, born: PackedDate.of(born), died: PackedDate.of(died), age })
  id = cell(cells, columns.id)
  if id.is_empty() {
    @ids.add("line {line}")
  } else if id.bytes.all(byte => ' ' <= byte <= '~') {
    @ids.add(id)
  } else {
    @ids.add(printf.replace_control_chars(id))
  }

  @id_ends.push(@ids.size)
}

fn join(take parts: List<Part>) -> Register {
  var register = Register {}, given_names = NameList {}, surnames = NameList {}
  size = parts.sum(part => part.rows.size)
  register.rows.reserve_exact(size)
  register.id_ends.reserve_exact(size)
  register.ids.reserve(parts.sum(part => part.ids.size))
  for part in take parts {
    given_at = given_names.merge(part.given_names)
    surname_at = surnames.merge(part.surnames)
    for row in part.rows {
      register.rows.push(Row {
        ..row,
        given: given_at[row.given],
        surname: surname_at[row.surname],
      })
    }

    for end in part.id_ends { register.id_ends.push(register.ids.size + end) }
    register.ids.add(part.ids)
  }

  for name in given_names.names {
    register.first_names.add(
      alphabet.text_of(name.symbols[..name.symbols.find(' ') else name.symbols.size])
    )
  }

  Register { ..register, given_names: given_names.names, surnames: surnames.names }
}

// A column that's left out is read as empty.
fn cell(cells: [Text], column: Size?) -> Str { cells[column else return ""].trim() }

fn bad_cell(line: Int, column: Str, problem: Str) -> BadRegister {
  BadRegister { line, message: "{column} {problem}" }
}

fn read_age(text: Str, line: Int) -> u8? {
  if text.is_empty() { return none }
  if text.parse_digits(10) is some(number) and Age.of(number) is some(age) { return u8(age) }
  fail bad_cell(line, "age", "isn't a whole number of years from 0 to 150")
}

fn read_date(text: Str, column: Str, line: Int) -> Date? {
  if text.is_empty() { return none }
  date = parse_date(text)
    else fail bad_cell(line, column, "isn't a date such as 1843-03-27, 1843-03 or 1843")
  date
}

fn parse_date(text: Str) -> Date? {
  (year_digits, rest) = text.cut('-')
  year = try Year.of(try year_digits.parse_digits(10))
  (month_digits, day_digits) = (rest else return Date { year }).cut('-')
  month = try Month.of(try month_digits.parse_digits(10))
  day = try Day.of(try (day_digits else return Date { year, month }).parse_digits(10))

  // The Julian calendar, which older registers follow, has a leap day in 1700 too.
  is_leap_day = month == 2 and day == 29 and year % 4 == 0
  if is_leap_day or day <= time.days_in_month(year, month) {
    Date { year, month, day }
  } else {
    none
  }
}

// Whether `a` is surely later than `b`, given the parts that both have.
fn is_after(a: Date, b: Date) -> Bool {
  if a.year != b.year { return a.year > b.year }
  (some(a_month), some(b_month)) = (a.month, b.month) else return false
  if a_month != b_month { return a_month > b_month }
  a.day is some(a_day) and b.day is some(b_day) and a_day > b_day
}
