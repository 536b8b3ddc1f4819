// The ways in which a mason might have worded an entry. They multiply into millions, so they're
// kept as a row of slots. A wording takes one phrase from each slot, or leaves the slot out.
import ./abbreviations
import ./alphabet { Symbol, spell }
import ./register { Date, Entry }
import ./roman

pub type Cost = Int where 0 <= it <= 24

// The slots, in the order in which they stand on a stone. A wording pays `used` for taking a phrase
// and `unused` for taking none. It pays `detour` if other text stands just before the phrase.
//
// A phrase has to earn its `used` from letters that were read, which keeps guesses out of the gaps.
// A birth costs a little more than a death, so that a date on its own is taken for the death.
pub table Role    | used: Cost | unused: Cost | detour: Cost {
  opening         | 10         | 0            | 0
  given           | 0          | 12           | 4
  surname         | 0          | 24           | 12
  born            | 6          | 0            | 4
  birth_numbers   | 12         | 0            | 4
  birth_day       | 6          | 0            | 4
  birth_month     | 6          | 0            | 4
  birth_day_after | 6          | 0            | 4
  birth_year      | 6          | 0            | 4
  died            | 5          | 0            | 4
  death_numbers   | 10         | 0            | 4
  death_day       | 4          | 0            | 4
  death_month     | 4          | 0            | 4
  death_day_after | 4          | 0            | 4
  death_year      | 1          | 0            | 4
  aged            | 5          | 0            | 4
  age             | 1          | 0            | 4
  years           | 6          | 0            | 4
}

pub type Phrase = List<Symbol> where it.size > 0

// The phrases for each Role, by its position.
pub data Wordings { slots: List<List<Phrase>> } where slots.size == Role.all.size

pub fn Wordings.phrases(self, role: Role) -> [Phrase] { @slots[Int(role)] }

// The words that any stone might have, whoever lies under it.
pub fn Wordings.of_nobody() -> Wordings {
  Wordings { slots: Role.all.map(role => phrases_of(stock_words(role))) }
}

pub fn Wordings.of(entry: Entry) -> Wordings {
  Wordings { slots: Role.all.map(role => phrases_of(stock_words(role) + own_words(entry, role))) }
}

fn phrases_of(texts: [Text]) -> List<Phrase> {
  var phrases = List<Phrase>()
  for text in texts {
    phrases.push_unique(text.bytes.map(byte => Symbol.of(byte) else panic("words are in symbols")))
  }

  phrases
}

// Whether this slot is the same for every entry.
pub fn Role.is_stock(self) -> Bool { not stock_words(self).is_empty() }

fn stock_words(role: Role) -> List<Text> {
  match role {
    :opening => [
      "IN MEMORY OF",
      "IN LOVING MEMORY OF",
      "SACRED TO THE MEMORY OF",
      "HERE LIES",
      "HERE RESTS",
      "HERE LIETH THE BODY OF",
    ]
    :born => ["BORN"]
    :died => ["DIED", "WHO DIED", "WHO DEPARTED THIS LIFE"]
    :aged => ["AGED", "AGE", "AET"]
    :years => ["YEARS", "YRS"]
    else => []
  }
}

fn own_words(entry: Entry, role: Role) -> List<Text> {
  match role {
    :given => given_forms(alphabet.text_of(entry.given))
    :surname => surname_forms(alphabet.text_of(entry.surname))
    :birth_numbers => number_forms(entry.life.born)
    :birth_day | :birth_day_after => day_forms(entry.life.born)
    :birth_month => month_forms(entry.life.born)
    :birth_year => birth_year_forms(entry)
    :death_numbers => number_forms(entry.life.died)
    :death_day | :death_day_after => day_forms(entry.life.died)
    :death_month => month_forms(entry.life.died)
    :death_year => year_forms(entry.life.died)
    :age => age_forms(entry)
    :opening | :born | :died | :aged | :years => []
  }
}

// The first name may be whole, shortened or an initial. The others may be whole, initials or
// absent.
fn given_forms(given: Str) -> List<Text> {
  if given.is_empty() { return [] }

  (first, others) = given.cut(' ')
  var firsts: List<Text> = [first]
  for short in abbreviations.of_given_name(first).words() { firsts.push(short) }
  firsts.push(first[..1])

  middle = others else return firsts
  initials = middle.words().map(name => "{name[..1]}").join(" ")
  firsts.flat_map(name => ["{name} {middle}", "{name} {initials}", "{name}"])
}

fn surname_forms(surname: Str) -> List<Text> {
  if surname.strip_prefix("MC") is some(rest) { return [surname, "MAC{rest}"] }
  if surname.strip_prefix("MAC") is some(rest) { return [surname, "MC{rest}"] }
  if surname.strip_prefix("SAINT ") is some(rest) { return [surname, "ST {rest}"] }
  [surname]
}

fn day_forms(date: Date?) -> List<Text> {
  day = date?.day else return []
  ["{day}", ordinal(day)]
}

// The forms with OF include the day, so that neither half is restored without the other.
fn month_forms(date: Date?) -> List<Text> {
  month = date?.month else return []
  forms = abbreviations.month_spellings[month - 1].words().map(word => "{word}")
  day = date?.day else return forms
  forms + ["{ordinal(day)} OF {forms[0]}", "{ordinal(day)} DAY OF {forms[0]}"]
}

fn year_forms(date: Date) -> List<Text> { ["{date.year}", roman.write(date.year)] }

fn birth_year_forms(entry: Entry) -> List<Text> {
  if entry.life.born is some(born) { return year_forms(born) }
  (earliest, latest) = entry.life.birth_years() else return []
  ["{latest}", "{earliest}"]
}

// The 27.3 of 27.3.1843. It's one phrase, or its month would match any stray digit.
fn number_forms(date: Date?) -> List<Text> {
  (some(day), some(month)) = (date?.day, date?.month) else return []
  ["{day} {month}", "{month} {day}", "{day.zero_pad(2)} {month.zero_pad(2)}"]
}

// Someone who is 67 is in their 68th year.
fn age_forms(entry: Entry) -> List<Text> {
  if entry.life.age is some(age) { return ["{age}", ordinal(age + 1)] }
  years = entry.life.died.year - (entry.life.born else return []).year
  if years > 0 {
    ["{years}", "{years - 1}", ordinal(years), ordinal(years + 1)]
  } else {
    []
  }
}

fn ordinal(number: Int) -> Text {
  if number % 100 is 11..=13 { return "{number}TH" }
  match number % 10 {
    1 => "{number}ST"
    2 => "{number}ND"
    3 => "{number}RD"
    else => "{number}TH"
  }
}
