// The ways in which a mason might have worded an entry. They multiply into millions, so they're
// kept as a row of slots. A wording takes one phrase from each slot, or leaves the slot out.
import ./abbreviations
import ./alphabet { Symbol }
import ./register { Date, Entry, Life }
import ./roman

pub type Cost = Int where 0 <= it <= 24

// The slots, in the order in which they stand on a stone. A wording pays `used` for taking a phrase
// and `unused` for taking none. It pays `detour` if other text stands just before the phrase.
//
// A phrase has to earn its `used` from letters that were read, which keeps guesses out of the gaps.
// A birth costs a little more than a death, so that a date on its own is taken for the death.
pub table Role    | used: Cost | unused: Cost | detour: Cost {
  opening         | 10         | 0            | 0
  given           | 0          | 12           | 4
  surname         | 0          | 24           | 12
  born            | 6          | 0            | 4
  birth_numbers   | 12         | 0            | 4
  birth_day       | 6          | 0            | 4
  birth_month     | 6          | 0            | 4
  birth_day_after | 6          | 0            | 4
  birth_year      | 6          | 0            | 4
  died            | 5          | 0            | 4
  death_numbers   | 10         | 0            | 4
  death_day       | 4          | 0            | 4
  death_month     | 4          | 0            | 4
  death_day_after | 4          | 0            | 4
  death_year      | 1          | 0            | 4
  aged            | 5          | 0            | 4
  age             | 1          | 0            | 4
  years           | 6          | 0            | 4
}

pub type Phrase = List<Symbol> where it.size > 0

// The phrases for each Role, by its position. A family surname may be left out for free.
pub data Wordings { slots: List<List<Phrase>>, has_family_surname: Bool = false }
  where slots.size == Role.all.size

pub fn Wordings.phrases(self, role: Role) -> [Phrase] { @slots[Int(role)] }

pub fn Wordings.unused(self, role: Role) -> Cost {
  if role is :surname and @has_family_surname { 0 } else { role.unused }
}

// The phrases that are any of these heads and then any of these tails. A tail has its own space.
pub data PhraseSet { heads: List<Text>, tails: List<Text> = [""] }

// The words that any stone might have, whoever lies under it.
pub fn Wordings.of_nobody() -> Wordings {
  Wordings { slots: Role.all.map(role => phrases_of(stock_forms(role))) }
}

pub fn Wordings.of(entry: Entry, has_family_surname: Bool = false) -> Wordings {
  Wordings { slots: Role.all.map(role => phrases_of(forms_of(entry, role))), has_family_surname }
}

// Just the entry's surname, to look for in a part of a stone.
pub fn Wordings.of_surname(entry: Entry) -> Wordings {
  surnames = phrases_of(surname_forms(entry.surname))
  Wordings { slots: Role.all.map(role => if role is :surname { surnames } else { [] }) }
}

fn phrases_of(sets: [PhraseSet]) -> List<Phrase> {
  var phrases = List<Phrase>()
  for set in sets {
    for head in set.heads {
      for tail in set.tails { phrases.push_unique(alphabet.symbols_of(head + tail)) }
    }
  }

  phrases
}

// Whether this slot is the same for every entry.
pub fn Role.is_stock(self) -> Bool { self is :opening | :born | :died | :aged | :years }

pub const openings: List<Text> = [
  "IN MEMORY OF",
  "IN LOVING MEMORY OF",
  "SACRED TO THE MEMORY OF",
  "HERE LIES",
  "HERE RESTS",
  "HERE LIETH THE BODY OF",
  "TO THE MEMORY OF",
]

pub fn stock_forms(role: Role) -> List<PhraseSet> {
  match role {
    :opening => any_of(openings)
    :born => any_of(["BORN"])
    :died => any_of(["DIED", "WHO DIED", "WHO DEPARTED THIS LIFE"])
    :aged => any_of(["AGED", "AGE", "AET"])
    :years => any_of(["YEARS", "YRS"])
    else => []
  }
}

fn any_of(take heads: List<Text>) -> List<PhraseSet> { [PhraseSet { heads }] }

fn forms_of(entry: Entry, role: Role) -> List<PhraseSet> {
  life = entry.life
  match role {
    :given => given_forms(entry.given)
    :surname => surname_forms(entry.surname)
    :birth_numbers => number_forms(life.born)
    :birth_day | :birth_day_after => day_forms(life.born)
    :birth_month => month_forms(life.born)
    :birth_year => birth_year_forms(life)
    :death_numbers => number_forms(life.died)
    :death_day | :death_day_after => day_forms(life.died)
    :death_month => month_forms(life.died)
    :death_year => year_forms(life.died)
    :age => age_forms(life)
    :opening | :born | :died | :aged | :years => stock_forms(role)
  }
}

// The first name may be whole, shortened or an initial. The others may be whole, initials or
// absent.
pub fn given_forms(symbols: [Symbol]) -> List<PhraseSet> {
  if symbols.is_empty() { return [] }

  given = alphabet.text_of(symbols)
  (first, others) = given.cut(' ')
  var heads: List<Text> = [first]
  for short in abbreviations.of_given_name(first).words() { heads.push(short) }
  heads.push_unique(first[..1])

  middle = others else return any_of(heads)
  var tails: List<Text> = [" {middle}"], initials = ""
  for name in middle.words() { initials.add(" {name[..1]}") }
  tails.push_unique(initials)
  tails.push("")
  [PhraseSet { heads, tails }]
}

pub fn surname_forms(symbols: [Symbol]) -> List<PhraseSet> {
  surname = alphabet.text_of(symbols)
  if surname.strip_prefix("MC") is some(rest) { return any_of([surname, "MAC{rest}"]) }
  if surname.strip_prefix("MAC") is some(rest) { return any_of([surname, "MC{rest}"]) }
  if surname.strip_prefix("SAINT ") is some(rest) { return any_of([surname, "ST {rest}"]) }
  any_of([surname])
}

pub fn day_forms(date: Date?) -> List<PhraseSet> {
  day = date?.day else return []
  any_of(["{day}", ordinal(day)])
}

// The forms with OF include the day, so that neither half is restored without the other.
pub fn month_forms(date: Date?) -> List<PhraseSet> {
  month = date?.month else return []
  heads = abbreviations.month_spellings[month - 1].words().map(word => "{word}")
  day = date?.day else return any_of(heads)
  with_day = PhraseSet { heads: [ordinal(day)], tails: [" OF {heads[0]}", " DAY OF {heads[0]}"] }
  [PhraseSet { heads }, with_day]
}

pub fn year_forms(date: Date) -> List<PhraseSet> { any_of(["{date.year}", roman.write(date.year)]) }

pub fn birth_year_forms(life: Life) -> List<PhraseSet> {
  if life.born is some(born) { return year_forms(born) }
  (earliest, latest) = life.birth_years() else return []
  any_of(["{latest}", "{earliest}"])
}

// The 27.3 of 27.3.1843. It's one phrase, or its month would match any stray digit.
pub fn number_forms(date: Date?) -> List<PhraseSet> {
  (some(day), some(month)) = (date?.day, date?.month) else return []
  var forms: List<PhraseSet> = [PhraseSet { heads: ["{day}"], tails: [" {month}"] }]
  forms.push_unique(PhraseSet { heads: ["{month}"], tails: [" {day}"] })
  forms.push_unique(PhraseSet { heads: [day.zero_pad(2)], tails: [" {month.zero_pad(2)}"] })
  forms
}

// Someone who is 67 is in their 68th year.
pub fn age_forms(life: Life) -> List<PhraseSet> {
  if life.age is some(age) { return any_of(["{age}", ordinal(age + 1)]) }
  years = life.died.year - (life.born else return []).year
  if years > 0 {
    any_of(["{years}", "{years - 1}", ordinal(years), ordinal(years + 1)])
  } else {
    []
  }
}

fn ordinal(number: Int) -> Text {
  if number % 100 is 11..=13 { return "{number}TH" }
  match number % 10 {
    1 => "{number}ST"
    2 => "{number}ND"
    3 => "{number}RD"
    else => "{number}TH"
  }
}
