// The symbols that stones and wordings are compared in.
import unicode

// A capital letter, a digit or the space between two words.
pub type Symbol = u8 where it == ' ' or '0' <= it <= '9' or 'A' <= it <= 'Z'

// A number below 64 for each symbol.
pub fn code(symbol: Symbol) -> u8 { symbol - ' ' }

// A character that has no spelling in symbols.
pub data Foreign { char: Char }

// Spells one character as a mason might have cut it: in capitals, and without accents. Punctuation
// parts words, except for an apostrophe, which stands inside a name such as O'Brien.
pub fn spell_char(char: Char) -> List<Symbol> {
  if char is 'A'..='Z' | 'a'..='z' | '0'..='9' { return [u8(Int(char)).upper_ascii()] }
  if char is '\'' | '’' | 'ʼ' { return [] }

  // These stand for lost letters, so it would be a guess to take them as a break between words.
  if char is '?' | '…' | '_' | '\u{fffd}' { fail Foreign { char } }
  if char.is_space() or unicode.is_punctuation_or_symbol(char) { return [' '] }

  var symbols = List<Symbol>()
  for part in unicode.upper(unicode.nfkd("{char}")).chars {
    if is_accent(part) { continue }
    for byte in (latin_spelling(part) else "{part}").bytes {
      symbols.push(Symbol.of(byte) else fail Foreign { char })
    }
  }

  symbols
}

// Spells a text, with one space between its words and none around them.
pub fn spell(text: Str) -> List<Symbol> {
  var symbols = List<Symbol>()
  for char in text.chars {
    for symbol in spell_char(char) {
      if symbol != ' ' or (symbols.last() is some(last) and last != ' ') { symbols.push(symbol) }
    }
  }

  if symbols.last() == ' ' { symbols.pop() }
  symbols
}

// For a text that's already spelled in symbols.
pub fn symbols_of(text: Str) -> List<Symbol> {
  text.bytes.map(byte => Symbol.of(byte) else panic("the text is in symbols"))
}

pub fn text_of(symbols: [Symbol]) -> Text {
  var text = ""
  for symbol in symbols { text.push(symbol) }
  text
}

fn is_accent(char: Char) -> Bool { char is '\u{300}'..='\u{36f}' }

// The Latin capitals that aren't a plain letter with an accent.
table latin_spelling(capital: Char) -> Text? {
  'Æ'        => "AE"
  'Œ'        => "OE"
  'Þ'        => "TH"
  'ẞ'        => "SS"
  'Ø'        => "O"
  'Ł'        => "L"
  'Ħ'        => "H"
  'Ð' or 'Đ' => "D"
  else       => none
}

expect text_of(spell("  Zoë  O'Brien-Weiß, 3rd. ")) == "ZOE OBRIEN WEISS 3RD"
expect text_of(spell("Ærø Łukaſz")) == "AERO LUKASZ"
expect spell("--").is_empty()
expect spell("Иван") fails Foreign { char: 'И' }
expect spell("a\u{1b}") fails Foreign { char: '\u{1b}' }
