import ./samples { doubt }

expect doubt("JOHN SMITH {each("AGED 12", "AGED 61", "DIED 17[2]", "184(8/9)", "5 [5] 1843")}")
  == :stray_number

expect doubt("JOHN SMITH AGED 12", "John,Smith,,1843,") is none
expect doubt("JOHN SMITH AGED 12 17[2]", "John,Smith,,1843,") == :stray_number
expect doubt("JOHN SMITH AGED 52", "John,Smith,1790,1843,") is none
expect doubt("JOHN SMITH AGED 12", "John,Smith,1790,1843,") == :stray_number

// There are few digits, so that two numbers often have the same ones in other places.
type Digit = Int where it is 0 | 1 | 7 | 8

type DigitWear = kept | doubtful | lost | in_gap

fn worn_digits(number: Str, wear: [DigitWear]) -> Text {
  var text = ""
  for at, digit in number.char_list() {
    text.add(match wear[at] {
      :kept => "{digit}"
      :doubtful => "({digit}/5)"
      :lost => "?"
      :in_gap => "[1]"
    })
  }

  text
}

// Whether each two digits that were read side by side stand side by side in this number too.
fn has_each_pair(number: Str, carved: Str, wear: [DigitWear]) -> Bool {
  every at in 1..carved.size {
    wear[at - 1..=at].any(own => own is :lost | :in_gap) or number.contains(carved[at - 1..=at])
  }
}

test "digits that were read side by side are side by side in an entry that isn't doubted" (
  digits: [Digit; 3],
  wear: [DigitWear; 4],
) {
  // A clear year has its own rule.
  if wear.all(own => own == :kept) { return }

  year = "1{digits[0]}{digits[1]}{digits[2]}"
  for first in [1, 7, 8] {
    for second in [0, 1, 7, 8] {
      (own, age) = ("1{first}{second}7", "10{second}")
      for (words, carved, dates, number) in [
        ("DIED <>", year[..], ",{own},", own[..]),
        ("BORN <> DIED 2999", year[..], "{own},2999,", own[..]),
        ("DIED 2999 AGED <>", year[..2], ",2999,{age}", age[..]),
      ] {
        text = "JOHN SMITH {words.replace("<>", worn_digits(carved, wear))}"
        if doubt(text, "John,Smith,{dates}") is not none { continue }
        expect (text, number, has_each_pair(number, carved, wear)) == (text, number, true)
      }
    }
  }
}

expect doubt("JOHN SMITH DIED {each("(1/I)8", "1(8/B)")}[2]", "John,Smith,,1787,") == :stray_number
