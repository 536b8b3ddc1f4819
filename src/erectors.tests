// Carves stones that say who erected them, and checks that this person is never a confident match.
import ./samples { Title, verdict_on }
import ./verdict { Verdict }

table Wording | text: Str {
  alone       | "<erected by> <name>"
  this_stone  | "THIS STONE WAS <erected by> <name> OF THIS PARISH"
  after_owner | "IN MEMORY OF ANN FOX\n<erected by> <name>"
  then_owner  | "<erected by> <name>\nIN MEMORY OF ANN FOX"
  kinsman     | "ANN FOX\n<erected by> HER SON <name>"
}

test "whoever is named after ERECTED BY is doubted, if three letters of ERECTED are left" (
  credit: Wording,
  title: Title,
  spot: (u8, u8),
) {
  first = spot.0 % 10
  width = min(spot.1 % 5, 10 - first)
  gap = if width == 0 { "" } else { "[{width}]" }
  words = "{"ERECTED BY"[..first]}{gap}{"ERECTED BY"[first + width..]}"
  name = "{title.text} JOHN PEMBERTON"
  text = credit.text.replace("<erected by>", words).replace("<name>", name) + " 1843"

  // A name before an opening earns little beyond the stock words, and that's reported first.
  expected = Verdict.doubtful(if credit == :then_owner { :little_read } else { :relative })
  expect (text, verdict_on(text)) == (text, expected)
}

test "whoever erected the stone is doubted if other words stand between ERECTED and BY" {
  between = each("", "IN 1843", "HERE", "IN MEMORY OF ANN FOX", "TO THE MEMORY OF ANN FOX")
  title = each(Title.all)
  expect verdict_on("ERECTED {between} BY {title.text} JOHN PEMBERTON") == :doubtful(:relative)
}

expect verdict_on("JOHN PEMBERTON ERECTED THIS {each("STONE", "FOR ANN FOX")}")
  == :doubtful(:relative)

test "the owner isn't doubted because someone erected the stone" {
  text = each(
    "ERECTED BY ANN FOX IN MEMORY OF JOHN PEMBERTON",
    "ERECTED BY ANN FOX TO THE MEMORY OF JOHN PEMBERTON",
    "ERECTED BY JOHN PEMBERTON IN MEMORY OF HIS SON JOHN PEMBERTON",
    "ERECTED BY ANN FOX IN MEMORY OF ONE LOVED BY ALL, JOHN PEMBERTON",
    "ERECTED IN MEMORY OF JOHN PEMBERTON BY ANN FOX",
    "ERECTED IN MEMORY OF [3] JOHN PEMBERTON",
    "JOHN PEMBERTON ERECTED BY ANN FOX",
    "JOHN PEMBERTON HIS WIDOW ERECTED THIS STONE",
    "LOVED BY ALL JOHN PEMBERTON",
    "?ERE [5] JOHN PEMBERTON",
  )

  expect verdict_on(text) == :confident
}

test "a second ERECTED, BY or opening lets nobody off in the same person's text" {
  text = each(
    "ERECTED BY ANN FOX AND RE-ERECTED <>",
    "ERECTED B? ANN FOX IN MEMORY OF PETER BY <>",
    "SACRED TO THE MEMORY OF ANN ERECTED BY PETER HERE LIES <>",
  )

  expect verdict_on(text.replace("<>", "JOHN PEMBERTON")) == :doubtful(:relative)

  // None of them is passed on to the next person as a list of erectors.
  expect Credit.closed.after(samples.marks(text.replace("<>", "MARY")), 0) != :open
}
