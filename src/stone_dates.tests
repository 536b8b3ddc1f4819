// Carves stones for people whose surnames spell months, and checks the verdict on each.
import time { Month }
import ./samples
import ./verdict { Verdict }

table MonthName | text: Str | month: Month {
  march         | "March"   | 3
  mar           | "Mar"     | 3
  may           | "May"     | 5
  june          | "June"    | 6
  august        | "August"  | 8
}

// The verdict for someone who has the surname that's at each <>, and a death on the 2nd of this
// month in 1843.
fn verdict_for(text: Str, surname: Str, died: Month, given: Str = "Elizabeth") -> Verdict {
  samples.verdict_on(text.replace("<>", surname), "{given},{surname},,1843-{died}-02,70")
}

table Layout  | text: Str {
  only_year   | "ELIZABETH <> 1843"
  anno_domini | "ELIZABETH <> A.D. MDCCC.XLIII"
  wrong_year  | "ELIZABETH <> 1841"
  both_years  | "ELIZABETH <> 1773 - 1843"
  after_gap   | "ELIZA[5]<> 1843"
  third       | "ELIZABETH <> THIRD DAUGHTER DIED 1843"
  in_numbers  | "ELIZABETH <> 2.7.1843"
  then_month  | "ELIZABETH <> MARCH 1843"
  then_died   | "ELIZABETH <> DIED MAY 1843"
  after_date  | "2 JULY ELIZABETH <> 1843"
  after_worn  | "2 ?ULY ELIZABETH <> 1843"
}

// A worn month's place depends on how long the name is.
fn kind(verdict: Verdict) -> Text { "{verdict}".cut('(').0 }

test "a surname that spells a month gets the verdict that any other would" (
  surname: MonthName,
  layout: Layout,
  died: Month,
) {
  expect kind(verdict_for(layout.text, surname.text, died))
    == kind(verdict_for(layout.text, "Pocock"[..surname.text.size], died))
}

table Dated   | text: Str {
  second      | "ELIZABETH <> <> 1843"
  after_worn  | "ELIZABETH <worn> <> 1843"
  after_day   | "2ND OF <> 1843 ELIZABETH <>"
  after_died  | "DIED AT YORK <> 1843 ELIZABETH <>"
  after_d     | "D. <> 1843 ELIZABETH <>"
  before_name | "<> 1843 ELIZABETH <>"
  after_born  | "BORN 1773 ELIZABETH <> 1843"
}

test "a word that spells the surname is a month beside it, or after a day, BORN or DIED" (
  surname: MonthName,
  dated: Dated,
  died: Month,
) {
  text = dated.text.replace("<worn>", "({surname.text[..1]}/Z){surname.text[1..]}")
  expect (verdict_for(text, surname.text, died) == :contradicted) == (died != surname.month)
}

test "a surname that's misread doesn't let the month after it pass" {
  name = each("ELIZABETHMARCH", "ELIZABETH MARGH", "ELIZABETH M?R?H")
  expect verdict_for("{name} MARCH 1843", "March", 8) != :confident
}

test "a word such as MARCH is a month for anyone who has another surname" (
  surname: MonthName,
  died: Month,
) {
  expect verdict_for("ELIZABETH <> {surname.text} 1843", "Underwood", died)
    == if died == surname.month { :confident } else { :contradicted }
}

test "a given name isn't taken for the surname, or for BORN or DIED" {
  (written, given) = each(
    ("MAR[5]", "Margaret"),
    ("ELIZABETH D.", "Elizabeth Dorothy"),
    ("ELIZABETH B.", "Elizabeth Bridget"),
    ("?OB[3]", "Robert"),
  )

  expect verdict_for("{written} <> 1843 AGED 70", "March", 8, given) == :confident
}

test "whoever a date is only a name for is shown, though it contradicts the best" {
  rows = ["Nathaniel,Pemberton,,1843-08,", "Ann,March,,1843-08,", "Ann,Marsh,,1843-08,"]
  finding = samples.finding_on("NATHANIEL PEMBERTON ANN MARCH 1843", rows)
  expect finding.candidates.map(shown => (shown.index, shown.conflict is none))
    == [(0, false), (1, true)]
}
