import ./samples

fn forms(row: Str, role: Role) -> Text {
  Wordings.of(samples.entry(row)).phrases(role).map(phrase => alphabet.text_of(phrase)).join(",")
}

expect forms("William,Fox,,1843,", :given) == "WILLIAM,WM,WILLM,W"
expect forms("Mary Jo B,Fox,,1843,", :given) == "MARY JO B,MARY J B,MARY,M JO B,M J B,M"
expect forms(",Fox,,1843,", :given) == ""
expect forms("A,McKay,,1843,", :surname) == "MCKAY,MACKAY"
expect forms("A,Mac,,1843,", :surname) == "MAC,MC"
expect forms("A,B,,1843-09-22,", :death_day) == "22,22ND"
expect forms("A,B,,1843-05-01,", :death_month) == "MAY,1ST OF MAY,1ST DAY OF MAY"
expect forms("A,B,,1843-09-12,", :death_day_after) == "12,12TH"
expect forms("A,B,,1843-09,", :death_month) == "SEPTEMBER,SEP,SEPT,SEPR"
expect forms("A,B,,1843-09-12,", :death_numbers) == "12 9,9 12,12 09"
expect forms("A,B,1790-05,1843,52", :birth_year) == "1790,MDCCXC"
expect forms("A,B,,1843,52", :birth_year) == "1791,1790"
expect forms("A,B,,1843,52", :age) == "52,53RD"
expect forms("A,B,1790,1843,", :age) == "53,52,53RD,54TH"
expect forms("A,B,,1843,", :birth_year) == ""

test "every entry has the stock words, so they favor nobody" (role: Role) {
  own = Wordings.of(samples.entry("A,B,,1843,"))
  expect Wordings.of_nobody().phrases(role).all(phrase => own.phrases(role).has(phrase))
}
