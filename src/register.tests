const header = "given,surname,born,died,age\n"

test "columns are found by name, and others are ignored" {
  entries =
    parse("Plot, Surname ,DIED,given,id\n7,O'Neill,1843-03,\"Zoë, Ann\",B1\n,,,,\n8,Fox,1850,,")
  expect entries == [
    Entry {
      id: "B1",
      name: "Zoë, Ann O'Neill",
      given: alphabet.spell("ZOE ANN"),
      surname: alphabet.spell("ONEILL"),
      died: Date { year: 1843, month: 3 },
    },
    Entry {
      id: "line 4",
      name: "Fox",
      given: [],
      surname: ['F', 'O', 'X'],
      died: Date { year: 1850 },
    },
  ]
}

test "a birth is known from its date, or else from the age" {
  entries = parse("{header}A,B,1700-02-29,1743,40\nA,B,,1743,40\nA,B,,1743,")
  expect entries.map(entry => entry.birth_years()) == [(1700, 1700), (1702, 1703), none]
  expect entries[0].born?.text() == "29 February 1700"
}

test "a bad row is refused, with its line" {
  (row, start) = each(
    ("A,,,1843,", "surname is empty"),
    ("J?hn,B,,1843,", "given has '?'"),
    ("A,Иванов,,1843,", "surname has 'И'"),
    ("A,B,,,", "died needs"),
    ("A,B,,1843-02-29,", "died isn't a date"),
    ("A,B,,1843-13,", "died isn't a date"),
    ("A,B,,43,", "died isn't a date"),
    ("A,B,3/4/1790,1843,", "born isn't a date"),
    ("A,B,1844,1843,", "born is after"),
    ("A,B,1843-03-04,1843-03-03,", "born is after"),
    ("A,B,,1843,-1", "age isn't"),
    ("A,B,,1843,3 months", "age isn't"),
    ("A,B", ""),
  )

  expect parse("{header}A,B,1843-03,1843,0\n{row}") fails BadRegister { line: 3, .. }
  _ = parse("{header}{row}") catch e {
    expect e.message.starts_with(start)
    []
  }
}

expect parse("given,surname\n") fails BadRegister {
  line: 1,
  message: "there's no column called died",
}
