const header = "given,surname,born,died,age\n"

// All that's kept of a row.
data Listed { id: Text, names: (Text, Text), entry: Entry }

fn entries_of(text: Str, part_size: Size = 1 << 16) -> List<Listed> {
  register = parse_in_parts(text, part_size)
  List.filled_by(register.rows.size, at => {
    row = register.rows[at]
    Listed {
      id: register.id(at),
      names: (register.given_names[row.given].text, register.surnames[row.surname].text),
      entry: register.entry(at),
    }
  })
}

pub fn with_death(take register: Register, index: Size, died: Date) -> Register {
  var rows = register.rows
  rows[index].died = PackedDate.of(died)
  Register { ..register, rows }
}

test "columns are found by name, and others are ignored" {
  entries = entries_of(
    "Plot, Surname ,DIED,given,id\n7,O'Neill,1843-03,\"Zoë, Ann\",B1\n,,,,\n8,Fox,1850,,"
  )
  expect entries == [
    Listed {
      id: "B1",
      names: ("Zoë, Ann", "O'Neill"),
      entry: Entry {
        given: alphabet.spell("ZOE ANN"),
        surname: alphabet.spell("ONEILL"),
        life: Life { died: Date { year: 1843, month: 3 } },
      },
    },
    Listed {
      id: "line 4",
      names: ("", "Fox"),
      entry: Entry {
        given: [],
        surname: ['F', 'O', 'X'],
        life: Life { died: Date { year: 1850 } },
      },
    },
  ]
}

test "columns that are ignored may share a name, but those that are read may not" {
  for other in ["notes", "Notes ", "", " "] {
    expect entries_of("given,notes,surname,{other},died,{other}\nA,x,B,y,1843,z")
      == entries_of("given,surname,died\nA,B,1843")
  }

  for column in ["id", "given", "surname", "born", "died", "age"] {
    expect parse("{column.upper_ascii()},id,{header}") fails BadRegister { line: 1, .. }
  }
}

test "a birth is known from its date, or else from the age" {
  rows = "A,B,1700-02-29,1743,40\nA,B,,1743,40\nA,B,,1743,"
  lives = entries_of("{header}{rows}").map(listed => listed.entry.life)
  expect lives.map(life => life.birth_years()) == [(1700, 1700), (1702, 1703), none]
  expect lives[0].born == Date { year: 1700, month: 2, day: 29 }
}

test "a bad row is refused, with its line" {
  (row, start) = each(
    ("A,,,1843,", "surname is empty"),
    ("J?hn,B,,1843,", "given has '?'"),
    ("A,Иванов,,1843,", "surname has 'И'"),
    ("A,B,,,", "died needs"),
    ("A,B,,1843-02-29,", "died isn't a date"),
    ("A,B,,1843-13,", "died isn't a date"),
    ("A,B,,43,", "died isn't a date"),
    ("A,B,3/4/1790,1843,", "born isn't a date"),
    ("A,B,1844,1843,", "born is after"),
    ("A,B,1843-03-04,1843-03-03,", "born is after"),
    ("A,B,,1843,-1", "age isn't"),
    ("A,B,,1843,3 months", "age isn't"),
    ("A,B", ""),
  )

  expect parse("{header}A,B,1843-03,1843,0\n{row}") fails BadRegister { line: 3, .. }
  _ = parse("{header}{row}") catch e {
    expect e.message.starts_with(start)
    Register {}
  }
}

expect parse("given,surname\n") fails BadRegister {
  line: 1,
  message: "there's no column called died",
}

table Line     | text: Str {
  plain        | "John,Fox,,1843-03-27,67\n"
  same_surname | " Ann ,Fox,1790,1850,\r\n"
  quoted       | "\"Zoë\nAnn\",\"O\"\"Neill\",,1843-03,\n"
  marked       | "\u{feff},,,,\n"
  blank        | "\n"
  blank_cells  | ",, ,,\n"
}

table Fault    | text: Str {
  short        | "A,B\n"
  long         | "A,B,,1843,,\n"
  unended      | "A,B,,1843,"
  stray_quote  | "A\"B,C,,1843,\n"
  stray_return | "A\rB,C,,1843,\n"
  marked_name  | "\u{feff}A,B,,1843,\n"
  bad_date     | "A,B,,43,\n"
}

fn outcome(text: Str, part_size: Size) -> (List<Listed>, BadRegister?) {
  (entries_of(text, part_size) catch e { return ([], e) }, none)
}

test "a file reads the same in parts as it does whole" (
  blank_lines: u8,
  before: List<Line>,
  fault: Fault?,
  after: List<Line>,
  part_size: u8,
) {
  text = "\n".repeat(blank_lines % 8)
    + header
    + before.map(line => line.text).join("")
    + (fault?.text else "")
    + after.map(line => line.text).join("")
  expect outcome(text, 1 + part_size % 64) == outcome(text, text.size + 1)
}
