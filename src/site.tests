const header = "name,east,north,depth\n"

fn refusal(text: Str) -> Text {
  _ = parse(text) catch e { return e.message() }
  "accepted"
}

test "a list gives each instrument's name and place" {
  expect parse("{header}ridge-1, -120.5, 4000, 900\r\nVent_2,0,0,0\n") == [
    Entry { name: "ridge-1", east: -120.5, north: 4000.0, depth: 900.0 },
    Entry { name: "Vent_2", east: 0.0, north: 0.0, depth: 0.0 },
  ]
}

test "a bad row is refused by its line" {
  row = each("../a,0,0,0", ",0,0,0", "a,NaN,0,0", "a,0,1e99,0", "a,0,0,-1", "a,east,0,0", "a,0,0")
  expect refusal("{header}ok,0,0,0\n{row}\n").contains("line 3")
}

test "a list has from 1 to 256 instruments, with different names" {
  expect refusal(header) == "no instruments are listed"
  expect refusal("{header}a,0,0,0\nA,1,1,1\n") == "A is listed twice"

  full = header + List.filled_by(256, i => "n{i},0,0,0\n").join("")
  expect parse(full).size == 256
  expect refusal("{full}extra,0,0,0\n") == "a modem can address at most 256 instruments"
}

test "a bad name is refused for its length, or else for its letters" {
  expect refusal("{header}{each("a", "é").repeat(248)},0,0,0\n")
    == "name: may have at most 247 characters, on line 2"
  expect refusal("{header}{"é".repeat(247)},0,0,0\n")
    == "name: may only have letters, digits, - and _, on line 2"
}

test "the message for a long name gives the limit that the saved folder sets" {
  expect refusal("{header}{"a".repeat(max_name_size + 1)},0,0,0\n")
    .contains("at most {max_name_size} characters")
}
