fn labels_of(text: Str) -> List<Text> { parse(text).labels.map(label => label.text) }

fn refusal_of(text: Str) -> Text {
  _ = parse(text) catch e { return "{e}" }
  "accepted"
}

test "a label is a name, a quantity or both" {
  expect labels_of("A  10 kN  2kN/m  P1 = .5 t  full cabin 8 kN  V: 1/3 kN")
    == ["A", "10 kN", "2kN/m", "P1 = .5 t", "full cabin 8 kN", "V: 1/3 kN"]
  expect parse("L = 2.5 m").labels[0].quantity
    == Quantity { amount: fraction.of(5, 2), unit: :length(:meter) }
}

test "a label's name is all that's before its number, without a closing = or :" {
  labels = parse("A  10 kN  P1 = .5 t  W=6kN  full cabin 8 kN  V: 1/3 kN  grip B2 : 3 t").labels
  expect labels.map(label => label.name) == ["A", "", "P1", "W", "full cabin", "V", "grip B2"]
}

test "letters that draw aren't names" {
  expect labels_of("vvv valve v V 5 kN v o oo Δ") == ["valve", "5 kN"]
  expect labels_of("A ====== B") == ["A", "B"]
  expect labels_of("|<-3 m->|") == ["3 m"]
}

test "columns are counted as a terminal shows them" {
  expect parse(each("abcd v", "缆车 ↓", "cafe\u{301} v")).has(Cell { row: 0, column: 5 }, :down)
}

test "a line of notes is skipped, and keeps its number" {
  expect parse("  # Tower 4, see p. 12\r\nv").strokes
    == Map.of_pairs([(Cell { row: 1, column: 0 }, :down)])
}

test "what can't be read is refused, with its place" {
  expect refusal_of("\n  10") == "line 2, column 3: 10 needs a unit such as m, kN or kN/m"
  expect refusal_of("5 kNm")
    == "line 1, column 1: 5 needs a unit such as m, kN or kN/m, not \"kNm\""
  expect refusal_of("1,5 kN") == "line 1, column 1: 1 needs a unit such as m, kN or kN/m"
  expect refusal_of("1.2.3 m") == "line 1, column 1: \"1.2.3\" isn't a number"
  expect refusal_of("5 kN {each("m", "per m", "each")}")
    == "line 1, column 1: a word follows 5 kN: put a name before its number"
  expect refusal_of("v\tv").starts_with("line 1, column 2: a tab has no fixed width")
  expect refusal_of("v ?").starts_with("line 1, column 3: '?' isn't part of a sketch")
}

test "a name doesn't take the first digits of its number" {
  expect refusal_of("W2.5 kN")
    == "line 1, column 1: \"W2\" runs into a number: put a space or = after a name"
}

test "a quantity that's run into a name isn't dropped as part of that name" {
  label = each("P10 kN", "P10kN", "full cabin8 t", "L6 m")
  expect refusal_of(label)
    == "line 1, column 1: \"{label}\" runs into a number: put a space or = after a name"
  expect labels_of("P10  R1a  P1 in cabin 5 kN") == ["P10", "R1a", "P1 in cabin 5 kN"]
}

test "a fraction that has lost its top isn't read as a whole number" {
  expect refusal_of("|--/3 m--|") == "line 1, column 4: this / has no number before it, as 10/3 has"
}
