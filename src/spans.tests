// Where a row is cut, and so where each dimension ends.
import ./dimensions { described }
import ./printed { forces_of }

test "an arrow ends at the tick that its head touches or is a space from, or else at the head" {
  expect described([each("|<- 2 m -->|", "|<<-|2 m->>|", "<-+ 2 m --->   |")]) == "0-11: 2"
  expect described(["<|--|2 m--|>"]) == "1-10: 2"
  expect described([each("| <- 2 m -> |", "| <<-2 m->> |", "+ <|-2 m-|> +")]) == "0-12: 2"
  expect described([each("|  <- 2 m ->  |", " |-<- 2 m ->-|", " |A<- 2 m ->B|")]) == "3-11: 2"
  expect described(["|<- 2 m --><- 3 m -->|"]) == "0-10: 2, 10-21: 3"
}

test "a tick in a plain line ends it" {
  expect described(["|      |  6 m     |", each("|------|----------|", "+------+----------+")])
    == "7-18: 6"
  expect described(["|------|- 6 m ----|"]) == "7-18: 6"
}

test "one head is enough from a tick to the next, and heads may point in from outside" {
  expect described([each("|- 2 m ->|- 4 m ->|", "|- 2 m --|- 4 m ->|")]) == "0-9: 2, 9-18: 4"
  expect described(["|<- 2 m -|   |- 4 m ->|"]) == "0-9: 2, 13-22: 4"
  expect described([each("-->|1 m|<--", "|->|1 m|<-|")]) == "3-7: 1"
}

test "an extension line that crosses a dimension doesn't end it" {
  expect forces_of(printed.ten_kn_on_bare_beam, [
    "  ^       |           o",
    "  |<------|- 6 m ---->|",
    "  |       |           |",
    "  |<-2 m->|           |",
  ]) == printed.forces_for_ten_kn
}

test "a dimension ends at its arrowhead, short of the next extension line" {
  expect forces_of(printed.ten_kn_on_bare_beam, [
    "  ^                   o",
    "  |<-2 m-->           |",
    "  |<------ 6 m ------>|",
  ]) == printed.forces_for_ten_kn
  expect forces_of(printed.ten_kn_on_bare_beam, [
    "  ^                   o",
    "  |<-2 m-->           |",
  ]) == ["pin     at 0 m   6 kN up", "roller  at 5 m*  4 kN up"]
  expect forces_of(printed.ten_kn_on_bare_beam, [
    "  ^                   o",
    "  |       <--- 3 m -->|",
  ]) == ["pin     at 0 m*  6 kN up", "roller  at 5 m   4 kN up"]
}
