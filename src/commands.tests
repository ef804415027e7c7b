test "a cut can be written in full or in short, in any case" {
  line = each("cut B left 3", "b l 3", "  CUT b  Left\t3 ", "B left 3")
  expect parse(line) == :cut("B", Cut { side: :left, depth: 3 })
}

test "the other commands" {
  expect parse("take aa") == :pick_up("AA")
  expect parse("value c") == :value("C")
  expect parse("2") == :choose(2)
  expect parse("hint") == :hint and parse("look") == :look and parse("quit") == :quit
  expect parse(each("help", "?")) == :help
  expect parse(each("", "  ")) == :blank
}

test "anything else isn't a command" {
  line = each(
    "sew",
    "take",
    "take 1",
    "take é",
    "cut A left",
    "cut A up 3",
    "cut A left 1.5",
    "cut A left 3 4",
    "cut A left 99999999999999999999",
  )

  expect parse(line) is none
}

test "a move that's spelled out reads back" (cut: Cut?) {
  expected: Command = if cut is some(line) { :cut("AB", line) } else { :pick_up("AB") }
  expect parse(spell("AB", cut)) == expected
}
