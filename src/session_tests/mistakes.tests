// Lines that are refused.
import ../session { is_same, with_a_strip }

table Mistake | line: Str      | answer: Str {
  nonsense    | "sew it"       | "That isn't a command. Try \"cut A left 3\", or \"help\"."
  no_offcut   | "cut Q left 1" | "There's no offcut Q on the table."
  no_value    | "value Q"      | "There's no offcut Q on the table."
  on_the_edge | "b l 5"        | "B is 5x9, so that cut would miss it. Leave some cloth on both sides."
  negative    | "b t -1"       | "B is 5x9, so that cut would miss it. Leave some cloth on both sides."
  no_fit      | "take b"       | "B is 5x9, and doesn't fit any of your orders as it lies."
  no_source   | "q 0x2"        | "There's no offcut Q on the table."
  own_size    | "b 5x9"        | "B is 5x9, and doesn't fit any of your orders as it lies."
  too_wide    | "b 6x9"        | "B is 5x9, so it can't be cut to 6x9."
  too_tall    | "B 5X10"       | "B is 5x9, so it can't be cut to 5x10."
  turned      | "b 9x5"        | "B is 5x9, so it can't be cut to 9x5."
  no_height   | "b 05x00"      | "B is 5x9, so it can't be cut to 5x0."
  no_undo     | "undo"         | "There's no move to take back."
  no_choice   | "1"            | "There's no choice 1.\nYour cut?"
}

test "a mistake is explained, and doesn't cost the turn" {
  mistake = each(Mistake.all)
  var sitting = with_a_strip()
  expect sitting.respond(mistake.line).join("\n") == mistake.answer
  expect is_same(sitting, with_a_strip())
}

test "trying a move that would be refused gets the same refusal" {
  mistake = each(Mistake.all.filter(mistake => mistake is not :no_value | :no_undo))
  var sitting = with_a_strip()
  expect sitting.respond("try {mistake.line}").join("\n") == mistake.answer
  expect is_same(sitting, with_a_strip())
}

test "a cut that lacks its offcut or its side gets an example of a whole one" {
  var sitting = with_a_strip()
  expect sitting.respond(each("cut left 3", "cut b 3", "take top 2")) == [Mistake.nonsense.answer]
}
