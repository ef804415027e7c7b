import ./cloth { bolt_height, bolt_width }
import ./picture

test "a cut can be written in full or in short, in any case" {
  line = each("cut B left 3", "b l 3", "  CUT b  Left\t3 ", "B left 3")
  expect parse(line) == :play(:cut("B", Cut { side: :left, depth: 3 }))
}

fn cut_to(label: Str, width: Int, height: Int) -> Command {
  size = TypedSize { text: "{width}x{height}", dimensions: Dimensions { width, height } }
  :play(:cut_to(label, size))
}

test "a cut by size can be written in full or in short, in any case" {
  line = each("cut B 6x2", "b 6x2", "  CUT b\t6X2 ", "B 06x0000000000000000000002")
  expect parse(line) == cut_to("B", 6, 2)
}

test "a size is read with its width first, even if no piece could have it" (w: Size, h: Size) {
  expect parse("b {w}x{h}") == cut_to("B", w, h)
}

test "a size that's too long for an Int is still a size" {
  text = each("99999999999999999999x2", "0x9223372036854775808")
  expect parse("b {text}") == :play(:cut_to("B", TypedSize { text, dimensions: none }))
}

test "a size is digits, x and digits, and nothing else" {
  sizes = "6x,x2,x,6,-6x2,+6x2,6x-2,6x+2,3x3@,5x2↔,6x2x1,6xx2,6 x 2,6x 2,6 x2,6×2,1.5x2,1_0x2,６x2"
  size = each(sizes.split(',').list())
  expect parse("{each("b", "cut b", "try b")} {size}") is none
}

test "any move can follow try" {
  line = each("cut B left 3", "b l 3", "cut B 6x2", "b 6x2", "take aa", "2")
  some(:play(request)) = parse(line) else panic("not a move")
  expect parse("{each("try", " TRY\t")} {line}") == :preview(request)
}

test "the other commands" {
  expect parse("take aa") == :play(:pick_up("AA"))
  expect parse("value c") == :value("C")
  expect parse("2") == :play(:choose(2))
  expect parse("cuts") == :cuts and parse("undo") == :undo
  expect parse("hint") == :hint and parse("look") == :look and parse("quit") == :quit
  expect parse(each("help", "?")) == :help
  expect parse(each("", "  ")) == :blank
}

test "anything else isn't a command" {
  line = each(
    "sew",
    "take",
    "take 1",
    "take é",
    "cuts A",
    "undo 2",
    "try",
    "try hint",
    "try value A",
    "try try a l 3",
    "try left 3",
    "6x2",
    "cut 6x2",
    "take 6x2",
    "take B 6x2",
    "1 6x2",
    "cut A left 6x2",
    "cut A left",
    "cut A up 3",
    "cut A left 1.5",
    "cut A left 3 4",
    "cut A left 99999999999999999999",
  )

  expect parse(line) is none
}

test "a move that's spelled out reads back" (cut: Cut?) {
  expected: Request = if cut is some(line) { :cut("AB", line) } else { :pick_up("AB") }
  expect parse(spell("AB", cut)) == :play(expected)
}

// Says which word a line needs to begin with, to be this command in full.
fn first_word(command: Command) -> Str? {
  match command {
    :play(:cut(_, _) | :cut_to(_, _)) => "cut"
    :play(:pick_up(_)) => "take"
    :value(_) => "value"
    :preview(_) => "try"
    :cuts => "cuts"
    :undo => "undo"
    :hint => "hint"
    :look => "look"
    :help => "help"
    :quit => "quit"
    :play(:choose(_)) | :blank => none
  }
}

test "a line that begins with a command's word is that command, about the offcut after it" {
  first = each("cut", "take", "value", "cuts", "try", "undo", "hint", "look", "help", "quit")
  words = ["", "a", "b", "ab", "left", "top", "3", "6x2", "cut", "take"]
  rest = "{each(words)} {each(words)} {each(words)}"
  command = parse("{first} {rest}") else return

  expect first_word(command) == first
  if command is :play(:cut(label, _) | :cut_to(label, _) | :pick_up(label)) | :value(label) {
    expect rest.upper_ascii().words().first() == label
  }
}

test "every label that the table could have is read, in full or in short" {
  label = picture.label(each(0..bolt_width * bolt_height))
  cut = Request.cut(label, Cut { side: :top, depth: 2 })
  expect parse("cut {label} top 2") == :play(cut) and parse("{label} t 2") == :play(cut)
  expect parse("{each("cut ", "")}{label} 6x2") == cut_to(label, 6, 2)
  expect parse("take {label}") == :play(:pick_up(label))
  expect parse("value {label}") == :value(label)
}
