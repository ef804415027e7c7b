// Reads a line that the player typed, and spells a move so that it reads back.
import ./cloth { Cut, Dimensions, Side }

// An offcut is named by its label, in capitals. Whether there is such an offcut isn't known here.
pub type Command =
  | play(Request)
  | preview(Request)
  | value(label: Text)
  | cuts
  | undo
  | hint
  | look
  | help
  | quit
  | blank

// A move as the player types it. It may leave a choice of what to take, or be refused.
pub type Request =
  | cut(label: Text, Cut)
  | cut_to(label: Text, TypedSize)
  | pick_up(label: Text)
  | choose(Int)

// A size may have any number of digits. If a side is too long for an Int, there's only the text to
// refuse it by.
pub data TypedSize { text: Text, dimensions: Dimensions? }

// Two letters can label every square of the bolt. A line that starts with a longer word, such as
// "cut left 3", isn't the short form of a cut.
const longest_label = 2

// Returns none if the line isn't a command.
pub fn parse(line: Str) -> Command? {
  lowered = line.lower_ascii()
  words = lowered.words().list()
  match words {
    [] => :blank
    ["cuts"] => :cuts
    ["undo"] => :undo
    ["hint"] => :hint
    ["look"] => :look
    ["help"] | ["?"] => :help
    ["quit"] => :quit
    ["value", label] => :value(try parse_label(label))
    ["try", ..] => :preview(try parse_request(words[1..]))
    else => :play(try parse_request(words))
  }
}

fn parse_request(words: [Str]) -> Request? {
  match words {
    [number] => :choose(try number.to_int())
    ["take", label] => :pick_up(try parse_label(label))
    ["cut", label, side, depth] => parse_cut(label, side, depth)
    [label, side, depth] if label.size <= longest_label => parse_cut(label, side, depth)
    ["cut", label, size] => parse_cut_to(label, size)
    [label, size] if label.size <= longest_label => parse_cut_to(label, size)
    else => none
  }
}

fn parse_cut(label: Str, side: Str, depth: Str) -> Request? {
  :cut(try parse_label(label), Cut { side: try parse_side(side), depth: try depth.to_int() })
}

fn parse_cut_to(label: Str, size: Str) -> Request? {
  :cut_to(try parse_label(label), try parse_size(size))
}

fn parse_size(word: Str) -> TypedSize? {
  (before, after) = word.cut('x')
  width = try significant_digits(before)
  height = try significant_digits(try after)
  TypedSize { text: "{width}x{height}", dimensions: parse_dimensions(width, height) }
}

fn parse_dimensions(width: Str, height: Str) -> Dimensions? {
  Dimensions { width: try width.to_int(), height: try height.to_int() }
}

// Returns a number without its leading zeros, or none if the word isn't just digits.
fn significant_digits(word: Str) -> Str? {
  if word.is_empty() or not word.bytes.all(byte => byte.is_digit()) { return none }
  digits = word.trim_start_chars("0")
  if digits.is_empty() { "0" } else { digits }
}

fn parse_label(word: Str) -> Text? {
  if word.bytes.all(byte => byte.is_letter()) { word.upper_ascii() } else { none }
}

fn parse_side(word: Str) -> Side? {
  Side.all.first_where(side => word == side.name or word == side.name.first_bytes(1))
}

// Writes a move the way that the player would type it.
pub fn spell(label: Str, cut: Cut?) -> Text {
  if cut is some(line) { "cut {label} {line.side.name} {line.depth}" } else { "take {label}" }
}
