expect plain_text("\u{1b}[1;31merror\u{1b}(B\u{1b}[m:\tcafé\u{7}") == "error: café "
expect plain_text("\u{1b}]8;;https://a.example\u{1b}\\link\u{1b}]8;;\u{7}!") == "link!"
expect plain_text("\u{1b}]never ends") == "never ends"
expect plain_text("\u{1b}kerror\u{1b}[m") == "error"
expect plain_text("\u{1b}[3\u{0}1ma\u{1b}\terror") == "a error"
expect plain_text([0xff, 'a']) == "\u{fffd}a"

expect shows_nothing(each("", " \t", "\u{1b}[2K\u{1b}[1A", "\u{1b}7 \u{1b}8", "\u{1b}(B\u{8}\u{f}"))
expect not shows_nothing(each(" 7", "\u{1b}[K.", "\u{1b}]never ends", "\u{1b}ok", " é"))
expect not shows_nothing([' ', 0xff])

// The forms of escape sequence in ECMA-35 and ECMA-48, and the title that screen and tmux take.
type Sequence =
  | simple(intermediates: List<Intermediate>, final: Final)
  | control(parameters: List<Parameter>, intermediates: List<Intermediate>, final: ControlFinal)
  | string(Opener, contents: Text)
  | title_with_bell(contents: Text)

type Intermediate = u8 where 0x20 <= it <= 0x2f
type Parameter = u8 where 0x30 <= it <= 0x3f
type Final = u8 where 0x30 <= it <= 0x7e
type ControlFinal = u8 where 0x40 <= it <= 0x7e

table Opener | sign: Str {
  system     | "]"
  device     | "P"
  general    | "X"
  privacy    | "^"
  program    | "_"
  title      | "k"
}

fn Sequence.bytes(self) -> List<u8> {
  var bytes: List<u8> = [0x1b]
  match self {
    :simple(intermediates, final) => {
      for byte in intermediates { bytes.push(byte) }
      bytes.push(final)

      // These only open a sequence, so they get the shortest ending.
      if bytes[1] == '[' { bytes.push('m') }
      if "]PX^_k".has(bytes[1]) { bytes.extend("\u{1b}\\") }
    }
    :control(parameters, intermediates, final) => {
      bytes.push('[')
      for byte in parameters { bytes.push(byte) }
      for byte in intermediates { bytes.push(byte) }
      bytes.push(final)
    }
    :string(opener, contents) => bytes.extend("{opener.sign}{printable(contents)}\u{1b}\\")
    :title_with_bell(contents) => bytes.extend("]{printable(contents)}\u{7}")
  }

  bytes
}

fn printable(text: Str) -> Text { text.bytes.filter(byte => byte >= ' ').utf8_lossy() }

test "no part of any escape sequence is text, and it takes no text with it" (
  sequences: List<Sequence>,
) {
  codes = sequences.map(sequence => sequence.bytes()).join([])
  text = each("5 tests failed", "error", "[é]")
  expect plain_text(concat([codes, text, codes])) == text
  expect shows_nothing(codes) and not shows_nothing(concat([codes, text]))
  expect is_indented(concat([codes, " ", text])) and not is_indented(concat([codes, text]))
}

test "a sequence that's broken off isn't text, and doesn't take the next one's end" {
  start = "\u{1b}{each("", "[", "[31", "[?1;", "(", "]", "P", "_")}"
  expect plain_text("5{start}") == "5" and plain_text("{start}\u{1b}[0m5") == "5"
  expect plain_text("{start}échec") == "échec"
}

// Each is what follows an escape character.
const moving: [Str] = [
  "[A", "[2B", "[10C", "[D", "[E", "[1F", "[20G", "[H", "[3;7H", "[2I", "[L", "[M", "[S", "[T",
  "[Y", "[Z", "[5`", "[5a", "[5d", "[5e", "[3;7f", "[j", "[k", "[1;24r", "[u", "[?6h", "[?6l",
  "[?1048l", "[?1049h", "[?1049l", "6", "8", "9", "D", "E", "M", "c",
]

const staying: [Str] = [
  "[m",
  "[1;31m",
  "(B",
  "(A",
  "[K",
  "[2K",
  "[2J",
  "[3X",
  "[P",
  "[s",
  "7",
  "=",
  "H",
  "[?25l",
  "[>1u",
  "[2 q",
  "]0;A\u{7}",
]

type Stroke = write | space | move(u8) | stay(u8)

test "a code is a space just where it moves the cursor between two pieces of text" (
  strokes: List<Stroke>,
) {
  var line = "", expected = ""
  for index, stroke in strokes {
    line.add(match stroke {
      :write => "5"
      :space => " "
      :move(pick) => "\u{1b}{moving[pick % moving.size]}"
      :stay(pick) => "\u{1b}{staying[pick % staying.size]}"
    })

    is_between = strokes[..index].has(:write) and strokes[index..].has(:write)
    if stroke is :write { expected.add("5") }
    if stroke is :space or (stroke is :move(_) and is_between) { expected.add(" ") }
  }

  expect plain_text(line) == expected
}

test "each code that moves the cursor parts two numbers, and no other does" {
  for code in moving { expect plain_text("5\u{1b}{code}3") == "5 3" }
  for code in staying { expect plain_text("5\u{1b}{code}3") == "53" }
}

test "any bytes become text that's safe to print" (line: List<u8>) {
  expect not plain_text(line).chars.any(char => char.is_unsafe_to_print())
}

expect is_indented(each(" a", "\ta", "\u{1b}[0m\u{1b}[31m a"))
expect not is_indented(each("", "a b", "\u{1b}[31ma", "\u{7}a", "\u{c}a", "\u{a0}a"))
