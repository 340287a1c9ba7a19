import sim

expect plain_text("\u{1b}[1;31merror\u{1b}(B\u{1b}[m:\tcafé\u{7}") == "error: café "
expect plain_text("\u{1b}]8;;https://a.example\u{1b}\\link\u{1b}]8;;\u{7}!") == "link!"
expect plain_text("\u{1b}]never ends") == "never ends"
expect plain_text("\u{1b}kerror\u{1b}[m") == "error"
expect plain_text("\u{1b}[3\u{0}1ma\u{1b}\terror") == "a error"
expect plain_text([0xff, 'a']) == "\u{fffd}a"

expect shows_nothing(each("", " \t", "\u{1b}[2K\u{1b}[1A", "\u{1b}7 \u{1b}8", "\u{1b}(B\u{8}\u{f}"))
expect not shows_nothing(each(" 7", "\u{1b}[K.", "\u{1b}]never ends", "\u{1b}ok", " é"))
expect not shows_nothing([' ', 0xff])

// The forms of escape sequence in ECMA-35 and ECMA-48, and the title that screen and tmux take.
type Sequence =
  | simple(intermediates: List<Intermediate>, final: Final)
  | control(parameters: List<Parameter>, intermediates: List<Intermediate>, final: ControlFinal)
  | string(Opener, contents: Text)
  | title_with_bell(contents: Text)

type Intermediate = u8 where 0x20 <= it <= 0x2f
type Parameter = u8 where 0x30 <= it <= 0x3f
type Final = u8 where 0x30 <= it <= 0x7e
type ControlFinal = u8 where 0x40 <= it <= 0x7e

table Opener | sign: Str {
  system     | "]"
  device     | "P"
  general    | "X"
  privacy    | "^"
  program    | "_"
  title      | "k"
}

fn Sequence.bytes(self) -> List<u8> {
  var bytes: List<u8> = [0x1b]
  match self {
    :simple(intermediates, final) => {
      for byte in intermediates { bytes.push(byte) }
      bytes.push(final)

      // These only open a sequence, so they get the shortest ending.
      if bytes[1] == '[' { bytes.push('m') }
      if "]PX^_k".has(bytes[1]) { bytes.extend("\u{1b}\\") }
    }
    :control(parameters, intermediates, final) => {
      bytes.push('[')
      for byte in parameters { bytes.push(byte) }
      for byte in intermediates { bytes.push(byte) }
      bytes.push(final)
    }
    :string(opener, contents) => bytes.extend("{opener.sign}{printable(contents)}\u{1b}\\")
    :title_with_bell(contents) => bytes.extend("]{printable(contents)}\u{7}")
  }

  bytes
}

fn printable(text: Str) -> Text { text.bytes.filter(byte => byte >= ' ').utf8_lossy() }

test "no part of any escape sequence is text, and it takes no text with it" (
  sequences: List<Sequence>,
) {
  codes = sequences.map(sequence => sequence.bytes()).join([])
  text = each("5 tests failed", "error", "[é]")
  expect plain_text(concat([codes, text, codes])) == text
  expect shows_nothing(codes) and not shows_nothing(concat([codes, text]))
  expect is_indented(concat([codes, " ", text])) and not is_indented(concat([codes, text]))
}

test "a sequence that's broken off isn't text, and doesn't take the next one's end" {
  start = "\u{1b}{each("", "[", "[31", "[?1;", "(", "]", "P", "_")}"
  expect plain_text("5{start}") == "5" and plain_text("{start}\u{1b}[0m5") == "5"
  expect plain_text("{start}échec") == "échec"
}

// Each is what follows an escape character.
const moving: [Str] = [
  "[A", "[2B", "[10C", "[D", "[E", "[1F", "[20G", "[H", "[3;7H", "[2I", "[L", "[M", "[S", "[T",
  "[Y", "[Z", "[5`", "[5a", "[5d", "[5e", "[3;7f", "[j", "[k", "[1;24r", "[u", "[?6h", "[?6l",
  "[?1048l", "[?1049h", "[?1049l", "6", "8", "9", "D", "E", "M", "c",
]

const staying: [Str] = [
  "[m",
  "[1;31m",
  "(B",
  "(A",
  "[K",
  "[2K",
  "[2J",
  "[3X",
  "[P",
  "[s",
  "7",
  "=",
  "H",
  "[?25l",
  "[>1u",
  "[2 q",
  "]0;A\u{7}",
]

type Stroke = write | space | move(u8) | stay(u8)

test "a code is a space just where it moves the cursor between two pieces of text" (
  strokes: List<Stroke>,
) {
  var line = "", expected = ""
  for index, stroke in strokes {
    line.add(match stroke {
      :write => "5"
      :space => " "
      :move(pick) => "\u{1b}{moving[pick % moving.size]}"
      :stay(pick) => "\u{1b}{staying[pick % staying.size]}"
    })

    is_between = strokes[..index].has(:write) and strokes[index..].has(:write)
    if stroke is :write { expected.add("5") }
    if stroke is :space or (stroke is :move(_) and is_between) { expected.add(" ") }
  }

  expect plain_text(line) == expected
}

test "each code that moves the cursor parts two numbers, and no other does" {
  for code in moving { expect plain_text("5\u{1b}{code}3") == "5 3" }
  for code in staying { expect plain_text("5\u{1b}{code}3") == "53" }
}

test "any bytes become text that's safe to print" (line: List<u8>) {
  expect not plain_text(line).chars.any(char => char.is_unsafe_to_print())
}

test "a leading timestamp is left out" {
  stamp = each("07:04:01", "[2027-01-09T07:04:01.123Z]", "2027/01/09 07:04:01", "Jan  9 07:04:01")
  expect words_of("{stamp} ready at 07:05:00") == ["ready", "at", "07:05:00"]
}

test "a time is left out in any of the usual forms" (hour: u8, minute: u8, second: u8) {
  clock = "{hour % 24}:{Int(minute % 60).zero_pad(2)}:{Int(second % 60).zero_pad(2)}"
  date = sim.one_of(["", "2027-01-09T", "2027-01-09-", "2027-01-09 ", "01/09/2027 ", "Jan 9 "])
  fraction = sim.one_of(["", ".5", ",123", ":123"])
  stamp = "{date}{clock}{fraction}{sim.one_of(["", "Z", "+01:00", "-0500"])}"
  expect words_of(each("{stamp} up", "{stamp}: up")) == ["up"]
}

// Any of the usual timestamps. A fraction after a comma has tests of its own.
fn some_timestamp() -> Text {
  date = sim.one_of(["", "2027-01-09T", "2027-01-09 ", "01/09/2027, ", "2027-01-09,"])
  fraction = sim.one_of(["", ".5", ":123"])
  stamp = "{date}07:04:01{fraction}{sim.one_of(["", "Z", "+01:00", "-0500", "+00"])}"
  sim.one_of([stamp, "[{stamp}]", "[2027-01-09][07:04:01]", "Jan  9 07:04:01"].map(it => copy it))
}

table Cell | text: Str {
  status   | "500"
  amount   | "-1.5"
  date     | "2027-01-10"
  word     | "done"
  quoted   | `"GET /a"`
  empty    | ""
}

test "a line is said as though it began after its timestamp's comma, or at the bracket" (
  cells: List<Cell>,
) {
  stamp = some_timestamp()
  row = "17,{cells.map(cell => cell.text).join(",")}"
  expect words_of("{stamp},{row}") == words_of(row)
  for cell in cells {
    expect words_of("{stamp}[{cell.text}] up") == words_of("[{cell.text}] up")
  }
}

test "a number is never dropped with a timestamp, whatever joins it on either side" (digit: u8) {
  stamp = some_timestamp()
  number = "{digit % 10}88"
  for sign in [",", "[", "]", "][", "-", "+", "/", "T", "Z", ",,", ":-"] {
    // The second comma keeps it from being a fraction.
    for line in ["{stamp}{sign}{number}, up", "{number}{sign}{stamp} up"] {
      expect words_of(line).any(word => word.contains(number))
    }
  }
}

expect words_of(each("07:04:01,200 up", "07:04:01,200Z,up", "[07:04:01,200] up")) == ["up"]
expect words_of("07:04:01,200,up") == ["200,up"] and words_of("07:04:01,200[a]") == ["[a]"]
expect words_of("07:04:01.5,200 up") == ["200", "up"] and words_of("07:04:01Z,200") == ["200"]
expect words_of("07:04:01, up") == ["up"] and words_of("07:04:01,") == ["07:04:01,"]
expect words_of("07:04:01Z,07:05:00 up") == ["07:05:00", "up"]
expect words_of("07:04:01,10.5 ms") == ["07:04:01,10.5", "ms"]
expect words_of("07:04:01-07:05:00 up") == ["07:04:01-07:05:00", "up"]

test "numbers with colons that aren't a time are kept" (a: u8, b: u8, c: u8, port_number: u16) {
  pairs = [a, b, c, a, b, c].map(byte => Int(byte % 100).zero_pad(2))
  word = each(
    "{a}.{b}.{c}.1:{port_number}:",
    "{a}.{b}.{c}.1:{port_number}-{c}.{b}.{a}.1:80",
    "[::{a}]:{port_number}",
    "::{a}",
    "2001:{a}:{b}::{c}",
    "{a}:{b}:",
    pairs.join(":"),
  )

  expect words_of("{word} up") == [word[..], "up"]
}

expect words_of("07:04:01") == ["07:04:01"]
expect words_of("10.0.0.2:6379: refused") == ["10.0.0.2:6379:", "refused"]
expect words_of("12:5: unused") == ["12:5:", "unused"]
expect words_of("404 12:30 2027-01-09") == ["404", "12:30", "2027-01-09"]
expect words_of(`{"level":"info","n":1,000}`) == [`{"level":"info",`, `"n":1,000}`]

expect begins_with_words("Server: up", "server") and begins_with_words("api out", "api out")
expect not begins_with_words("servers up", "server") and not begins_with_words("api", "api out")

expect shorten("/home/ann/app/src/main.c:12:3:") == "main.c:12:3:"
expect shorten("‘src/naïve.c’") == "‘naïve.c’"
expect shorten("(from=/a/b.txt,to=../c/d)") == "(from=b.txt,to=d)"
expect shorten("/api/v1/users/17") == "users/17"
expect shorten("/var/cache/apt/") == "apt/"
expect shorten("https://a.example:8080/pool/main/x.deb") == "a.example:8080/x.deb"
expect shorten("url=http://a.example/b/c") == "url=a.example/c"
expect shorten("http://a.example") == "http://a.example" and shorten("://") == "://"
expect shorten("[======>") == "[=>"
expect shorten("3.5MB/10.0MB") == "3.5MB/10.0MB"
expect shorten("http://a.example/api/login?next=/home") == "a.example/login?next=/home"
expect shorten("█████") == "█"

test "what only looks like a path or a rule is left alone" {
  word = each("3/10", "01/09/2027", "1.2MB/s", "HTTP/1.1", "pass/fail/skip", "/", "100000", "a...")
  expect shorten(word) == word
}

type Amounts = List<(u8, u8)> where 2 <= it.size <= 5

test "amounts with slashes between them are all kept" (amounts: Amounts) {
  unit = each("", "s", "ms", "MB", "GiB")
  parts = amounts.map(((whole, part)) => "{whole}{if part == 0 { "" } else { ".{part}" }}{unit}")
  word = "{each("", "~", "used=")}{parts.join("/")}"
  expect shorten(word) == word
}

table Piece | written: Str                         | short: Str {
  path      | "/src/app/a.c"                       | "a.c"
  url       | "https://a.example:80/api/my%20page" | "a.example:80/my%20page"
  host      | "http://b.example"                   | "http://b.example"
  pair      | "disk/full"                          | "disk/full"
}

test "each path or URL in a word is shortened by itself" (pieces: List<Piece>) {
  sign = each(",", "|", "?next=", "\":\"")
  expect shorten(pieces.map(piece => piece.written).join(sign))
    == pieces.map(piece => piece.short).join(sign)
}

test "shortening never lengthens a word or removes it" (word: Text) {
  expect shorten(word).size <= word.size and shorten(word).is_empty() == word.is_empty()
}

expect is_indented(each(" a", "\ta", "\u{1b}[0m\u{1b}[31m a"))
expect not is_indented(each("", "a b", "\u{1b}[31ma", "\u{7}a", "\u{c}a", "\u{a0}a"))
