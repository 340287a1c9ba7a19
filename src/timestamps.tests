import sim
import ./wording { words_of }

test "a leading timestamp is left out" {
  stamp = each("07:04:01", "[2027-01-09T07:04:01.123Z]", "2027/01/09 07:04:01", "Jan  9 07:04:01")
  expect words_of("{stamp} ready at 07:05:00") == ["ready", "at", "07:05:00"]
}

test "a time is left out in any of the usual forms" (hour: u8, minute: u8, second: u8) {
  clock = "{hour % 24}:{Int(minute % 60).zero_pad(2)}:{Int(second % 60).zero_pad(2)}"
  date = sim.one_of(["", "2027-01-09T", "2027-01-09-", "2027-01-09 ", "01/09/2027 ", "Jan 9 "])
  fraction = sim.one_of(["", ".5", ",123", ":123"])
  stamp = "{date}{clock}{fraction}{sim.one_of(["", "Z", "+01:00", "-0500"])}"
  expect words_of(each("{stamp} up", "{stamp}: up")) == ["up"]
}

// Any of the usual timestamps. A fraction after a comma has tests of its own.
fn some_timestamp() -> Text {
  date = sim.one_of(["", "2027-01-09T", "2027-01-09 ", "01/09/2027, ", "2027-01-09,"])
  fraction = sim.one_of(["", ".5", ":123"])
  stamp = "{date}07:04:01{fraction}{sim.one_of(["", "Z", "+01:00", "-0500", "+00"])}"
  sim.one_of([stamp, "[{stamp}]", "[2027-01-09][07:04:01]", "Jan  9 07:04:01"].map(it => copy it))
}

table Cell | text: Str {
  status   | "500"
  amount   | "-1.5"
  date     | "2027-01-10"
  word     | "done"
  quoted   | `"GET /a"`
  empty    | ""
}

test "a line is said as though it began after its timestamp's comma, or at the bracket" (
  cells: List<Cell>,
) {
  stamp = some_timestamp()
  row = "17,{cells.map(cell => cell.text).join(",")}"
  expect words_of("{stamp},{row}") == words_of(row)
  for cell in cells {
    expect words_of("{stamp}[{cell.text}] up") == words_of("[{cell.text}] up")
  }
}

test "a number is never dropped with a timestamp, whatever joins it on either side" (digit: u8) {
  stamp = some_timestamp()
  number = "{digit % 10}88"
  for sign in [",", "[", "]", "][", "-", "+", "/", "T", "Z", ",,", ":-"] {
    // The second comma keeps it from being a fraction.
    for line in ["{stamp}{sign}{number}, up", "{number}{sign}{stamp} up"] {
      expect words_of(line).any(word => word.contains(number))
    }
  }
}

expect words_of(each("07:04:01,200 up", "07:04:01,200Z,up", "[07:04:01,200] up")) == ["up"]
expect words_of("07:04:01,200,up") == ["200,up"] and words_of("07:04:01,200[a]") == ["[a]"]
expect words_of("07:04:01.5,200 up") == ["200", "up"] and words_of("07:04:01Z,200") == ["200"]
expect words_of("07:04:01, up") == ["up"] and words_of("07:04:01,") == ["07:04:01,"]
expect words_of("07:04:01Z,07:05:00 up") == ["07:05:00", "up"]
expect words_of("07:04:01,10.5 ms") == ["07:04:01,10.5", "ms"]
expect words_of("07:04:01-07:05:00 up") == ["07:04:01-07:05:00", "up"]

test "numbers with colons that aren't a time are kept" (a: u8, b: u8, c: u8, port_number: u16) {
  pairs = [a, b, c, a, b, c].map(byte => Int(byte % 100).zero_pad(2))
  word = each(
    "{a}.{b}.{c}.1:{port_number}:",
    "{a}.{b}.{c}.1:{port_number}-{c}.{b}.{a}.1:80",
    "[::{a}]:{port_number}",
    "::{a}",
    "2001:{a}:{b}::{c}",
    "{a}:{b}:",
    pairs.join(":"),
  )

  expect words_of("{word} up") == [word[..], "up"]
}

expect words_of("07:04:01") == ["07:04:01"]
expect words_of("10.0.0.2:6379: refused") == ["10.0.0.2:6379:", "refused"]
expect words_of("12:5: unused") == ["12:5:", "unused"]
expect words_of("404 12:30 2027-01-09") == ["404", "12:30", "2027-01-09"]
