// Recognizes the date and time that a line begins with.

const digits = ascii_set("0123456789")
const time_chars = ascii_set("0123456789-:.,/+TZ[]")
const signs_after_date = ascii_set("-:.,/+TZ[]")
const signs_after_time = ascii_set("-:./+TZ]")

const months: [Str] = [
  "Jan", "Feb", "Mar", "Apr", "May", "Jun", "Jul", "Aug", "Sep", "Oct", "Nov", "Dec",
]

// A timestamp stays if it's all there is.
pub fn drop_leading(edit words: List<Str>) {
  at = match words[..] {
    [month, day, _, ..] if months.has(month) and is_short_number(day) => 2
    [date, _, ..] if after_date(date.trim_prefix("[")) == "" => 1
    [_, ..] => 0
    [] => return
  }

  joined = after_timestamp(words[at]) else return
  if not joined.is_empty() {
    words[at] = joined
    words.remove_range(0, at)
  } else if at + 1 < words.size {
    words.remove_range(0, at + 1)
  }
}

// Returns what a comma or a bracket joins to the word's timestamp, which may be nothing. If
// anything else is joined to it, there's no telling where it ends, so that gives none.
fn after_timestamp(word: Str) -> Str? {
  rest = after_zone(after_fraction(try after_seconds(word)))
  end = rest.skip(0, signs_after_time)
  match rest.get(end) {
    none | some('[') => rest[end..]
    some(',') => rest[end + 1..]
    else => none
  }
}

pub fn is_time(word: Str) -> Bool {
  word.skip(0, time_chars) == word.size and after_seconds(word) is not none
}

// Tells 07:04:01 and [2027-01-09T07:04:01.5Z] from 10.0.0.1:80: and 00:11:22:33:44:55.
fn after_seconds(word: Str) -> Str? {
  start = word.trim_prefix("[")
  (hour, some(rest)) = (after_date(start) else start).cut(':') else return none
  if not is_short_number(hour) { return none }

  match rest.bytes {
    [_, _, ':', _, _, ':', _, _, ':', ..] => none
    ['0'..='5', '0'..='9', ':', '0'..='6', '0'..='9', ..] => rest[5..]
    else => none
  }
}

fn is_short_number(text: Str) -> Bool { 1 <= text.size <= 2 and text.skip(0, digits) == text.size }

// Skips a date such as 2027-01-09 or 1/9/27, and any signs that follow it.
fn after_date(text: Str) -> Str? {
  var rest = try after_digits(text)
  sign = if rest.starts_with("/") { "/" } else { "-" }
  for _ in 0..2 { rest = try after_digits(try rest.strip_prefix(sign)) }
  rest[rest.skip(0, signs_after_date)..]
}

fn after_digits(text: Str) -> Str? {
  end = text.skip(0, digits)
  if end == 0 { none } else { text[end..] }
}

// Digits between two commas are a field of a row, and no fraction.
fn after_fraction(text: Str) -> Str {
  if text.bytes is not ['.' | ',' | ':', ..] { return text }
  rest = after_digits(text[1..]) else return text
  if text.starts_with(",") and rest.starts_with(",") { text } else { rest }
}

// Skips an offset such as +01, -0500 or +05:30.
fn after_zone(text: Str) -> Str {
  if text.bytes is not ['+' | '-', '0', '0'..='9', ..] | ['+' | '-', '1', '0'..='4', ..] {
    return text
  }

  minutes = text[3..].trim_prefix(":")
  if minutes.bytes is ['0'..='5', '0'..='9', ..] { minutes[2..] } else { text[3..] }
}
