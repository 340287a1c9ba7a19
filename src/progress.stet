// Recognizes progress messages, which a newer one on the same topic makes pointless.
import unicode
import ./timestamps
import ./wording

const digits = ascii_set("0123456789")
const around_counter = ascii_set("[](),:")
const joiners = ascii_set(" :=,;()")

// Returns what a line with a percentage or a counter such as 3/10 is about, or none for any other.
//
// The words before the number have to be the same, so that one download doesn't stand in for
// another. After it, numbers and file names may differ, but "ok" never stands in for "FAILED".
pub fn topic(text: Str) -> Text? {
  words = wording.words_of(text)
  position = try words.find_where(word => scale(word) is not none)
  if words.get(position + 1) is some(next) and is_date_and_time(words[position], next) {
    return none
  }

  var result = ""
  for word in words[..position] {
    if is_label(word) { result.add("{word} ") }
  }

  // A percentage may have words joined to it, as in cpu=9%,idle.
  (before, after) = words[position].cut('%')
  (label, _number) = unicode.split_suffix_where(before, char => char is '0'..='9' | '.')
  if wording.has_letter(label) { result.add(label) }
  result.add("<{try scale(words[position])}> ")
  add_plain_words(edit result, after else "")
  for word in words[position + 1..] { add_plain_words(edit result, word) }

  for char in text.chars {
    if is_mark(char) { result.push_char(char) }
  }

  result
}

// As in 01/09 07:04:01.
fn is_date_and_time(word: Str, next: Str) -> Bool {
  date = word.trim_chars(around_counter)
  date.size == 5 and date[2] == '/' and timestamps.is_time(next)
}

// A verdict may be joined to a name or a number, as in case3...FAILED.
fn add_plain_words(edit topic: Text, word: Str) {
  for piece in word.replace("..", " ").split_in(joiners) {
    if is_plain_word(piece) { topic.add("{piece.trim_chars(".")} ") }
  }
}

// A sign such as ✓ or ✗ may be a verdict too, unless it's one that bars and spinners are drawn
// with.
fn is_mark(char: Char) -> Bool {
  Int(char) > 127
    and not unicode.is_letter(char)
    and char is not '\u{2500}'..='\u{25ff}' | '\u{2800}'..='\u{28ff}'
}

// Returns "%" for a percentage, and the total for a counter.
fn scale(word: Str) -> Str? {
  if word.cut('%') is (before, some(after)) and ends_in_digit(before) {
    // In a URL, such as page2%20b, it's an escape.
    return if after.get(0) is some(next) and next.to_digit(16) is not none { none } else { "%" }
  }

  (done, some(total)) = word.trim_chars(around_counter).cut('/') else return none
  if try done.to_u64() <= try total.to_u64() { total } else { none }
}

fn ends_in_digit(text: Str) -> Bool { text.bytes.last() is some(last) and last.is_digit() }

// The pieces of a drawn bar, such as [==> or ██, aren't labels.
fn is_label(word: Str) -> Bool { wording.has_letter(word) or word.find_in(digits) is not none }

fn is_plain_word(word: Str) -> Bool {
  wording.has_letter(word)
    and word.find_in(digits) is none
    and not word.has('/')
    and not word.trim_chars(".").has('.')
}
