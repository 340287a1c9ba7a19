// Recognizes progress messages, which a newer one on the same topic makes pointless.
import ./wording

const digits = ascii_set("0123456789")
const around_counter = ascii_set("[](),:")

// Returns what a line with a percentage or a counter such as 3/10 is about, or none for any other.
//
// The words before the number have to be the same, so that one download doesn't stand in for
// another. After it, numbers and file names may differ, but "ok" never stands in for "FAILED".
pub fn topic(text: Str) -> Text? {
  words = wording.words_of(text)
  position = try words.find_where(word => scale(word) is not none)

  var result = ""
  for index, word in words {
    if index == position {
      result.add("<{try scale(word)}> ")
    } else if if index < position { is_label(word) } else { is_plain_word(word) } {
      result.add("{word} ")
    }
  }

  result
}

// Returns "%" for a percentage, and the total for a counter.
fn scale(word: Str) -> Str? {
  if word.cut('%') is (before, some(after)) and ends_in_digit(before) {
    // In a URL, such as page2%20b, it's an escape.
    return if after.get(0) is some(next) and next.to_digit(16) is not none { none } else { "%" }
  }

  (done, some(total)) = word.trim_chars(around_counter).cut('/') else return none
  if try done.to_u64() <= try total.to_u64() { total } else { none }
}

fn ends_in_digit(text: Str) -> Bool { text.bytes.last() is some(last) and last.is_digit() }

// The pieces of a drawn bar, such as [==> or ██, aren't labels.
fn is_label(word: Str) -> Bool { wording.has_letter(word) or word.find_in(digits) is not none }

fn is_plain_word(word: Str) -> Bool {
  wording.has_letter(word)
    and word.find_in(digits) is none
    and not word.has('/')
    and not word.trim_chars(".").has('.')
}
