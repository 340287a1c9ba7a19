// Splits a line's text into the words that are spoken and compared.
import unicode
import ./timestamps

// Returns the words, apart from a date and time at the start, which would differ on every line.
pub fn words_of(text: Str) -> List<Str> {
  var words = split_words(text)
  timestamps.drop_leading(edit words)
  words
}

pub fn split_words(text: Str) -> List<Str> {
  var words = List<Str>()
  for word in text.words() {
    // Compact JSON has no spaces, so its fields are taken as words.
    var rest = word
    while rest.find_bytes(`,"`) is some(comma) {
      words.push(rest[..comma + 1])
      rest = rest[comma + 1..]
    }

    words.push(rest)
  }

  words
}

// Whether the text begins with these whole words, in either case.
pub fn begins_with_words(text: Str, words: Str) -> Bool {
  start = text.first_bytes(words.size)
  start.equals_no_case_ascii(words)
    and not (text.get(start.size) is some(next) and (next.is_letter() or next.is_digit()))
}

pub fn has_letter(word: Str) -> Bool { word.chars.any(unicode.is_letter) }
