// Decides what to say of a line, and estimates how long that takes.
import diff
import ./pattern { Pattern, Subject }
import ./shortening { shorten }
import ./wording

// Speech is measured in beats. A letter or a space is one, and an average word is six.
const beats_per_word = 6
const pause_between_phrases = 250ms

// The rest of a longer line or word is left for her to ask for.
const max_line_beats = 60 * beats_per_word
const max_word_bytes = 60
const cut_word_ending = " etcetera"

// This much is said from the match of an urgent pattern that would otherwise be cut off.
const max_matching_words = 8

// Longer lines are never compared, since that would take time from reading the logs.
const max_compared_words = 500

const separators = ascii_set(",;")

pub type WordsPerMinute = Int where it >= 1

pub fn speaking_time(phrase: Str, rate: WordsPerMinute) -> Duration {
  pause_between_phrases + 1m * beats(phrase) / beats_per_word / rate
}

// A digit takes most of a word to say, and so may a sign.
fn beats(text: Str) -> Int {
  text.bytes.sum(byte => match byte {
    '0'..='9' => 4
    'a'..='z' | 'A'..='Z' | ' ' | '.' | ',' | 128..=255 => 1
    else => 2
  })
}

// With her urgent patterns, what made a line urgent is said even if the line is cut.
pub fn in_full(text: Str, urgent_patterns: [Pattern] = []) -> Text {
  words = wording.words_of(text)
  if words.all(word => word.is_blank()) { return "blank" }  // Words only end at ASCII spaces.
  excerpt(words, word => shorten(word)).phrase(text, urgent_patterns)
}

// Returns what to say to someone who has just heard `previous`. For a similar line, that's "now"
// and the words that changed, with those beside them if she couldn't otherwise place them.
pub fn after(previous: Str, text: Str, urgent_patterns: [Pattern] = []) -> Text {
  // "same" is never said of a line whose words differ, nor "now" of one whose words don't.
  claim result == in_full(text, urgent_patterns)
    or if wording.words_of(previous) == wording.words_of(text) {
      result == "same"
    } else {
      result.starts_with("now ")
    }

  before = wording.words_of(previous)
  words = wording.words_of(text)
  if words.is_empty() or max(before.size, words.size) > max_compared_words {
    return in_full(text, urgent_patterns)
  }

  if before == words { return "same" }

  edits = edits_between(before, words)
  kept = words.size - edits.sum(change => change.added.size)
  if 2 * kept < max(before.size, words.size) { return in_full(text, urgent_patterns) }
  if has_moved_word(edits) { return in_full(text, urgent_patterns) }

  changes = excerpt(spoken_changes(edits, before, words), word => copy word)
  "now {changes.phrase(text, urgent_patterns)}"
}

// One place where two lines differ. `at` is how many of the new line's words come before it.
type Edit { at: Size, removed: List<Str> = [], added: List<Str> = [] }

fn edits_between(before: [Str], words: [Str]) -> List<Edit> {
  // Among equal words, a diff may as well add one here and remove one there.
  if only_difference(before, words) is some(place) {
    return [Edit { at: place, removed: [before[place]], added: [words[place]] }]
  }

  var edits = List<Edit>(), is_in_edit = false, at = 0
  for change in diff.items(before, words) {
    if change is not :same(_, _) and not is_in_edit { edits.push(Edit { at }) }
    is_in_edit = change is not :same(_, _)
    if change is not :removed(_) { at += 1 }
    match change {
      :same(_, _) => {}
      :removed(index) => edits[edits.size - 1].removed.push(before[index])
      :added(index) => edits[edits.size - 1].added.push(words[index])
    }
  }

  edits
}

// If the lines have equally many words, and differ in one position alone, returns that.
fn only_difference(before: [Str], words: [Str]) -> Size? {
  if before.size != words.size { return none }
  for at, word in words {
    if word != before[at] {
      return if before[at + 1..] == words[at + 1..] { at } else { none }
    }
  }

  none
}

// A word that's simply gone can reverse the meaning, as "not" does. So the old words are named,
// unless there's a new one for each.
fn Edit.names_removed(self) -> Bool { @removed.size > @added.size }

// Whether she would be told that a word is gone, and also that it's new.
fn has_moved_word(edits: [Edit]) -> Bool {
  edits.any(change => {
    change.names_removed() and change.removed.any(word => edits.any(other => other.added.has(word)))
  })
}

fn spoken_changes(edits: [Edit], before: [Str], words: [Str]) -> List<Text> {
  has_several_numbers = words.count(is_number) > 1
  var spoken = List<Text>(), said_until = 0
  for index, change in edits {
    // Only the first and the last of its new words have an unchanged one beside them.
    end = change.at + change.added.size
    says_previous = change.at > said_until
      and runs_on(words, change.at)
      and change.needs_place(0, before, has_several_numbers)
    says_next =
      runs_on(words, end) and change.needs_place(change.added.size - 1, before, has_several_numbers)

    // Changes that meet are said as one, unless that would blur which words are gone.
    start = if says_previous { change.at - 1 } else { change.at }
    if edits.get(index - 1) is some(last)
        and (start > said_until or last.names_removed() or change.names_removed()) {
      spoken[spoken.size - 1].add(",")
    }

    if says_previous { spoken.push(shorten(words[start])) }
    spoken.append(change.added.map(word => shorten_beside(word, change.removed)))
    if says_next { spoken.push(shorten(words[end])) }
    said_until = if says_next { end + 1 } else { end }

    if change.names_removed() {
      spoken.push(if change.added.is_empty() { "without" } else { "instead of" })
      spoken.append(change.removed.map(word => shorten_beside(word, change.added)))
    }
  }

  spoken
}

// Whether it has a new word at this index, which could belong somewhere else in the line.
fn Edit.needs_place(self, index: Int, before: [Str], has_several_numbers: Bool) -> Bool {
  word = @added.get(index) else return false
  replaced = if @removed.size == @added.size { @removed[index..=index] } else { @removed[..] }
  (has_several_numbers and is_number(word))
    or replaced.any(gone => before.count(other => bare(other) == bare(gone)) > 1)
}

fn bare(word: Str) -> Str { word.trim_chars(separators) }

fn is_number(word: Str) -> Bool {
  digits = word.strip_suffix(",") else word.trim_suffix(";")
  not digits.is_empty() and digits.bytes.all(byte => byte.is_digit())
}

// Whether there are words on both sides of this position, with no comma or semicolon between them.
fn runs_on(words: [Str], at: Int) -> Bool {
  (some(left), some(right)) = (words.get(at - 1), words.get(at)) else return false
  not separators.has(left[left.size - 1]) and not separators.has(right[0])
}

// Shortens a word, but not to what one of the others is shortened to.
fn shorten_beside(word: Str, others: [Str]) -> Text {
  short = shorten(word)
  namesake = others.first_where(other => shorten(other) == short) else return short
  from_differing_folder(word, namesake)
}

// Tells a path from another of the same file name, as b/mod.rs does for src/b/mod.rs.
fn from_differing_folder(path: Str, other: Str) -> Text {
  var shared = 0
  while shared < min(path.size, other.size) and path[shared] == other[shared] { shared += 1 }
  slash = path.bytes[..shared].find_last('/') else return path
  path[slash + 1..]
}

// As many of a line's words, or of its changes, as one phrase has time for.
type Excerpt { said: Text = "", left_out: Size = 0, is_cut: Bool = false }

// Only the words that there's time for are passed to `spoken_form`, since a line may have millions.
fn excerpt<W>(words: [W], spoken_form: fn(W) -> Text) -> Excerpt {
  var start = Excerpt {}, length = 0
  for index, written in words {
    if length >= max_line_beats {
      return Excerpt { ..start, left_out: words.size - index, is_cut: true }
    }

    word = spoken_form(written)
    length += beats(word.first_bytes(max_word_bytes)) + 1
    if word.size > max_word_bytes { start.is_cut = true }
    if index > 0 { start.said.push(' ') }
    start.said.add(cut_short(word))
  }

  start
}

fn cut_short(take word: Text) -> Text {
  if word.size > max_word_bytes {
    "{word.first_bytes(max_word_bytes)}{cut_word_ending}"
  } else {
    word
  }
}

// Adds how many words are left out, and what made the line urgent if that's been cut off.
fn Excerpt.phrase(take self, line: Str, urgent_patterns: [Pattern]) -> Text {
  if not @is_cut { return @said }

  var ending = ""
  if @left_out > 0 {
    ending.add(", and {@left_out.with_noun("more word", "more words")}")
  }

  if @unheard_match(line, urgent_patterns) is some(words) { ending.add(", matching {words}") }
  @said + ending
}

// Returns the words from the line's first urgent match, unless a match is among those that are
// said.
fn Excerpt.unheard_match(self, line: Str, urgent_patterns: [Pattern]) -> Text? {
  if urgent_patterns.is_empty() { return none }

  // "etcetera" is earshot's own word. If a pattern matched that, she would be taken to have heard
  // what made the line urgent, when it had been cut off.
  heard = Subject.new(@said.replace(cut_word_ending, ""))
  if urgent_patterns.any(rule => rule.matches(heard)) { return none }

  words = wording.split_words(line[try pattern.first_match(urgent_patterns, line)..])
  if words.is_empty() { return none }
  words.first_items(max_matching_words).map(word => cut_short(shorten(word))).join(" ")
}
