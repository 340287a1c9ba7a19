// The patterns with which she marks lines as urgent, excluded, progress or continuing a message.
import glob
import unicode

// Each choice is a wildcard for a whole line, in lower case.
pub type Pattern { choices: List<Text> }

// A pattern matches anywhere in a line, in either case. It may use *, ?, |, ^, $ and backslashes.
// Returns none if any choice is empty, since that would match every line.
pub fn Pattern.parse(source: Str) -> Pattern? {
  lower = unicode.fold_simple(source)
  var choices = List<Text>(), rest = lower[..]
  while find_unescaped(rest, '|') is some(bar) {
    choices.push(try whole_line_wildcard(rest[..bar]))
    rest = rest[bar + 1..]
  }

  choices.push(try whole_line_wildcard(rest))
  Pattern { choices }
}

fn whole_line_wildcard(choice: Str) -> Text? {
  if choice.is_empty() or is_escaped(choice, choice.size) { return none }

  start = if choice.strip_prefix("^") is some(rest) { copy rest } else { "*{choice}" }
  if start.strip_suffix("$") is some(rest) and not is_escaped(start, rest.size) { return rest }
  "{start}*"
}

fn find_unescaped(text: Str, sign: u8) -> Size? {
  for at, byte in text.bytes {
    if byte == sign and not is_escaped(text, at) { return at }
  }

  none
}

fn is_escaped(text: Str, at: Size) -> Bool {
  run_start = text.bytes[..at].find_last_where(byte => byte != '\\').map(last => last + 1) else 0
  (at - run_start) % 2 == 1
}

// A line that's ready to be matched, so that its case is folded once for all the patterns.
pub type Subject { lower: Text }

pub fn Subject.new(text: Str) -> Subject {
  Subject { lower: if text.is_ascii() { text.lower_ascii() } else { unicode.fold_simple(text) } }
}

pub fn Pattern.matches(self, subject: Subject) -> Bool {
  @choices.any(choice => glob.matches_wildcard(choice, subject.lower))
}

// Returns where the earliest match of any of the patterns begins in the line.
pub fn first_match(patterns: [Pattern], line: Str) -> Size? {
  // No line holds a line feed, so one after each choice ties it to the line's end.
  lower = "{Subject.new(line).lower}\n"
  starts = patterns.flat_map(pattern => {
    pattern.choices.filter_map(choice => start_of("{choice}\n", lower))
  })

  // Folding keeps the number of characters, but not their sizes.
  count = lower[..try starts.min()].char_count()
  unicode.char_indices(line).get(count)?.0 else line.size
}

// The stars that a choice begins with are no part of its match.
fn start_of(choice: Str, lower: Str) -> Size? {
  stars = choice.skip(0, "*")
  if stars > 0 { return glob.find_wildcard(choice[stars..], lower) }
  if glob.matches_wildcard(choice, lower) { 0 } else { none }
}
