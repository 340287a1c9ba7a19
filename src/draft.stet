// Gathers a log's lines into a message, and chooses which of them to say.
import ./pattern { Pattern }
import ./phrasing
import ./triage { Kind, Rules }

// A message is complete once its log has been quiet, it has been held or it has grown this long.
const quiet_wait = 250ms
const longest_wait = 1s
const max_lines = 1000

const max_urgent_said = 3

// A line that has just been read.
pub data Line {
  text: Text,
  kind: Kind,
  is_indented: Bool,
  file: Size,  // which of its log's files it's from
  read_at: MonotonicTime,
}

// How a line stands to its log's previous one. Nothing can continue a line that's `alone`.
pub type Role = alone | begins | continues

// A line of a message that isn't excluded.
pub data Part { number: Size, text: Text, is_urgent: Bool, closes_traceback: Bool }

// What's said of a message after its first line, and how many lines that leaves out.
pub data Rest { said: List<Part>, left_out: Size, urgent_left_out: Size }

type Traceback = absent | open | closed

// A message that may still grow. It has no lines while there's none.
pub type Draft {
  pub readonly parts: List<Part> = [],
  pub readonly line_count: Size = 0,  // with the excluded ones
  file: Size = 0,
  began: MonotonicTime = MonotonicTime.distant_past(),
  traceback: Traceback = :absent,
}
  claim @parts.size <= @line_count

pub fn Draft.new() -> Draft { Draft {} }

pub fn Draft.role_of(self, line: Line, rules: Rules) -> Role {
  claim if not rules.joins_lines or line.text.is_blank() { result is :alone }
  claim if result is :continues { @line_count > 0 and @file == line.file }

  if not rules.joins_lines or line.text.is_blank() { return :alone }

  is_open = @line_count > 0 and @file == line.file
  if is_open and (line.is_indented or @traceback is :open or rules.continues(line.text)) {
    return :continues
  }

  if line.kind is :progress(_) { :alone } else { :begins }
}

pub fn Draft.add(edit self, number: Size, take line: Line) {
  claim @parts.size == old @parts.size + if line.kind is :excluded { 0 } else { 1 }
  claim every index, part in old @parts { @parts[index] == part }
  claim if line.kind is not :excluded {
    @parts.last() is some(part)
      and part.number == number
      and part.text == line.text
      and part.is_urgent == (line.kind is :urgent)
  }

  // However many lines come, its wait is counted from the first.
  claim @began == if old @line_count == 0 { line.read_at } else { old @began }

  if @line_count == 0 {
    @file = line.file
    @began = line.read_at
  }

  closes_traceback = @traceback is :open and not line.is_indented
  if closes_traceback { @traceback = :closed }
  if line.text.ends_with("Traceback (most recent call last):") { @traceback = :open }

  @line_count += 1
  if line.kind is not :excluded {
    @parts.push(Part { number, text: line.text, is_urgent: line.kind is :urgent, closes_traceback })
  }
}

pub fn Draft.is_full(self) -> Bool { @line_count >= max_lines }

pub fn Draft.is_urgent(self) -> Bool { @parts.any(part => part.is_urgent) }

// When it's complete, if its log doesn't grow again.
pub fn Draft.deadline(self, last_growth: MonotonicTime) -> MonotonicTime? {
  claim if not @parts.is_empty() { result is some(time) and time <= @began + 1s }

  if @line_count == 0 { none } else { min(last_growth + quiet_wait, @began + longest_wait) }
}

// Returns none unless there are several lines to tell her of.
pub fn Draft.rest(self) -> Rest? {
  claim (result is none) == (@parts.size < 2)

  // Each line is said or counted, and each urgent one is said or counted as urgent.
  claim if result is some(rest) {
    1 + rest.said.size + rest.left_out == @parts.size
      and urgent_in(@parts[..1]) + urgent_in(rest.said) + rest.urgent_left_out == urgent_in(@parts)
      and rest.urgent_left_out <= rest.left_out
  }

  if @parts.size < 2 { return none }

  landmarks = @landmarks()
  var rest = Rest { said: [], left_out: 0, urgent_left_out: 0 }
  var urgent_count = if @parts[0].is_urgent { 1 } else { 0 }
  for index in 1..@parts.size {
    invariant urgent_in(@parts[..1]) + urgent_in(rest.said) + rest.urgent_left_out
      == urgent_in(@parts[..index])

    part = @parts[index]
    if part.is_urgent { urgent_count += 1 }
    if landmarks.has(index) or (part.is_urgent and urgent_count <= max_urgent_said) {
      rest.said.push(part)
    } else {
      rest.left_out += 1
      if part.is_urgent { rest.urgent_left_out += 1 }
    }
  }

  rest
}

spec fn urgent_in(parts: [Part]) -> Int { parts.count(part => part.is_urgent) }

// The positions of the parts that are said with the first, even if they aren't urgent.
fn Draft.landmarks(self) -> List<Size?> {
  if @traceback is :absent { return [1] }
  [
    @parts.find_last_where(part => part.text.trim_start().starts_with(`File "`)),
    @parts.find_last_where(part => part.closes_traceback),
  ]
}

// What follows the words of the message's first line.
pub fn Rest.words(self, urgent_patterns: [Pattern]) -> Text {
  claim every part in @said {
    result.contains(phrasing.in_full(part.text, urgent_patterns))
  }

  claim if @left_out > 0 { result.contains(". {@left_out} more line") }
  claim if @urgent_left_out > 0 { result.ends_with(", {@urgent_left_out} urgent") }

  var words = ""
  for index, part in @said {
    invariant every earlier in @said[..index] {
      words.contains(phrasing.in_full(earlier.text, urgent_patterns))
    }

    words.add(". ")
    words.add(phrasing.in_full(part.text, urgent_patterns))
  }

  if @left_out > 0 { words.add(". {@left_out} more line") }
  if @left_out > 1 { words.add("s") }
  if @urgent_left_out > 0 { words.add(", {@urgent_left_out} urgent") }
  words
}
