// Splits a log's bytes into lines, however the writes and reads happened to divide them.
import ./codes

const line_ends = ascii_set("\r\n")
const padding = ascii_set("\0")

pub type Splitter {
  unfinished: List<u8> = [],
  // True if nothing has been added since the last line was given out without its line feed. That
  // line feed, when it comes, then isn't a line of its own.
  is_given_out: Bool = false,
  // What came before the last byte, if that was a carriage return and this has nothing to show.
  // It's a blank line if the next byte is a line feed, and otherwise it was an erasure.
  held_blank: List<u8> = [],
  held_code: List<u8> = [],  // the last bytes, if they may be the start of a code that ends a line
}

pub fn Splitter.new() -> Splitter { Splitter {} }

// Returns the lines that these bytes finish. A carriage return ends a line too, since that's how a
// progress bar writes each of its updates. What the bar writes to erase one isn't a line.
pub fn Splitter.push(edit self, bytes: [u8]) -> List<List<u8>> {
  (with_returns, held_code) = codes.with_returns(concat([@held_code, bytes]))
  @held_code = held_code
  var lines = List<List<u8>>(), rest = with_returns[..]
  while rest.find_in(line_ends) is some(end) {
    @add(rest[..end])
    text = replace(edit @unfinished, [])
    held = replace(edit @held_blank, [])
    if rest[end] == '\n' {
      if not @is_given_out {
        lines.push(if text.is_empty() { held } else { text })
      }

      @is_given_out = false
    } else if codes.shows_nothing(text) {
      @held_blank = text
    } else {
      if not @is_given_out { lines.push(text) }
      @is_given_out = true
    }

    rest = rest[end + 1..]
  }

  @add(rest)
  lines
}

// Whether there's a line with no ending that hasn't been given out.
pub fn Splitter.is_waiting(self) -> Bool { not @is_given_out and not @unfinished.is_empty() }

// Returns the line that has no ending yet, unless it has been given out already. If it grows, all
// of it is given out again, so that an urgent word isn't missed for having come in two halves.
pub fn Splitter.flush(edit self) -> List<u8>? {
  if not @is_waiting() { return none }
  @is_given_out = true
  @unfinished + @held_code
}

fn Splitter.add(edit self, piece: [u8]) {
  if not piece.is_empty() { @held_blank.clear() }

  // A writer that keeps its old offset after a truncation leaves a run of zeros before its text.
  text = if @unfinished.is_empty() { piece[piece.skip(0, padding)..] } else { piece }
  if text.is_empty() { return }
  @unfinished.extend(text)
  @is_given_out = false
}
