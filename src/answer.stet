// The answer to a request, as it's sent, shown and spoken.
import ./codes

// `words` are earshot's own. They're the heading of the original lines, if it has any.
pub data Answer { words: Text, originals: List<List<u8>> = [] }

// What's sent over the socket, with each original exactly as it was written.
pub fn Answer.bytes(self) -> List<u8> {
  match @originals[..] {
    [] => @words.bytes
    [line] => concat(["{@words}: ", line])
    else => concat(["{@words}:\n", @originals.join("\n")])
  }
}

// Reads those bytes back, for `earshot ask`, which has nothing else to go by.
pub fn Answer.from_bytes(bytes: [u8]) -> Answer {
  if bytes.cut_bytes(":\n") is (heading, some(lines)) {
    return Answer {
      words: heading.utf8_lossy(),
      originals: lines.split('\n').map(line => copy line),
    }
  }

  (words, some(line)) = bytes.cut_bytes(": ") else return Answer { words: bytes.utf8_lossy() }
  Answer { words: words.utf8_lossy(), originals: [line] }
}

// Text that's safe for a terminal.
pub fn Answer.shown(self) -> Text { @plain(after_heading: "\n", between_lines: "\n") }

pub fn Answer.spoken(self) -> Text { @plain(after_heading: " ", between_lines: ". ") }

// Each line is made plain by itself, so that a broken escape sequence can't swallow the next, and
// so that a movement of the cursor doesn't take the heading for text of the line.
fn Answer.plain(self, after_heading: Str, between_lines: Str) -> Text {
  words = codes.plain_text(@words)
  lines = @originals.map(line => codes.plain_text(line))
  match lines[..] {
    [] => words
    [line] => "{words}: {line}"
    else => "{words}:{after_heading}{lines.join(between_lines)}"
  }
}
