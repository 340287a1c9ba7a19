fn split(pieces: [Str]) -> List<Text> {
  var splitter = Splitter.new()
  pieces.flat_map(piece => splitter.push(piece)).map(line => line.utf8_lossy())
}

expect split(["a\nb\n\nc"]) == ["a", "b", ""]
expect split(["a\r\n\r\nb\r", "\n"]) == ["a", "", "b"]
expect split(["\r10%\r20%\r\r\ndone\n"]) == ["10%", "20%", "done"]
expect split(["a\r  \r", "b\r \r", "\n\t\r"]) == ["a", "b", " "]
expect split(["\0\0", "\0a\0b\n"]) == ["a\0b"]

test "an unfinished line is given out once, and again in full if it grows" {
  var splitter = Splitter.new()
  expect splitter.push("ERR").is_empty()
  expect splitter.flush() == "ERR".bytes and splitter.flush() is none
  expect splitter.push("OR\n") == ["ERROR".bytes]
}

test "an unfinished line keeps the start of a code that may yet end it" {
  var splitter = Splitter.new()
  expect splitter.push("a\u{1b}[1").is_empty() and splitter.flush() == "a\u{1b}[1".bytes
  (more, line) = each(("Gb\n", "b"), ("0Gb\n", "a\u{1b}[10Gb"))
  expect splitter.push(more) == [line.bytes]
}

test "the ending of a line that was given out isn't another line" {
  var splitter = Splitter.new()
  _ = splitter.push("ready")
  _ = splitter.flush()
  expect splitter.push(each("\nnext\n", "\r\nnext\n")) == ["next".bytes]
}

table Symbol | text: Str {
  letter     | "a"
  space      | " "
  tab        | "\t"
  erase      | "\u{1b}[2K"
  restore    | "\u{1b}8"
  feed       | "\n"
  carriage   | "\r"
  zero       | "\0"
}

test "the lines don't depend on how the bytes were divided" (pieces: List<List<Symbol>>) {
  texts = pieces.map(piece => piece.map(symbol => symbol.text).join(""))
  expect split(texts.map(text => text[..])) == split([texts.join("")])
}

// The lines that she should get from a whole text, where "a" is the only word.
fn lines_in(text: Str) -> List<Text> {
  var lines = List<Text>()
  for row in text.lines() {
    (updates, last) = if row.cut_last('\r') is (before, some(after)) {
      (before, after)
    } else {
      (row[..0], row)
    }

    lines.append(updates.split('\r').filter(part => part.has('a')).map(part => copy part))

    // A terminal turns a CR LF into CR CR LF, which is still one ending.
    latest = updates.split('\r').filter(part => not part.is_empty()).last()
    if not (last.is_empty() and latest?.has('a') == true) { lines.push(last) }
  }

  lines
}

type WriteSize = Int where 1 <= it <= 8

test "every word and every blank line is given out, and no erasure" (
  parts: List<List<Symbol>>,
  write_size: WriteSize,
) {
  updates = parts.map(part => part.first_items(3).map(symbol => symbol.text).join(""))
  text = "{updates.join("\r").replace("\0", "")}\n"
  var splitter = Splitter.new(), found = List<List<u8>>()
  for piece in text.bytes.chunks(write_size) {
    found.append(splitter.push(piece))

    // However long the writer pauses here, the next byte may or may not be a line feed.
    if piece.ends_with("\r") { expect splitter.flush() is none }
  }

  expect found.map(line => line.utf8_lossy()) == lines_in(text)
}

type FirstColumn = Int where 0 <= it <= 2

// Returns the text of each line, when the writer pauses for long after each write.
fn taken_with_pauses(writes: [Text]) -> List<Text> {
  var splitter = Splitter.new(), found = List<List<u8>>()
  for bytes in writes {
    found.append(splitter.push(bytes))
    if splitter.flush() is some(line) { found.push(line) }
  }

  found.map(line => line.utf8_lossy())
}

test "a move to the first column is a carriage return, however its bytes are divided" (
  parts: List<(List<Symbol>, FirstColumn)>,
  write_size: WriteSize,
) {
  var with_codes = List<Text>(), with_returns = List<Text>()
  for (symbols, column) in parts {
    text = symbols.first_items(3).map(symbol => symbol.text).join("")
    with_codes.extend([text, "\u{1b}[{["", "0", "1"][column]}G"])
    with_returns.extend([text, "\r"])
  }

  pieces = with_codes.join("").bytes.chunks(write_size).map(piece => piece.utf8_lossy())
  expect split(pieces.map(piece => piece[..])) == split([with_returns.join("")])
  expect taken_with_pauses(with_codes) == taken_with_pauses(with_returns)
}
