fn split(pieces: [Str]) -> List<Text> {
  var splitter = Splitter.new()
  pieces.flat_map(piece => splitter.push(piece)).map(line => line.utf8_lossy())
}

expect split(["a\nb\n\nc"]) == ["a", "b", ""]
expect split(["a\r\n\r\nb\r", "\n"]) == ["a", "", "b"]
expect split(["\r10%\r20%\r\r\ndone\n"]) == ["10%", "20%", "done"]
expect split(["\0\0", "\0a\0b\n"]) == ["a\0b"]

test "an unfinished line is given out once, and again in full if it grows" {
  var splitter = Splitter.new()
  expect splitter.push("ERR").is_empty()
  expect splitter.flush() == "ERR".bytes and splitter.flush() is none
  expect splitter.push("OR\n") == ["ERROR".bytes]
}

test "the ending of a line that was given out isn't another line" {
  var splitter = Splitter.new()
  _ = splitter.push("ready")
  _ = splitter.flush()
  expect splitter.push(each("\nnext\n", "\r\nnext\n")) == ["next".bytes]
}

table Symbol | text: Str {
  letter     | "a"
  feed       | "\n"
  carriage   | "\r"
  zero       | "\0"
}

test "the lines don't depend on how the bytes were divided" (pieces: List<List<Symbol>>) {
  texts = pieces.map(piece => piece.map(symbol => symbol.text).join(""))
  expect split(texts.map(text => text[..])) == split([texts.join("")])
}
