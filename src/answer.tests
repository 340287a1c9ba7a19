fn answer_of(words: Str, originals: [Str]) -> Answer {
  Answer { words, originals: originals.map(line => copy line.bytes) }
}

test "a heading is no text for a movement of the cursor to part" {
  heading = "{each("build", "db: main")} line 1"
  answer = answer_of(heading, ["\u{1b}[Hone\u{1b}[Htwo"])
  expect answer.shown() == "{heading}: one two" and answer.spoken() == answer.shown()
}

test "a message's lines are sent exactly, shown one under another, and spoken as sentences" {
  answer = answer_of("build lines 1 to 2", ["a\u{1b}]broken", " b\u{7}"])
  expect answer.bytes() == "build lines 1 to 2:\na\u{1b}]broken\n b\u{7}".bytes
  expect answer.shown() == "build lines 1 to 2:\nabroken\n b "
  expect answer.spoken() == "build lines 1 to 2: abroken.  b "
}

test "an answer is read back from its bytes" (lines: List<List<u8>>) {
  originals = lines.map(line => line.filter(byte => byte != '\n'))
  answer = Answer { words: "build line 1", originals }
  expect Answer.from_bytes(answer.bytes()) == answer
}
