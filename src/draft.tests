import tasks

const traceback = "Traceback (most recent call last):"

fn patterns(source: Str) -> List<Pattern> { [Pattern.parse(source) else panic("it's valid")] }

fn her_rules() -> Rules {
  Rules {
    urgent: patterns("error"),
    excluded: patterns("debug"),
    joins_lines: true,
    continuing: patterns("^note"),
  }
}

fn line_of(text: Str, file: Size = 0) -> Line {
  kind = her_rules().kind_of(text)
  Line { text, kind, is_indented: text.starts_with(" "), file, read_at: Clock.monotonic() }
}

fn draft_of(texts: [Str]) -> Draft {
  var draft = Draft.new()
  for index, text in texts { draft.add(index + 1, line_of(text)) }
  draft
}

fn role(before: [Str], text: Str) -> Role { draft_of(before).role_of(line_of(text), her_rules()) }

expect role(["a"], each(" b", "note: b", " debug", " 50% full")) == :continues
expect role(["a"], "b") == :begins and role([], each(" b", "note: b")) == :begins
expect role(["a"], "50% full") == :alone and role([], " 50% full") == :alone
expect role([each("a", traceback)], each("", "  ")) == :alone
expect role(["debug"], " b") == :continues

test "the first unindented line closes a traceback, wherever in the message that began" {
  expect role([each(traceback, "07:04:01 debug {traceback}"), " a"], "b") == :continues
  expect role(["a", " {traceback}"], "at 50%") == :continues
  expect role([traceback, " a", each("b", "note: b", "debug"), " c"], "d") == :begins
  expect role(["{traceback} none"], "b") == :begins
}

test "nothing continues a line of another file, or any line unless she asked for messages" {
  expect draft_of(["a"]).role_of(line_of(" b", file: 1), her_rules()) == :begins
  expect draft_of(["a"]).role_of(line_of(" b"), Rules {}) == :alone
}

test "a message waits for a quarter of a second's quiet, but no more than a second in all" {
  start = Clock.monotonic()
  var draft = draft_of(["a"])
  expect draft.deadline(last_growth: start) == start + 250ms
  _ = tasks.sleep(900ms)
  draft.add(2, line_of(" b"))
  expect draft.deadline(last_growth: Clock.monotonic()) == start + 1s
  expect Draft.new().deadline(last_growth: start) is none
}

fn after_first(texts: [Str]) -> Text? {
  draft_of(texts).rest().map(rest => rest.words(her_rules().urgent))
}

expect after_first(["a"]) is none and after_first(["debug", " a", " debug"]) is none
expect after_first(["a", " /src/b.c"]) == ". b.c"
expect after_first(["debug", " a", " debug", " b", " c"]) == ". b. 1 more line"

expect after_first(["error 1", " a", " b", " error 2", " error 3", " error 4"])
  == ". a. error 2. error 3. 2 more lines, 1 urgent"

expect after_first([traceback, ` File "a"`, " b", ` File "c"`, " d", "e", " f"])
  == `. File "c". e. 4 more lines`

expect after_first([traceback, ` File "a"`, ` File "debug"`, "debug"]) == `. File "a"`
expect after_first([traceback, " a", " b"]) == ". 2 more lines"
expect after_first(["a", " b", ` File "c"`]) == ". b. 1 more line"
expect after_first([traceback, " a", "b", " {traceback}", "c"]) == ". c. 3 more lines"
