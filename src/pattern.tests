fn finds(source: Str, line: Str) -> Bool {
  pattern = Pattern.parse(source) else panic("the pattern is valid")
  pattern.matches(Subject.new(line))
}

expect finds("error", "An ERROR came") and finds("ÉCHEC", "un échec") and not finds("error", "err")
expect finds("disk*full", "the disk is full") and finds("status 5??", "status 503")
expect finds("error|fatal", "fatal: no") and not finds("error|fatal", "fine")
expect finds("^ok", "ok then") and not finds("^ok", "not ok")
expect finds("ok$", "not ok") and not finds("ok$", "ok then")
expect finds("^$", "") and not finds("^$", "a")
expect finds("[warn]", "[WARN] low") and not finds("[warn]", "w")
expect finds(`a\|b`, "a|b") and not finds(`a\|b`, "a")
expect finds(`\*\*\*`, "make: *** no rule") and not finds(`\*`, "a")
expect finds(`5\$`, "5$ each") and finds(`a\\|b`, "b")

test "a choice that's empty or ends in a lone backslash is refused" {
  expect Pattern.parse(each("", "a|", "|a", "a||b", `a\`)) is none
}

fn from_first_match(sources: [Str], line: Str) -> Str? {
  patterns = sources.map(source => Pattern.parse(source) else panic("the pattern is valid"))
  line[try first_match(patterns, line)..]
}

expect from_first_match(["fatal", "warn|error"], "an Error, fatal") == "Error, fatal"
expect from_first_match(["*disk*full"], "a disk, a disk full") == "disk, a disk full"

expect from_first_match(["ok$"], "ok, not ok") == "ok"
  and from_first_match(["^ok"], "not ok") is none

expect from_first_match(["échec"], "\u{212a}\u{1e9e} ÉCHEC") == "ÉCHEC"
expect from_first_match([`\*`], "a *b") == "*b"

type Letter = a | b
type Letters = List<Letter> where it.size <= 6

test "the first match is at the first place that the pattern would match from" (letters: Letters) {
  line = letters.map(letter => letter.name).join("")
  source = each("ab", "a*b", "b?a", "ab$", "a*b$", "?$")
  expect from_first_match([source], line)
    == List.filled_by(line.size, at => line[at..]).first_where(rest => finds("^{source}", rest))
}

test "a match begins at a whole character, whatever their sizes" (picks: List<u8>) {
  line = picks.first_items(6).map(pick => ["a", "é", "€", "😀", "\u{212a}"][pick % 5]).join("")
  source = each("a", "?a", "??a", "???a", "?*k", "k?$")
  expect from_first_match([source], line)
    == unicode.char_indices(line)
      .map(((at, _)) => line[at..])
      .first_where(rest => finds("^{source}", rest))
}
