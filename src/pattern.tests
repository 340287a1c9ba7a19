fn finds(source: Str, line: Str) -> Bool {
  pattern = Pattern.parse(source) else panic("the pattern is valid")
  pattern.matches(Subject.new(line))
}

expect finds("error", "An ERROR came") and finds("ÉCHEC", "un échec") and not finds("error", "err")
expect finds("disk*full", "the disk is full") and finds("status 5??", "status 503")
expect finds("error|fatal", "fatal: no") and not finds("error|fatal", "fine")
expect finds("^ok", "ok then") and not finds("^ok", "not ok")
expect finds("ok$", "not ok") and not finds("ok$", "ok then")
expect finds("^$", "") and not finds("^$", "a")
expect finds("[warn]", "[WARN] low") and not finds("[warn]", "w")
expect finds(`a\|b`, "a|b") and not finds(`a\|b`, "a")
expect finds(`\*\*\*`, "make: *** no rule") and not finds(`\*`, "a")
expect finds(`5\$`, "5$ each") and finds(`a\\|b`, "b")

test "a choice that's empty or ends in a lone backslash is refused" {
  expect Pattern.parse(each("", "a|", "|a", "a||b", `a\`)) is none
}
