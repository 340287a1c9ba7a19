fn patterns(source: Str) -> List<Pattern> { [Pattern.parse(source) else panic("it's valid")] }

test "urgent comes before excluded, and excluded before progress" {
  rules = Rules {
    urgent: patterns("error"),
    excluded: patterns("debug"),
    progress: patterns("^compiling"),
  }

  expect rules.kind_of("debug: error at 50%") == :urgent
  expect rules.kind_of("Compiling debug 50%") == :excluded
  expect rules.kind_of("Compiling serde") == :progress(:pattern(0))
  expect rules.kind_of("copied 50%") is :progress(:found(_))
  expect rules.kind_of("ready") == :ordinary
}
