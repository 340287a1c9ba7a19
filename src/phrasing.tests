expect speaking_time("three short words.", 180) == 1.25s
expect speaking_time("three short words.", 360) == 750ms
expect speaking_time("12345", 180) > speaking_time("hello", 180)

expect in_full("07:04:01  opened /var/db/app.db") == "opened app.db"
expect in_full("  ") == "blank"
expect in_full(each("\u{b}", "\u{a0} \u{3000}")) == "blank"
expect in_full("hello ".repeat(100)) == "{"hello ".repeat(59)}hello, and 40 more words"
expect in_full("x".repeat(99)) == "{"x".repeat(60)} etcetera"

expect after("Compiling src/a.c with gcc", "Compiling src/b.c with gcc") == "now b.c"
expect after("GET /a took 5ms with status 200", "GET /a took 9ms with status 500") == "now 9ms, 500"

expect after("GET /a took 5 ms status 200", "GET /a took 9 ms status 500")
  == "now took 9 ms status 500"

expect after("the tests did pass", "the tests did not pass") == "now not"
expect after("the tests did not pass", "the tests did pass") == "now without not"

expect after("health of service alpha not running", "health of service beta running")
  == "now beta instead of alpha not"

expect after("5 passed, 0 failed", "0 passed, 5 failed") == "0 passed, 5 failed"
expect after("07:04:01 tick", "07:04:02 tick") == "same"
expect after("Checking src/a/mod.rs", "Checking src/b/mod.rs") == "now b/mod.rs"
expect after("Compiling the parser", "Linking the program") == "Linking the program"
expect after("", "") == "blank"

expect after("Tests run: 12, Failures: 1, Errors: 0", "Tests run: 12, Failures: 2, Errors: 0")
  == "now Failures: 2,"

expect after("db: up, cache: up, queue: up", "db: up, cache: down, queue: up") == "now cache: down,"
expect after("GET /a 200 512", "GET /a 200 640") == "now 200 640"
expect after("retry 1 failed", "retry 2 failed") == "now 2"

expect after("job ran 1 of 2 in a row", "job ran 3 of 4 in a row") == "now ran 3 of 4 in"
expect after("1 a b c 2", "3 a b c 4") == "now 3 a, c 4"
expect after("read 2 of /a/b.c 1", "read 2 of /a/b.c 3") == "now b.c 3"
expect after("a 1 ; 2 b", "a 3 ; 2 b") == "now a 3"
expect after("Jan 9 07:04:01 retry 1 failed", "Jan 9 07:04:02 retry 2 failed") == "now 2"
expect after("job 1 took 5ms", "job 2 took 5ms") == "now 2"
expect after("job 1 has failed", "job 1 has 2 failed") == "now has 2 failed"
expect after("db is up fast and web up", "db is down slow and web up") == "now is down slow"
expect after("db up and web up now", "db up and web far down now") == "now web far down now"
expect after("db not up and web not up", "db up and web not up") == "now without not"
expect after("job 1 of 9 did not pass", "job 1 of 8 did pass") == "now of 8 did, without not"

expect after("job 1 took under 5 ms in all", "job 1 took 9 ms in all")
  == "now took 9 ms instead of under 5"

test "a change at the end of a line that's too long to read is heard" {
  flags = "-Wall ".repeat(100)
  expect after("gcc {flags}a.c", "gcc {flags}b.c") == "now b.c"
}

fn patterns(source: Str) -> List<Pattern> { [Pattern.parse(source) else panic("it's valid")] }

test "what made a line urgent is only added if it was cut off" {
  (long, cut) = ("x".repeat(99), "{"x".repeat(60)} etcetera")
  error = patterns("error")
  expect in_full("{long}Error: /a/b.c", error) == "{cut} b.c, matching Error: b.c"
  expect in_full("{long} error", error) == "{cut} error"
  expect in_full("{long} fine", error) == "{cut} fine"
  expect in_full("/src/error/a.c", error) == "a.c"
  expect in_full("{long} ", patterns(" $")) == cut
  expect in_full("{long}error {"{long} ".repeat(9)}", error)
    .ends_with("more words, matching error {List.filled(7, cut).join(" ")}")

  expect after("{long}error in a", "{long}error in b", error) == "now b"
  expect after("error in a", "error in {long}", error) == "now {cut}, matching error in {cut}"
}

test "earshot's own words don't pass for what made a line urgent" {
  word = each("more", "etcetera", "now")
  line = "a b {"x".repeat(99)} {"hello ".repeat(70)}{word}"
  expect in_full(line, patterns(word)).ends_with(" more words, matching {word}")
  expect after("a b c {word}", "a b {"x".repeat(99)} {word}", patterns(word))
    .ends_with(" etcetera, matching {word}")
}

type Word = red | green | blue | black

test "a word that wasn't in the last line is always said" (before: List<Word>, words: List<Word>) {
  first_few = words.first_items(20)
  line = first_few.map(word => word.name).join(" ")
  phrase = after(before.first_items(20).map(word => word.name).join(" "), line)
  expect (phrase == "same") == (not words.is_empty() and before.first_items(20) == first_few)
  for word in first_few { expect before.has(word) or phrase.contains(word.name) }
}

// One change as she hears it. Words that don't say what they replace may stand for as many or
// fewer.
type Heard { added: List<Str>, removed: List<Str>? }

fn hear(change: Str) -> Heard {
  if change.strip_prefix("without ") is some(gone) {
    return Heard { added: [], removed: gone.words().list() }
  }

  (added, removed) = change.cut_text(" instead of ")
  Heard { added: added.words().list(), removed: removed.map(gone => gone.words().list()) }
}

// Whether the change can take the place of these words. With `has_neighbors`, its first and last
// words may be ones that stayed.
fn Heard.can_replace(self, words: [Str], has_neighbors: Bool) -> Bool {
  gone = @removed else return words.size <= @added.size
  first = @added.first_items(1)
  last = @added.last_items(1)
  words == gone or (has_neighbors and [first + gone, gone + last, first + gone + last].has(words))
}

// Whether these changes, made in order somewhere in `before`, can turn it into `words`.
fn can_reach(before: [Str], changes: [Heard], words: [Str], has_neighbors: Bool) -> Bool {
  change = changes.first() else return before == words
  if words.first_items(change.added.size) == change.added {
    for size in 0..=before.size {
      if change.can_replace(before[..size], has_neighbors)
          and can_reach(before[size..], changes[1..], words[change.added.size..], has_neighbors) {
        return true
      }
    }
  }

  before.first() is some(first)
    and words.first() == first
    and can_reach(before[1..], changes, words[1..], has_neighbors)
}

type Words = List<Word> where 1 <= it.size <= 6

test "the changes account for every word that's gone, and no word is both gone and new" (
  previous: Words,
  next: Words,
) {
  // Between semicolons, only words that changed are said.
  (gap, has_neighbors) = each(("; ", false), (" ", true))
  before = "paint the fence{gap}{previous.map(word => word.name).join(gap)}{gap}again"
  line = "paint the fence{gap}{next.map(word => word.name).join(gap)}{gap}again"
  said = after(before, line).strip_prefix("now ").map(rest => copy rest) else return
  changes = said.split_text(", ").map(hear)
  expect can_reach(before.words().list(), changes, line.words().list(), has_neighbors)
  if has_neighbors { return }  // A neighbor may be the same word as one that's gone from elsewhere.

  for change in changes {
    for gone in change.removed else [] { expect not changes.any(other => other.added.has(gone)) }
  }
}

test "if one word alone has changed, that's all she hears of, whatever the others are" (
  previous: Words,
  place: u8,
  changed: Word,
) {
  before = ["paint"] + previous.map(word => word.name)
  at = 1 + place % previous.size
  if before[at] == changed.name { return }

  var words = copy before
  words[at] = changed.name
  needs_place = before.count(word => word == before[at]) > 1
  said = if needs_place { words[at - 1..].first_items(3) } else { words[at..=at] }
  expect after(before.join(" "), words.join(" ")) == "now {said.join(" ")}"
}

table Value | before: Str | after: Str {
  count     | "0"         | "3"
  other     | "12"        | "40"
  state     | "up"        | "down"
  result    | "ok"        | "7"
  time      | "5"         | "1.5s"
}

table Separator | text: Str {
  space         | ""
  comma         | ","
  semicolon     | ";"
}

// A name and a value, such as "cache up,".
type Field { value: Value, is_changed: Bool, separator: Separator }
type Fields = List<Field> where 1 <= it.size <= 5

fn Field.new_value(self) -> Str {
  if @is_changed { @value.after } else { @value.before }
}

test "a value that could be another field's is said with the words beside it, and no others" (
  fields: Fields,
  is_name_first: Bool,
) {
  var before = List<Text>(), words = List<Text>(), said = Set<Int>()
  numbers = fields.count(field => field.new_value().to_u64() is not none)
  for index, field in fields {
    name = ["db", "cache", "queue", "web", "mail"][index]
    ending = field.separator.text
    pair = if is_name_first { "{name} _{ending}" } else { "_ {name}{ending}" }
    before.push(pair.replace("_", field.value.before))
    words.append(pair.replace("_", field.new_value()).words().map(word => copy word))
    if not field.is_changed { continue }

    at = 2 * index + if is_name_first { 1 } else { 0 }
    said.add(at)
    if (numbers > 1 and field.new_value().to_u64() is not none)
        or fields.count(other => other.value == field.value) > 1 {
      said.extend([2 * index, 2 * index + 1])
      if is_name_first and field.separator is :space { said.add(at + 1) }
      if not is_name_first and fields.get(index - 1)?.separator is some(:space) { said.add(at - 1) }
    }
  }

  var runs = List<Text>()
  for at, word in words {
    if not said.has(at) { continue }
    if said.has(at - 1) and not runs.is_empty() {
      runs[runs.size - 1].add(" {word}")
    } else {
      runs.push(word)
    }
  }

  expect after(before.join(" "), words.join(" "))
    == if runs.is_empty() { "same" } else { "now {runs.join(", ")}" }
}

test "there's always something to say" (previous: Text, text: Text) {
  expect not after(previous, text).is_blank()
}
