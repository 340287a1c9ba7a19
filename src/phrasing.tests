expect speaking_time("three short words.", 180) == 1.25s
expect speaking_time("three short words.", 360) == 750ms
expect speaking_time("12345", 180) > speaking_time("hello", 180)

expect in_full("07:04:01  opened /var/db/app.db") == "opened app.db"
expect in_full("  ") == "blank"
expect in_full(each("\u{b}", "\u{a0} \u{3000}")) == "blank"
expect in_full("hello ".repeat(100)) == "{"hello ".repeat(59)}hello, and 40 more words"
expect in_full("x".repeat(99)) == "{"x".repeat(60)} etcetera"

expect after("Compiling src/a.c with gcc", "Compiling src/b.c with gcc") == "now b.c"
expect after("GET /a took 5 ms status 200", "GET /a took 9 ms status 500") == "now 9, 500"
expect after("the tests did pass", "the tests did not pass") == "now not"
expect after("the tests did not pass", "the tests did pass") == "now without not"

expect after("health of service alpha not running", "health of service beta running")
  == "now beta instead of alpha not"

expect after("5 passed, 0 failed", "0 passed, 5 failed") == "0 passed, 5 failed"
expect after("07:04:01 tick", "07:04:02 tick") == "same"
expect after("Checking src/a/mod.rs", "Checking src/b/mod.rs") == "now b/mod.rs"
expect after("Compiling the parser", "Linking the program") == "Linking the program"
expect after("", "") == "blank"

expect after("Tests run: 12, Failures: 1, Errors: 0", "Tests run: 12, Failures: 2, Errors: 0")
  == "now Failures: 2,"

expect after("db: up, cache: up, queue: up", "db: up, cache: down, queue: up") == "now cache: down,"
expect after("GET /a 200 512", "GET /a 200 640") == "now 200 640"
expect after("retry 1 failed", "retry 2 failed") == "now 2"

test "a change at the end of a line that's too long to read is heard" {
  flags = "-Wall ".repeat(100)
  expect after("gcc {flags}a.c", "gcc {flags}b.c") == "now b.c"
}

type Word = red | green | blue | black

test "a word that wasn't in the last line is always said" (before: List<Word>, words: List<Word>) {
  first_few = words.first_items(20)
  line = first_few.map(word => word.name).join(" ")
  phrase = after(before.first_items(20).map(word => word.name).join(" "), line)
  expect (phrase == "same") == (not words.is_empty() and before.first_items(20) == first_few)
  for word in first_few { expect before.has(word) or phrase.contains(word.name) }
}

// One change as she hears it. Words that don't say what they replace may stand for as many or
// fewer.
type Heard { added: List<Str>, removed: List<Str>? }

fn hear(change: Str) -> Heard {
  if change.strip_prefix("without ") is some(gone) {
    return Heard { added: [], removed: gone.words().list() }
  }

  (added, removed) = change.cut_text(" instead of ")
  Heard { added: added.words().list(), removed: removed.map(gone => gone.words().list()) }
}

// Whether these changes, made in order somewhere in `before`, can turn it into `words`.
fn can_reach(before: [Str], changes: [Heard], words: [Str]) -> Bool {
  change = changes.first() else return before == words
  if words.first_items(change.added.size) == change.added {
    for size in 0..=before.size {
      is_meant = if change.removed is some(gone) {
        before[..size] == gone
      } else {
        size <= change.added.size
      }

      if is_meant and can_reach(before[size..], changes[1..], words[change.added.size..]) {
        return true
      }
    }
  }

  before.first() is some(first)
    and words.first() == first
    and can_reach(before[1..], changes, words[1..])
}

type Words = List<Word> where 1 <= it.size <= 6

test "the changes account for every word that's gone, and no word is both gone and new" (
  previous: Words,
  next: Words,
) {
  before = "paint the fence {previous.map(word => word.name).join(" ")} again"
  line = "paint the fence {next.map(word => word.name).join(" ")} again"
  said = after(before, line).strip_prefix("now ").map(rest => copy rest) else return
  changes = said.split_text(", ").map(hear)
  expect can_reach(before.words().list(), changes, line.words().list())
  for change in changes {
    for gone in change.removed else [] { expect not changes.any(other => other.added.has(gone)) }
  }
}

table Value | before: Str | after: Str {
  count     | "0"         | "3"
  other     | "12"        | "40"
  state     | "up"        | "down"
  result    | "ok"        | "7"
  time      | "5"         | "1.5s"
}

table Separator | text: Str {
  space         | ""
  comma         | ","
  semicolon     | ";"
}

// A name and a value, such as "cache up,".
type Field { value: Value, is_changed: Bool, separator: Separator }
type Fields = List<Field> where 1 <= it.size <= 5

fn Field.new_value(self) -> Str {
  if @is_changed { @value.after } else { @value.before }
}

test "a value that could be another field's is said with the words beside it, and no others" (
  fields: Fields,
  is_name_first: Bool,
) {
  var before = List<Text>(), words = List<Text>(), said = Set<Int>()
  numbers = fields.count(field => field.new_value().to_u64() is not none)
  for index, field in fields {
    name = ["db", "cache", "queue", "web", "mail"][index]
    ending = field.separator.text
    pair = if is_name_first { "{name} _{ending}" } else { "_ {name}{ending}" }
    before.push(pair.replace("_", field.value.before))
    words.append(pair.replace("_", field.new_value()).words().map(word => copy word))
    if not field.is_changed { continue }

    at = 2 * index + if is_name_first { 1 } else { 0 }
    said.add(at)
    if (numbers > 1 and field.new_value().to_u64() is not none)
        or fields.count(other => other.value == field.value) > 1 {
      said.extend([2 * index, 2 * index + 1])
      if is_name_first and field.separator is :space { said.add(at + 1) }
      if not is_name_first and fields.get(index - 1)?.separator is some(:space) { said.add(at - 1) }
    }
  }

  var runs = List<Text>()
  for at, word in words {
    if not said.has(at) { continue }
    if said.has(at - 1) and not runs.is_empty() {
      runs[runs.size - 1].add(" {word}")
    } else {
      runs.push(word)
    }
  }

  expect after(before.join(" "), words.join(" "))
    == if runs.is_empty() { "same" } else { "now {runs.join(", ")}" }
}

test "there's always something to say" (previous: Text, text: Text) {
  expect not after(previous, text).is_blank()
}
