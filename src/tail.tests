import sim
import system { FakeDisk, FileTime }
import tasks

with Fs, Disk, FileInfo, FileControl = FakeDisk.new()

fn append(path: Path, text: Str) { io.open_to_write(path).add(text) }

fn rewrite(path: Path, text: Str) {
  io.open_to_write(path).resize(0)
  append(path, text)
}

fn follow(from_start: Bool = false) -> Tail { Tail.open("log", from_start, Clock.monotonic()) }

// A notice or a repeat is in brackets.
fn describe(event: Event) -> Text {
  match event {
    :line(line, _) => line.utf8_lossy()
    :repeat(line, _) => "[again {line.utf8_lossy()}]"
    :notice(notice) => "[{notice.name}]"
  }
}

// Polls until there's no more, and returns what's found.
fn Tail.catch_up(edit self) -> List<Text> {
  var found = List<Text>()
  loop {
    news = @poll(Clock.monotonic())
    found.append(news.events.map(describe))
    if not news.has_more() { return found }
  }
}

test "it starts at the end, but keeps the start of an unfinished line" {
  append("log", "old\nhal")
  var tail = follow(), whole = follow(from_start: true)
  _ = tasks.sleep(1m)
  expect tail.catch_up().is_empty()
  append("log", "f\n")
  expect tail.catch_up() == ["half"] and whole.catch_up() == ["old", "half"]
}

test "a line with no ending is given out after two quiet seconds" {
  append("log", "Password:")
  var tail = follow(from_start: true)
  expect tail.catch_up().is_empty()
  _ = tasks.sleep(2s)
  expect tail.catch_up() == ["Password:"] and tail.catch_up().is_empty()
}

test "a truncation is noticed, whatever size the file has grown back to" {
  append("log", "first\n")
  var tail = follow()
  line = each("a", "other", "a much longer line")
  rewrite("log", "{line}\n")
  expect tail.catch_up() == ["[truncated]", line]
}

test "a rewrite is noticed if it changes any of the last 4 KB" {
  ending = "{"x".repeat(4_093)}\n"
  append("log", "a\n{ending}")
  var tail = follow()
  rewrite("log", "b\n{ending}")
  expect tail.catch_up()[..2] == ["[truncated]", "b"]
}

fn touch(path: Path) {
  file_details.set_metadata(io.open_to_write(path), modified: FileTime.of(Clock.now()))
}

// Returns all that's found in the next second.
fn Tail.follow_for_a_second(edit self) -> List<Text> {
  var found = @catch_up()
  while @survey() {}
  _ = tasks.sleep(1s)
  found + @catch_up()
}

type Change =
  | append
  | slow_append
  | touch
  | chmod
  | rewrite_same
  | rewrite_line(at: u8, is_truncated_first: Bool)

type Changes = List<Change> where it.size <= 5

// The lines are long, so that a log may take several reads.
test "each rewrite is told, and nothing else has an old line given out as new" (
  count: LineCount,
  from_start: Bool,
  changes: Changes,
) {
  sim.set_max_delay(0ms)
  var lines = List.filled_by(count, index => "{index} a {"x".repeat(20_000)}")
  append("log", "{lines.join("\n")}\n")
  var tail = follow(from_start)
  expect tail.follow_for_a_second().size == if from_start { count } else { 0 }

  for index, change in changes {
    var expected = List<Text>()
    match change {
      :append | :slow_append => {
        // Linux sets a file's time before its size, and the writer may be held up in between.
        if change is :slow_append {
          touch("log")
          expect tail.catch_up().is_empty()
          _ = tasks.sleep(300ms)
          expect tail.catch_up().is_empty()
        }

        lines.push("{index} a")
        append("log", "{index} a\n")
        expected = ["{index} a"]
      }
      :chmod => file_details.chmod("log", 0o600)
      :touch | :rewrite_same => {
        if change is :touch { touch("log") } else { rewrite("log", io.read_text("log")) }
        expected = lines.map(line => "[again {line}]")
      }
      :rewrite_line(at, is_truncated_first) => {
        edit line = lines[at % lines.size]
        line = if line.has('a') { line.replace("a", "b") } else { line.replace("b", "a") }
        if is_truncated_first { rewrite("log", "") }
        io.open_to_write("log").write_at(0, "{lines.join("\n")}\n")
        expected = ["[truncated]"] + lines
      }
    }

    expect tail.follow_for_a_second().map(brief) == expected.map(brief)
  }
}

fn brief(found: Text) -> Text { found.trim_chars(ascii_set("x]")) }

test "a log that's rewritten again and again is counted while that goes on" {
  append("log", "error\n")
  var tail = follow(), found = List<Text>()
  for _ in 0..7 {
    _ = tasks.sleep(100ms)
    rewrite("log", "error\n")
    found.append(tail.catch_up())
  }

  expect found.has("[again error]")
}

test "until what was skipped has been surveyed, a rewrite of it is counted" {
  ending = "x".repeat(5_000)
  append("log", "a\n{ending}\n")
  var tail = follow()
  _ = tasks.sleep(1s)
  rewrite("log", "b\n{ending}\n")
  expect tail.catch_up().is_empty()
  _ = tasks.sleep(1s)
  expect tail.catch_up() == ["[again b]", "[again {ending}]"]
}

test "a rewrite is noticed while the log is still being read" {
  filler = "{"x".repeat(2 * chunk_bytes)}\n"
  append("log", "a\n{filler}{filler}")
  var tail = follow(from_start: true)
  expect tail.poll(Clock.monotonic()).events == [:line("a".bytes, 0)]
  _ = tasks.sleep(10ms)
  rewrite("log", "b\n{filler}")
  if each(true, false) { _ = tail.poll(Clock.monotonic()).has_more() }
  append("log", filler)
  expect tail.follow_for_a_second().has("b")
}

test "a line that changes while its log's repeats are being counted is new" {
  filler = "{"x".repeat(3 * chunk_bytes)}\n"
  append("log", "{filler}a\n{filler}")
  var tail = follow(from_start: true)
  _ = tail.catch_up()
  _ = tasks.sleep(1s)
  if each(true, false) {
    io.save("log", io.read("log"))
  } else {
    touch("log")
    _ = tail.catch_up()
    _ = tasks.sleep(1s)
  }

  expect tail.poll(Clock.monotonic()).has_more()
  _ = tasks.sleep(10ms)
  rewrite("log", "{filler}b\n{filler}")
  expect tail.follow_for_a_second().map(brief).last_items(4) == ["[truncated", "", "b", ""]
}

test "a touch doesn't have half a line given out early" {
  append("log", "hal")
  var tail = follow(from_start: true)
  _ = tail.catch_up()
  _ = tasks.sleep(10ms)
  touch("log")
  expect tail.follow_for_a_second().is_empty()
  append("log", "f\n")
  expect tail.follow_for_a_second() == ["half"]
}

test "a line with no ending is counted if its log is rewritten" {
  append("log", "error")
  var tail = follow(from_start: true)
  expect tail.follow_for_a_second().is_empty()
  rewrite("log", "error")
  expect tail.follow_for_a_second() == ["error", "[again error]"]
}

test "a line with no ending is given out once if its file is truncated" {
  append("log", "half")
  var tail = follow(from_start: true), found = tail.catch_up()
  _ = tasks.sleep(each(0s, 2s))
  found.append(tail.catch_up())
  rewrite("log", "new\n")
  found.append(tail.catch_up())
  expect found == ["half", "[truncated]", "new"]
}

test "a replaced file's line with no ending is given out, even if the file can't be read" {
  append("log", "half")
  var tail = follow(from_start: true)
  io.rename("log", "log.1")
  append("log", "")
  expect tail.catch_up() == ["[replaced]"]

  is_readable = each(true, false)
  _ = tasks.sleep(5m)
  if not is_readable { Disk.size.answer_next(:failed(:other)) }
  expect tail.catch_up().join(" ") == if is_readable { "half" } else { "half [unreadable]" }
  expect tail.replaced.is_empty()
}

test "a rotated file is read to its end, and for as long as its writer goes on" {
  append("log", "")
  var tail = follow()
  append("log", "a\n".repeat(200_000))
  io.rename("log", "log.1")
  append("log", "new\n")
  found = tail.catch_up()
  expect found.size == 200_002 and found.last_items(2) == ["[replaced]", "new"]

  append("log.1", "late\n")
  expect tail.catch_up() == ["late"]
  _ = tasks.sleep(5m)
  expect tail.catch_up().is_empty() and tail.replaced.is_empty()
}

test "a file that comes and goes while an older one is being read isn't missed" {
  append("log", "")
  var tail = follow()
  append("log", "a\n".repeat(400_000))
  io.rename("log", "log.1")
  append("log", "middle\n")
  expect tail.poll(Clock.monotonic()).has_more()
  io.rename("log", "log.2")
  append("log", "last\n")
  expect tail.catch_up().last_items(5) == ["a", "[replaced]", "middle", "[replaced]", "last"]
}

test "a rotated file's 5 quiet minutes begin when it's rotated, and again with each line" {
  append("log", "")
  var tail = follow()
  _ = tasks.sleep(1h)
  io.rename("log", "log.1")
  append("log", "")
  expect tail.catch_up() == ["[replaced]"]
  for _ in 0..2 {
    _ = tasks.sleep(299s)
    expect tail.catch_up().is_empty()
    append("log.1", "late\n")
    expect tail.catch_up() == ["late"]
  }
}

test "a log that's replaced again and again doesn't keep every file open" {
  append("log", "")
  var tail = follow()
  for index in 0..300 {
    io.save("log", "{index}\n")
    expect tail.catch_up() == ["[replaced]", "{index}"]
  }

  expect tail.replaced.size <= 100
}

test "of too many replaced files, it's the quietest that's closed, and its last line is kept" {
  sim.set_max_delay(0ms)  // All of this has to take under 2 seconds, or "half" would come sooner.
  append("log", "")
  var tail = follow(), found = List<Text>()
  io.rename("log", "log.1")
  for index in 0..=max_replaced {
    io.save("log", if index == 0 { "half" } else { "" })
    append("log.1", "{index}\n")
    found = tail.catch_up()
    _ = tasks.sleep(10ms)
  }

  append("log.1", "late\n")
  expect found + tail.catch_up() == ["{max_replaced}", "half", "[replaced]", "late"]
}

test "a replacement that can't be opened is reported, and read once it can be" {
  append("log", "")
  var tail = follow()
  io.save("log", "new\n")
  Fs.denied = ["log"]
  _ = tasks.sleep(2s)
  expect tail.catch_up() == ["[unreadable]"]
  Fs.denied = []
  expect tail.catch_up() == ["[replaced]", "new"]
}

test "a file that's renamed back isn't read twice" {
  append("log", "old\n")
  var tail = follow()
  io.rename("log", "aside")
  append("log", "")
  expect tail.catch_up() == ["[replaced]"]
  io.rename("aside", "log")
  append("log", "new\n")
  expect tail.catch_up() == ["new", "[replaced]"]
}

// Follows a log that holds `before`, and returns what's found once it's replaced.
fn found_after_replacing(before: Str, after: Str) -> Text {
  io.save("log", before)
  var tail = follow(from_start: true)
  _ = tail.catch_up()
  io.save("log", after)
  found = tail.catch_up()
  _ = tasks.sleep(2s)
  (found + tail.catch_up()).join(" ")
}

test "a copy's old lines are repeats, and the rest are new" {
  expect found_after_replacing("one\ntwo\n", "one\ntwo\nthree\n")
    == "[replaced] [again one] [again two] three"
  expect found_after_replacing("one\n", "one\none\n") == "[replaced] [again one] one"
  expect found_after_replacing("one\n", "one\n") == "[replaced] [again one]"
}

test "a line with no ending is only new in a copy if it has grown" {
  expect found_after_replacing("one", "one") == "one [replaced] [again one]"
  expect found_after_replacing("one", "one\ntwo\n") == "one [replaced] [again one] two"
  expect found_after_replacing("ERR", "ERROR\n") == "ERR [replaced] [again ERR] ERROR"
}

test "a file that lacks the end of the old one is a new log" {
  expect found_after_replacing("one\ntwo\n", "one\n") == "[replaced] one"
  expect found_after_replacing("one\ntwo\n", "one\nsix\nten\n") == "[replaced] one six ten"
  expect found_after_replacing("one\ntwo\n", "two\nthree\n") == "[replaced] two three"
}

test "a rerun that only differs near its start isn't a copy" {
  ending = "x".repeat(5_000)
  expect found_after_replacing("a PASS\n{ending}\n", "a FAIL\n{ending}\n")
    == "[replaced] a FAIL {ending}"
}

type LineCount = Int where 1 <= it <= 30
type Alteration = nothing | change(at: u8) | remove(at: u8) | insert(at: u8)

// The lines are long, so that a log may take several reads.
test "lines are only repeats if the new file begins with every old one" (
  count: LineCount,
  alteration: Alteration,
  is_longer: Bool,
) {
  before = List.filled_by(count, index => "{index} pass {"x".repeat(10_000)}\n")
  var after = copy before
  match alteration {
    :nothing => {}
    :change(at) => after[at % count] = after[at % count].replace("pass", "fail")
    :remove(at) => after.remove(at % count)
    :insert(at) => after.insert(at % count, "inserted\n")
  }

  if is_longer { after.push("added\n") }
  expect found_after_replacing(before.join(""), after.join("")).count("[again ")
    == if alteration is :nothing { count } else { 0 }
}

test "a copy may take several reads" {
  old_lines = "{"x".repeat(999)}\n".repeat(600)
  found = found_after_replacing(old_lines, "{old_lines}new\n")
  expect found.count("[again x") == 600 and found.ends_with("x] new")
}

test "of the copies that come while it's behind, only the newest is read" {
  append("log", "")
  var tail = follow()
  append("log", "{"x".repeat(5 * chunk_bytes)}\n")
  for line in ["one", "two", "three"] {
    io.save("log", "{io.read_text("log")}{line}\n")
    expect tail.poll(Clock.monotonic()).events.is_empty()
  }

  found = tail.catch_up()
  expect found.size == 6 and found[1] == "[replaced]" and found[3..] == ["one", "two", "three"]
}

test "a copy that's rewritten as soon as it's found has only new lines" {
  old_lines = "one\n".repeat(each(2, 100_000))
  append("log", old_lines)
  var tail = follow()
  io.save("log", old_lines)
  expect tail.poll(Clock.monotonic()).events.has(:notice(:replaced))
  rewrite("log", "six\n")
  expect tail.catch_up() == ["[truncated]", "six"]
}

type Repetition = touch | rewrite | copy_over

// Follows a log of ten lines and this many bytes from its end, and then has its text repeated.
fn follow_repeated(size: Size, repetition: Repetition) -> Tail {
  text = "{"{"x".repeat(999_999)}\n".repeat(9)}{"x".repeat(size - 9_000_001)}\n"
  append("log", text)
  var tail = follow()
  while tail.survey() {}
  _ = tasks.sleep(1s)
  match repetition {
    :touch => touch("log")
    :rewrite => rewrite("log", text)
    :copy_over => io.save("log", text)
  }

  tail
}

test "a repeat of ten million bytes is given out, and a longer one is only announced" {
  set_time_limit(120s)
  repetition = each(Repetition.all)
  (size, count, event) = each((10_000_000, 10, "[again "), (10_000_001, 1, "[repeated"))
  news = List<Text>.filled(count, event)
  var tail = follow_repeated(size, repetition)
  found = (tail.follow_for_a_second() + tail.follow_for_a_second()).map(brief)
  expect found == if repetition is :copy_over { ["[replaced"] + news } else { news }
  append("log", "new\n")
  expect tail.follow_for_a_second() == ["new"]
}

test "a new line doesn't wait for a large repeat, whenever it comes" {
  set_time_limit(120s)
  var tail = follow_repeated(10_000_001, each(Repetition.all)), found = List<Text>()

  // It takes 39 polls to read the log once.
  for _ in 0..each(1, 20, 39, 45) {
    found.append(tail.poll(Clock.monotonic()).events.map(describe))
    _ = tasks.sleep(20ms)
  }

  if each(true, false) { io.rename("log", "log.1") }
  append("log", "new\n")
  for _ in 0..2 {
    found.append(tail.poll(Clock.monotonic()).events.map(describe))
  }

  expect found.has("new")

  found.append(tail.follow_for_a_second())
  expect found.filter(event => event is not "[replaced]" | "[repeated]") == ["new"]
  expect found.count(event => event == "[repeated]") <= 1
}

test "a large copy is followed on from the old file's end, even in the middle of a line" {
  set_time_limit(120s)
  old_text = "{"x".repeat(max_repeated_bytes)}\nERR"
  append("log", old_text)
  var tail = follow()
  io.save("log", old_text)
  expect tail.poll(Clock.monotonic()).events.map(describe) == ["[replaced]", "[repeated]"]
  if each(true, false) {
    append("log", "OR\n")
    expect tail.follow_for_a_second() == ["ERROR"]
  } else {
    rewrite("log", "six\n")
    expect tail.follow_for_a_second() == ["[truncated]", "six"]
  }
}

test "a large log that's rewritten with other text is new" {
  set_time_limit(120s)
  var tail = follow_repeated(10_000_001, :copy_over)
  _ = tail.follow_for_a_second()
  io.open_to_write("log").write_at(0, "a")
  expect tail.follow_for_a_second().map(brief)[..2] == ["[truncated", "a"]
}

test "a missing file is reported once, and read from its start when it comes" {
  var tail = follow()
  expect tail.catch_up().is_empty()
  _ = tasks.sleep(2s)
  expect tail.catch_up() == ["[missing]"] and tail.catch_up().is_empty()
  append("log", "a\n")
  expect tail.catch_up() == ["[found]", "a"]
}

test "a failed read loses nothing" {
  append("log", "")
  var tail = follow()
  append("log", "a\n")
  _ = tasks.sleep(2s)
  Disk.size.answer_next(:failed(:other))
  expect tail.catch_up() == ["[unreadable]"]
  expect tail.catch_up() == ["a", "[found]"]
}

type Step = write | write_to_rotated | truncate | rotate | replace_by_copy | remove | poll

test "each line is read exactly once, whatever happens to the file" (steps: List<Step>) {
  append("log", "")
  var tail = follow(), written = List<Text>(), found = List<Text>()
  for index, step in steps {
    // A truncation destroys what wasn't read, and a file can't be read if it's never seen.
    if step is :truncate | :poll or not tail.is_reading("log") { found.append(tail.catch_up()) }
    match step {
      :write => append("log", "{index}\n")
      :write_to_rotated => if io.exists("log.1") { append("log.1", "{index}\n") } else { continue }
      :truncate => rewrite("log", "{index}\n")
      :rotate => if io.exists("log") { io.rename("log", "log.1") }
      :replace_by_copy => if io.exists("log") {
        io.save("log", "{io.read_text("log")}{index}\n")
      } else {
        continue
      }
      :remove => io.remove("log")
      :poll => {}
    }

    if step is :write | :write_to_rotated | :truncate | :replace_by_copy { written.push("{index}") }
  }

  found.append(tail.catch_up())
  expect found.filter(line => not line.starts_with("[")).sorted() == written.sorted()
}

fn Tail.is_reading(self, path: Path) -> Bool {
  named = io.stat(path) else return true
  @current is some(cursor) and cursor.identity.is_same_file(named)
}

type BusyStep = write | flood | rotate | replace_by_copy | rename_away_and_back
type BusySteps = List<BusyStep> where it.size <= 6

// There's only one poll after each change, and a flood takes several.
test "however far behind it is, each line is read once and in order" (steps: BusySteps) {
  set_time_limit(120s)
  append("log", "")
  var tail = follow(), written = List<Text>(), events = List<Event>()
  for index, step in steps {
    line = "{index}{if step is :flood { " ".repeat(3 * chunk_bytes) } else { "" }}\n"
    match step {
      :write | :flood => append("log", line)
      :rotate => {
        io.rename("log", "rotated")
        append("log", line)
      }
      :replace_by_copy => io.save("log", concat([io.read("log"), line]))
      :rename_away_and_back => {
        io.rename("log", "aside")
        append("log", "")
        events.append(tail.poll(Clock.monotonic()).events)
        io.rename("aside", "log")
        append("log", line)
      }
    }

    written.push("{index}")
    events.append(tail.poll(Clock.monotonic()).events)
  }

  found = events.map(describe) + tail.catch_up()
  expect found.filter(line => not line.starts_with("[")).map(line => copy line.trim()) == written
}
