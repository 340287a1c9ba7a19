import ./progress

const build = 0
const server = 1

fn narrator_with(backlog: Duration = 10s, urgent_backlog: Duration = 1m) -> Narrator {
  Narrator.new(["build", "server"], Pace { rate: 180, backlog, urgent_backlog })
}

fn kind_of(text: Str) -> Kind {
  if text.starts_with("error") { return :urgent }
  if progress.topic(text) is some(topic) { :progress(:found(topic)) } else { :ordinary }
}

fn Narrator.add(edit self, log: Size, lines: [Str]) {
  for text in lines { @receive(log, @received + 1, text, kind_of(text)) }
}

fn Narrator.begin_message(edit self, log: Size, lines: [Str]) {
  for text in lines {
    line = Line {
      text,
      kind: kind_of(text),
      is_indented: true,
      file: 0,
      read_at: Clock.monotonic(),
    }

    @gather(log, @received + 1, line)
  }
}

fn Narrator.add_message(edit self, log: Size, lines: [Str]) {
  @begin_message(log, lines)
  @complete(log)
}

fn Narrator.hear_all(edit self) -> List<Text> {
  var phrases = List<Text>()
  while @begin() is some(phrase) {
    phrases.push(phrase)
    @finish(:heard)
  }

  phrases
}

test "a log is named when it changes, and only then" {
  var narrator = narrator_with()
  narrator.add(build, ["start", "linking"])
  narrator.add(server, ["ready"])
  narrator.add(build, ["done"])
  expect narrator.hear_all() == ["build: start", "linking", "server: ready", "build: done"]
}

test "a line that begins with another log's name isn't taken for that log's" {
  var narrator = narrator_with()
  narrator.add(build, ["starting", "server: refused", "giving up"])
  expect narrator.hear_all() == ["build: starting", "build: server: refused", "giving up"]
}

test "changes are from the line that was heard, and not from one that was skipped" {
  var narrator = narrator_with(backlog: 0s)
  narrator.add(build, ["test one passed"])
  _ = narrator.hear_all()
  narrator.add(build, ["test two failed", "test one failed"])
  expect narrator.hear_all() == ["1 skipped. now failed"]
}

test "a line is said in full after another log's" {
  var narrator = narrator_with()
  narrator.add(build, ["job a done"])
  narrator.add(server, ["job b done", "job c done"])
  expect narrator.hear_all() == ["build: job a done", "server: job b done", "now c"]
}

test "similar lines take less of the budget" {
  var narrator = narrator_with()
  narrator.add(
    build,
    ["a", "b", "c", "d"]
      .map(name => "Compiling the module {name} with no warnings")
      .map(text => text[..]),
  )
  expect narrator.hear_all()[1..] == ["now b", "now c", "now d"]
}

test "outdated progress is counted" {
  var narrator = narrator_with()
  narrator.add(build, ["copied 10%", "copied 20%", "copied 30%"])
  expect narrator.hear_all() == ["build: 2 outdated. copied 30%"]
}

test "an urgent line interrupts an ordinary one, which is then said again" {
  var narrator = narrator_with()
  narrator.add(build, ["start"])
  expect narrator.begin() == "build: start" and not narrator.should_interrupt()
  narrator.add(build, ["error one"])
  expect narrator.should_interrupt()
  narrator.finish(:interrupted)
  expect narrator.hear_all() == ["build: urgent, error one", "earlier, start"]
}

test "an urgent line isn't said as changes from an earlier one" {
  var narrator = narrator_with()
  narrator.add(build, ["ok in job a", "error in job a"])
  expect narrator.hear_all() == ["build: urgent, error in job a", "earlier, ok in job a"]
  narrator.add(build, ["error in job b"])
  expect narrator.hear_all() == ["urgent, error in job b"]
}

test "a count of repeated urgent lines doesn't make a line earlier" {
  var narrator = narrator_with()
  narrator.add(build, ["recovered"])
  narrator.receive(build, 2, "error", :urgent, is_repeat: true)
  expect narrator.hear_all() == ["build: 1 urgent repeated", "recovered"]
}

test "urgent lines that don't fit are counted as urgent" {
  var narrator = narrator_with(urgent_backlog: 0s)
  narrator.add(server, ["error a", "error b", "error c", "error d"])
  expect narrator.hear_all() == ["server: urgent, error a", "2 urgent skipped. urgent, now d"]
}

test "news about a file comes between its old lines and its new ones" {
  var narrator = narrator_with()
  narrator.add(build, ["job a done"])
  narrator.notify(build, :missing)
  narrator.notify(build, :replaced)
  narrator.add(build, ["job b done"])
  expect narrator.hear_all() == ["build: job a done", "build: file replaced", "job b done"]
}

test "news of a repeat neither replaces other news nor gives way to it" {
  var narrator = narrator_with()
  for notice in [Notice.replaced, :repeated, :repeated] { narrator.notify(build, notice) }
  _ = narrator.begin()
  narrator.finish(:interrupted)
  expect narrator.hear_all() == ["build: file replaced", "build: file repeated"]
  for notice in [Notice.repeated, :truncated] { narrator.notify(build, notice) }
  expect narrator.hear_all() == ["build: file repeated", "build: file truncated"]
}

test "interrupted news about a file is said again" {
  var narrator = narrator_with()
  narrator.notify(server, :unreadable)
  _ = narrator.begin()
  narrator.finish(:interrupted)
  expect narrator.hear_all() == ["server: file unreadable"]
}

test "an answer interrupts an ordinary line, but waits for an urgent one" {
  var narrator = narrator_with()
  narrator.add(build, ["start"])
  _ = narrator.begin()
  narrator.reply("the answer")
  expect narrator.should_interrupt()
  narrator.finish(:interrupted)
  narrator.add(build, ["error"])
  expect narrator.hear_all() == ["build: urgent, error", "the answer", "build: earlier, start"]
}

test "an answer that's cut short is said again" {
  var narrator = narrator_with()
  narrator.reply("the answer")
  _ = narrator.begin()
  narrator.add(build, ["error"])
  narrator.finish(:interrupted)
  expect narrator.hear_all() == ["build: urgent, error", "the answer"]
}

test "a line that's tried twice is only one step back" {
  var narrator = narrator_with()
  narrator.add(build, ["one", "two"])
  _ = narrator.begin()
  narrator.finish(:interrupted)
  _ = narrator.hear_all()
  expect narrator.messages_said.map(place => place.number) == [1, 2]
}

test "hushing counts all that it skips, and the status adds up" {
  var narrator = narrator_with()
  narrator.add(build, ["error a", "error b", "one", "two", "three"])
  narrator.receive(build, 6, "noise", :excluded)
  _ = narrator.begin()
  narrator.hush()
  expect narrator.should_interrupt()
  narrator.finish(:interrupted)
  expect narrator.status() == "6 lines: 0 spoken, 0 counted, 1 excluded, 5 waiting"
  expect narrator.hear_all() == ["build: 2 urgent skipped", "3 skipped"]
  expect narrator.status() == "6 lines: 0 spoken, 5 counted, 1 excluded, 0 waiting"
  expect narrator.summaries_said.map(place => place.number) == [1, 3]
}

test "repeated lines are counted, and urgent ones as urgent" {
  var narrator = narrator_with()
  narrator.receive(build, 1, "one", :ordinary, is_repeat: true)
  narrator.receive(build, 2, "error", :urgent, is_repeat: true)
  narrator.receive(build, 3, "noise", :excluded, is_repeat: true)
  narrator.add(build, ["copied 10%", "copied 20%"])
  expect narrator.hear_all() == ["build: 1 urgent repeated", "1 repeated, 1 outdated. copied 20%"]
  expect narrator.status() == "5 lines: 1 spoken, 3 counted, 1 excluded, 0 waiting"
}

test "a message of several lines is said in full, and so is the line after it" {
  var narrator = narrator_with(backlog: 1m)
  narrator.add(build, ["job a done"])
  narrator.add_message(build, ["job b done", "job c done"])
  narrator.add_message(build, ["job d done"])
  narrator.add_message(build, ["job e done"])
  expect narrator.hear_all()
    == ["build: job a done", "job b done. job c done", "job d done", "now e"]
}

test "a message that begins like earshot's own words has its log named" {
  var narrator = narrator_with()
  narrator.add(build, ["start"])
  narrator.add_message(build, ["server: refused", "twice"])
  expect narrator.hear_all() == ["build: start", "build: server: refused. twice"]
}

test "a message takes only its phrase's time" {
  var narrator = narrator_with(backlog: 5s)
  narrator.add_message(build, List.filled(500, "step"))
  narrator.add(build, ["done"])
  expect narrator.hear_all() == ["build: step. step. 498 more lines", "done"]
  expect narrator.status() == "501 lines: 3 spoken, 498 counted, 0 excluded, 0 waiting"
}

test "urgent messages are kept or skipped whole, and counted by their lines" {
  var narrator = narrator_with(urgent_backlog: 0s)
  narrator.add_message(build, ["a", "error a"])
  narrator.add_message(build, ["b", "b", "b", "error b", "b", "b"])
  narrator.add_message(build, ["error c", "c", "c"])
  expect narrator.hear_all()
    == ["build: urgent, a. error a", "6 urgent skipped. urgent, error c. c. 1 more line"]
}

test "a long message isn't skipped to make room for another log's many short ones" {
  var narrator = narrator_with()
  narrator.add_message(build, List.filled(50, "step"))
  narrator.add(build, ["done"])
  narrator.add(server, List.filled(40, "request"))
  expect narrator.hear_all()[..2] == ["build: step. step. 48 more lines", "done"]
}

test "a message that's cut short is tried again or given up on as a whole" {
  var narrator = narrator_with()
  (outcome, phrase) =
    each((Outcome.interrupted, "build: a. b. 1 more line"), (:abandoned, "build: 3 skipped"))
  narrator.add_message(build, ["a", "b", "c"])
  _ = narrator.begin()
  narrator.finish(outcome)
  expect narrator.hear_all() == [phrase]
}

test "only an urgent phrase begins while an urgent message is incomplete" {
  var narrator = narrator_with()
  narrator.add(server, ["ready", "error a"])
  narrator.notify(server, :missing)
  narrator.reply("the answer")
  narrator.begin_message(build, ["linking", "error b"])
  expect narrator.hear_all() == ["server: urgent, error a"] and narrator.has_more()
  narrator.complete(build)
  expect narrator.hear_all() == [
    "build: urgent, linking. error b",
    "the answer",
    "server: earlier, ready",
    "server: file missing",
  ]
}

test "hushing counts incomplete messages" {
  var narrator = narrator_with()
  narrator.begin_message(build, ["a", "error"])
  narrator.begin_message(server, ["a", "b", "c"])
  expect narrator.status() == "5 lines: 0 spoken, 0 counted, 0 excluded, 5 waiting"
  narrator.hush()
  expect narrator.hear_all() == ["build: 2 urgent skipped", "server: 3 skipped"]
}

test "a message is complete at its thousandth line" {
  var narrator = narrator_with()
  narrator.begin_message(build, List.filled(999, "step"))
  expect narrator.begin() is none
  narrator.begin_message(build, ["step", "another"])
  expect narrator.hear_all() == ["build: step. step. 998 more lines"]
}

test "muting cuts its log's phrase short, and counts it even if the log is unmuted at once" {
  var narrator = narrator_with()
  narrator.add(server, ["one", "two"])
  _ = narrator.begin()
  narrator.mute(build)
  expect not narrator.should_interrupt()
  narrator.mute(server)
  narrator.unmute(server)
  expect narrator.should_interrupt()
  narrator.finish(:interrupted)
  expect narrator.hear_all() == ["server: 2 skipped"]
}

test "missed progress is skipped, but repeated and already outdated lines keep their words" {
  var narrator = narrator_with()
  narrator.add(server, ["copied 10%", "copied 20%"])
  narrator.mute(server)
  narrator.add(server, ["copied 30%", "copied 40%"])
  narrator.receive(server, 5, "one", :ordinary, is_repeat: true)
  narrator.mute(server)
  narrator.hush()
  expect narrator.hear_all().is_empty()
  expect narrator.status() == "5 lines: 0 spoken, 0 counted, 0 excluded, 5 waiting. Muted: server"
  narrator.unmute(server)
  expect narrator.hear_all() == ["server: 1 repeated, 3 skipped, 1 outdated"]
}

test "the count of missed lines comes before the log's new ones" {
  var narrator = narrator_with()
  narrator.mute(server)
  narrator.add(server, ["job a done"])
  narrator.unmute(server)
  narrator.add(server, ["job b done", "job c done"])
  expect narrator.hear_all() == ["server: 1 skipped. job b done", "now c"]
}

test "a message is only missed if it's completed while its log is muted" {
  var narrator = narrator_with()
  narrator.begin_message(server, ["a", "b"])
  narrator.mute(server)
  narrator.add_message(server, ["c"])
  narrator.begin_message(server, ["d"])
  narrator.unmute(server)
  narrator.add_message(server, ["e"])
  expect narrator.hear_all() == ["server: 3 skipped. d. e"]
}

test "a muted log's urgent lines, messages and counts still go first" {
  var narrator = narrator_with()
  narrator.add(build, ["start"])
  narrator.add(server, ["error a", "one"])
  _ = narrator.begin()
  narrator.mute(server)
  expect not narrator.should_interrupt()
  narrator.finish(:heard)
  narrator.add_message(server, ["two", "error b"])
  narrator.receive(server, 6, "error a", :urgent, is_repeat: true)
  expect narrator.hear_all() == ["urgent, two. error b", "1 urgent repeated", "build: start"]
  narrator.unmute_all()
  expect narrator.hear_all() == ["server: 1 skipped"]
}

test "missed lines that come between another log's similar ones take none of its budget" {
  var narrator = narrator_with()
  narrator.mute(server)
  sort = each("line", "repeat", "message")
  for name in ["a", "b", "c", "d"] {
    narrator.add(build, ["Compiling the module {name} with no warnings"])
    if sort == "message" {
      narrator.add_message(server, ["GET", "200"])
    } else {
      narrator.receive(server, 1, "GET", :ordinary, is_repeat: sort == "repeat")
    }
  }

  expect narrator.hear_all()
    == ["build: Compiling the module a with no warnings", "now b", "now c", "now d"]
}
