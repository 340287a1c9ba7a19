// Compares the real main with a plain model of messages, on generated logs.
import server/scenarios { wait }
import /src/phrasing
import ./helpers { append, quick, with_earshot }

with scenarios

// The follower is run with `-c note -u error -x debug`.
table Body  | text: Str {
  plain     | "plain"
  note      | "note"
  file      | `File "a.py",`
  traceback | "Traceback (most recent call last):"
  progress  | "50%"
  blank     | ""
}

type Sort = ordinary | error | debug
type Entry { is_indented: Bool, body: Body, sort: Sort }
type Entries = List<Entry> where it.size <= 16

// The log is quiet for a while after each of these.
type Bursts = List<Entries> where it.size <= 3

// A line of the log. It has its number in it, so that no progress supersedes another.
type Written { number: Int, is_indented: Bool, body: Body, sort: Sort, text: Text }

fn written(entry: Entry, number: Int) -> Written {
  Entry { is_indented, body, sort } = entry
  label = "{sort.name}-{number}"
  words = match body {
    :blank => ""
    :file => "{body.text} {label}"
    else => "{label} {body.text}"
  }

  text = if is_indented { "  {words}" } else { words }
  Written { number, is_indented, body, sort: if body is :blank { :ordinary } else { sort }, text }
}

// Whether the line at this index is the first unindented one since a traceback began.
fn is_closing(message: [Written], index: Int) -> Bool {
  start = message[..index].find_last_where(line => line.body is :traceback) else return false
  not message[index].is_indented and message[start + 1..index].all(line => line.is_indented)
}

fn continues(message: [Written], line: Written) -> Bool {
  first = message[0]
  is_progress = first.body is :progress and first.sort is :ordinary
  if is_progress or first.body is :blank or line.body is :blank { return false }
  line.is_indented or line.body is :note or is_closing(message + [line], message.size)
}

fn messages_of(lines: [Written]) -> List<List<Written>> {
  var messages = List<List<Written>>()
  for line in lines {
    if messages.last() is some(last) and continues(last, line) {
      messages[messages.size - 1].push(line)
    } else {
      messages.push([line])
    }
  }

  messages
}

fn included(message: [Written]) -> List<Written> { message.filter(line => line.sort is not :debug) }

fn errors(message: [Written]) -> List<Written> { message.filter(line => line.sort is :error) }

fn said_of(message: [Written]) -> List<Written> {
  lines = included(message)
  var chosen = lines.first_items(1) + errors(message).first_items(3)
  if message.any(line => line.body is :traceback) {
    closing = lines.filter(line => is_closing(message, line.number - message[0].number))
    chosen.extend(closing.last_items(1))
    chosen.extend(lines.filter(line => line.body is :file).last_items(1))
  } else {
    chosen.extend(lines.first_items(2))
  }

  lines.filter(line => chosen.has(line))
}

// Whether it's an ordinary message that's said after a newer urgent one.
fn is_earlier(message: [Written], said_before: [List<Written>]) -> Bool {
  errors(message).is_empty()
    and said_before.any(other => errors(other).any(line => line.number > message[0].number))
}

fn phrase_of(message: [Written], is_old: Bool, just_heard: Text?) -> Text {
  cue = if is_old { "earlier, " } else if errors(message).is_empty() { "" } else { "urgent, " }
  if included(message) is [line] and just_heard is some(previous) {
    return "{cue}{phrasing.after(previous, line.text)}"
  }

  said = said_of(message)
  more = included(message).size - said.size
  more_urgent = errors(message).size - errors(said).size
  var pieces = said.map(line => phrasing.in_full(line.text))
  if more > 0 { pieces.push(more.with_noun("more line", "more lines")) }
  "{cue}{pieces.join(". ")}{if more_urgent > 0 { ", {more_urgent} urgent" } else { "" }}"
}

fn answer_of(message: [Written]) -> Text {
  if message is [line] { return "build line {line.number}: {line.text}\n" }

  first = message[0].number
  lines = message.map(line => "{line.text}\n").join("")
  "build lines {first} to {first + message.size - 1}:\n{lines}"
}

test "she hears each message as the model says, and can get all of it back" (bursts: Bursts) {
  with_earshot("{quick} -c note -u error -x debug", [("build", "")], earshot => {
    var all = List<List<Written>>(), spoken = List<List<Written>>(), line_count = 0
    for entries in bursts {
      lines = List.filled_by(entries.size, index => written(entries[index], line_count + index + 1))
      line_count += lines.size
      append("build", lines.map(line => "{line.text}\n").join(""))
      wait(6s)

      messages = messages_of(lines)
      all.extend(messages)
      spoken.extend(
        messages
          .filter(message => not included(message).is_empty())
          .sorted_by(message => errors(message).is_empty())
      )
    }

    var expected = if spoken.is_empty() { "" } else { "build: " }, just_heard: Text? = none
    for index, message in spoken {
      is_old = is_earlier(message, spoken[..index])
      if index > 0 and is_old != is_earlier(spoken[index - 1], spoken[..index - 1]) {
        just_heard = none
      }

      expected.add("{phrase_of(message, is_old, just_heard)}\n")
      just_heard = if included(message) is [line] { line.text } else { none }
    }

    for index, message in spoken {
      earshot.type_text("last {spoken.size - index}\nmessage {spoken.size - index}\n")
      expected.add(answer_of(included(message)[..1]) + answer_of(message))
    }

    for message in all {
      for line in message {
        earshot.type_text("line {line.number}\nmessage here\n")
        expected.add(answer_of([line]) + answer_of(message))
      }
    }

    said = spoken.sum(message => said_of(message).size)
    told = spoken.sum(message => included(message).size)
    earshot.type_text("status\nquit\n")
    expected.add("{line_count.with_noun("line", "lines")}: {said} spoken, {told - said} counted, ")
    expected.add("{line_count - told} excluded, 0 waiting\n")
    expect earshot.wait_for_exit(20s) == 0 and earshot.stdout() == expected
  })
}
