// Runs the real main on generated sessions, from the files to the printed phrases.
import io
import server/scenarios { HostProcess, wait }
import ./helpers { append, change_files, rename_file, replace_file, with_earshot }

with scenarios

type Source = build | server
type Sort = error | step | debug
type Burst = Int where 1 <= it <= 8

type Step =
  | write(Source, Sort, Burst)
  | truncate_after_half_line(Source, Sort)
  | rewrite(Source)
  | rotate(Source)
  | replace_by_copy(Source, Sort)
  | hush
  | mute(Source)
  | unmute(Source)
  | pause

type Steps = List<Step> where it.size <= 10

// Each line is one word, such as build-error-7.
type Log {
  name: Text,
  in_file: List<Text> = [],
  written: List<Text> = [],  // in order, with a copy's or a rewrite's old lines again
}

fn Log.new_line(edit self, sort: Sort) -> Text {
  line = "{@name}-{sort.name}-{@written.size}"
  @in_file.push(line)
  @written.push(line)
  line
}

// What's gone before the next poll can't be read, so each change is given time to be seen.
fn await_poll() { wait(300ms) }

fn take_step(step: Step, edit logs: [Log], earshot: HostProcess) {
  match step {
    :write(source, sort, count) => {
      text = List.filled_by(count, _ => "{logs[Int(source)].new_line(sort)}\n").join("")
      append("./{source.name}", text)
      await_poll()
    }
    :truncate_after_half_line(source, sort) => {
      half = logs[Int(source)].new_line(sort)
      append("./{source.name}", half)
      await_poll()
      change_files(() => io.open_to_write("./{source.name}").resize(0))
      await_poll()
      logs[Int(source)].in_file.clear()
    }
    :rewrite(source) => {
      edit log = logs[Int(source)]
      log.written.extend(log.in_file)
      text = log.in_file.map(line => "{line}\n").join("")
      change_files(() => io.open_to_write("./{source.name}").write_at(0, text))
      await_poll()
      wait(500ms)  // If it grew any sooner, it would pass for an append.
    }
    :rotate(source) => {
      rename_file("./{source.name}", "rotated")
      await_poll()
      replace_file("./{source.name}", "")
      await_poll()
      logs[Int(source)].in_file.clear()
    }
    :replace_by_copy(source, sort) => {
      edit log = logs[Int(source)]
      log.written.extend(log.in_file)
      _ = log.new_line(sort)
      replace_file("./{source.name}", "{log.in_file.join("\n")}\n")
      await_poll()
    }
    :hush => earshot.type_text("hush\n")
    :mute(source) => earshot.type_text("mute {source.name}\n")
    :unmute(source) => earshot.type_text("unmute {source.name}\n")
    :pause => wait(3s)
  }
}

// How many lines she was told of, by log and by whether they're urgent.
fn lines_told(phrases: [Str]) -> Map<(Text, Bool), Int> {
  var told = Map<(Text, Bool), Int>(), heard = Set<Text>(), source = ""
  for phrase in phrases {
    (before, after) = phrase.cut_text(": ")
    if after is not none { source = before }
    if source.contains(" line ") or phrase.ends_with("muted") { continue }  // It's an answer.

    words = (after else before).replace("urgent, ", "").replace("earlier, ", "")
    for part in words.replace(". ", ", ").split_text(", ") {
      if part.cut(' ').0.to_int() is some(count) {
        told.get_or_insert((source, part.contains("urgent")), 0) += count
      } else if not part.starts_with("file ") {
        expect part.starts_with("{source}-") and not part.contains("debug") and heard.add(part)
        told.get_or_insert((source, part.contains("error")), 0) += 1
      }
    }
  }

  told
}

test "whatever happens to the logs, she's told of each line once and can get it back" (
  steps: Steps,
) {
  options = "-u error -x debug --rate 400 --backlog 3s --urgent-backlog 5s"
  with_earshot(options, [("build", ""), ("server", "")], earshot => {
    var logs = Source.all.map(source => Log { name: source.name })
    for step in steps { take_step(step, edit logs, earshot) }

    for log in logs {
      for index in 0..log.written.size { earshot.type_text("line {log.name} {index + 1}\n") }
    }

    earshot.type_text("quit\n")
    expect earshot.wait_for_exit(20s) == 0 and earshot.stderr() == ""

    output = earshot.stdout()
    told = lines_told(output.lines())
    for log in logs {
      for index, line in log.written {
        expect output.contains("{log.name} line {index + 1}: {line}\n")
      }

      expect (told.get((log.name, true)) else 0)
        == log.written.count(line => line.contains("error"))
      expect (told.get((log.name, false)) else 0)
        == log.written.count(line => line.contains("step"))
    }
  })
}
