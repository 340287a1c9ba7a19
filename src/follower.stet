// The event loop, which reads the logs and feeds the narrator's phrases to the voice.
import io
import tasks
import ./narrator { Narrator }
import ./phrasing { WordsPerMinute }
import ./tail { Tail }
import ./triage { Rules }
import ./wording

const poll_interval = 250ms

// After this much silence, she may not remember the last line, or which log it was from.
const memory_span = 30s

type Log { tail: Tail, line_count: Size = 0 }

pub type Follower {
  logs: List<Log>,
  rules: Rules,
  narrator: Narrator,
  rate: WordsPerMinute,
  quiet_from: MonotonicTime = MonotonicTime.distant_past(),
}

pub fn Follower.new(
  take tails: List<Tail>,
  take rules: Rules,
  take narrator: Narrator,
  rate: WordsPerMinute,
) -> Follower {
  var logs = List<Log>()
  for tail in take tails { logs.push(Log { tail }) }
  Follower { logs, rules, narrator, rate }
}

pub fn Follower.run(edit self) {
  while not tasks.is_canceled() {
    has_more = @read_logs()
    @speak()
    _ = tasks.sleep(if has_more { 1ms } else { poll_interval })
  }
}

// Reads a piece of each log, and returns whether any has more.
fn Follower.read_logs(edit self) -> Bool {
  var has_more = false
  for log in 0..@logs.size {
    news = @logs[log].tail.poll(Clock.monotonic())
    for event in news.events {
      match event {
        :line(line) => @receive(log, line)
        :notice(notice) => @narrator.notify(log, notice)
      }
    }

    has_more = has_more or news.has_more
  }

  has_more
}

fn Follower.receive(edit self, log: Size, line: [u8]) {
  @logs[log].line_count += 1
  text = wording.plain_text(line)
  @narrator.receive(log, @logs[log].line_count, text, @rules.kind_of(text))
}

fn Follower.speak(edit self) {
  now = Clock.monotonic()
  if now < @quiet_from { return }
  if now - @quiet_from >= memory_span { @narrator.forget_context() }

  phrase = @narrator.begin() else return
  io.write_stdout("{phrase}\n")
  @narrator.finish(:heard)
  @quiet_from = now + phrasing.speaking_time(phrase, @rate)
}
