// The event loop, which reads the logs and feeds the narrator's phrases to the voice.
import io
import tasks
import ./narrator { Narrator }
import ./tail { Tail }
import ./triage { Rules }
import ./voice { Voice }
import ./wording

const poll_interval = 250ms
const tries_per_phrase = 3

// After this much silence, she may not remember the last line, or which log it was from.
const memory_span = 30s

type Source { tail: Tail, line_count: Size = 0 }

pub type Follower {
  logs: List<Source>,
  rules: Rules,
  narrator: Narrator,
  voice: Voice,
  phrase: Text = "",   // the last one that the voice was given
  failures: Size = 0,  // how many times in a row the speech command has failed
}

pub fn Follower.new(
  take tails: List<Tail>,
  take rules: Rules,
  take narrator: Narrator,
  take voice: Voice,
) -> Follower {
  var logs = List<Source>()
  for tail in take tails { logs.push(Source { tail }) }
  Follower { logs, rules, narrator, voice }
}

pub fn Follower.run(edit self) {
  while not tasks.is_canceled() {
    has_more = @read_logs()
    @speak()
    pause = if has_more { 1ms } else { @time_to_next_round() }
    tasks.cancel_when_with(
      edit @voice,
      () => { _ = tasks.sleep(pause) },
      (edit voice) => voice.wait(),
    )
  }
}

fn Follower.time_to_next_round(self) -> Duration {
  until_quiet = @voice.quiet_from - Clock.monotonic()
  if until_quiet > 0s { min(until_quiet, poll_interval) } else { poll_interval }
}

// Reads a piece of each log, and returns whether any has more.
fn Follower.read_logs(edit self) -> Bool {
  var has_more = false
  for log in 0..@logs.size {
    news = @logs[log].tail.poll(Clock.monotonic())
    for event in news.events {
      match event {
        :line(line) => @receive(log, line)
        :notice(notice) => @narrator.notify(log, notice)
      }
    }

    has_more = has_more or news.has_more
  }

  has_more
}

fn Follower.receive(edit self, log: Size, line: [u8]) {
  @logs[log].line_count += 1
  text = wording.plain_text(line)
  @narrator.receive(log, @logs[log].line_count, text, @rules.kind_of(text))
}

fn Follower.speak(edit self) {
  @settle_phrase()
  if @narrator.should_interrupt() { @voice.stop() }
  if not @voice.is_ready() { return }

  if Clock.monotonic() - @voice.quiet_from >= memory_span { @narrator.forget_context() }
  @phrase = @narrator.begin() else return
  @voice.say(@phrase)
  @settle_phrase()
}

// Tells the narrator if its phrase has ended, and how.
fn Follower.settle_phrase(edit self) {
  ending = @voice.ending() else return
  match ending {
    :spoken => {
      @failures = 0
      @narrator.finish(:heard)
    }
    :stopped => @narrator.finish(:interrupted)
    :failed(why) => {
      @failures += 1
      if @failures == 1 { Log.line("earshot: the speech command failed: {why}") }

      // One phrase that the command can't say mustn't hold up all the rest.
      is_last_try = @failures % tries_per_phrase == 0
      if is_last_try { io.print_error("not spoken: {@phrase}") }
      @narrator.finish(if is_last_try { :abandoned } else { :interrupted })
    }
  }
}
