// Feeds one phrase at a time to her speech command, or prints it if she has none.
import children { Children }
import exec
import io
import ./phrasing { WordsPerMinute }

// A command that takes this many times longer than its phrase should, or shorter, isn't speaking.
const tolerance = 4
const startup_allowance = 10s
const pause_after_failure = 2s

// There's only ever one child, so it needs no key.
type Only = only

// How a phrase ended.
pub type Ending = spoken | stopped | failed(why: LogLine)

type Attempt {
  started: MonotonicTime,
  estimate: Duration,
  is_paced: Bool,
  is_stopped: Bool = false,
}

pub type Voice {
  command: Text?,
  rate: WordsPerMinute,
  speaker: Children<Only>,
  attempt: Attempt? = none,
  // When the last phrase was over, or will be.
  pub readonly quiet_from: MonotonicTime,
}

pub fn Voice.new(take command: Text?, rate: WordsPerMinute) -> Voice {
  Voice { command, rate, speaker: Children.new(0), quiet_from: Clock.monotonic() }
}

pub fn Voice.is_ready(self) -> Bool { @attempt is none and Clock.monotonic() >= @quiet_from }

pub fn Voice.has_command(self) -> Bool { @command is not none }

// Starts on a phrase. `ending` says when it's over. An answer isn't paced, since it may be very
// long, and a pause can't be interrupted for an urgent line.
pub fn Voice.say(edit self, phrase: Str, is_paced: Bool) {
  require @attempt is none

  estimate = phrasing.speaking_time(phrase, @rate)
  @attempt = Attempt { started: Clock.monotonic(), estimate, is_paced }
  command = @command else return io.write_stdout("{phrase}\n")

  // The phrase only ever goes to the command's input, so no shell reads a log's text.
  options = exec.Start {
    input: :pipe,
    output: :discard,
    error: :inherit,
    group: :new_group,
    input_permit: exec.any_input(),
  }

  started = exec.start(exec.any_program("sh", ["-c", command]), options)
  if not @speaker.add(:only, started, estimate * tolerance + startup_allowance) {
    panic("the last phrase's command has ended")
  }

  // If the command has gone already, its exit status says so.
  _ = @speaker.send(:only, "{without_markup(phrase)}\n")
  @speaker.close(:only)
}

// spd-say takes a line that starts with !-! as a command, and espeak takes [[ to begin phonemes.
fn without_markup(phrase: Str) -> Text { phrase.replace("!-!", "! -!").replace("[", "[ ") }

// Cuts the current phrase short.
pub fn Voice.stop(edit self) {
  claim if old @attempt is not none { @attempt?.is_stopped == true }

  if edit @attempt is some(attempt) and not attempt.is_stopped {
    attempt.is_stopped = true
    @speaker.stop(:only)
  }
}

// Waits until the speech command ends, or the task is canceled.
pub fn Voice.wait(edit self) { @speaker.wait() }

// Returns how the current phrase ended, once it has.
pub fn Voice.ending(edit self) -> Ending? {
  // A phrase is only spoken if it wasn't cut short, and its command exited with 0.
  claim if result is some(:spoken) {
    old @attempt?.is_stopped == false
      and (@command is none or last Voice.exit_status returned some(:exited(0)))
  }

  status = if @command is none { exec.ExitStatus.exited(0) } else { try @exit_status() }
  attempt = try @attempt.take()
  now = Clock.monotonic()
  @quiet_from = now

  // A command that traps the signal may exit with 0, though it didn't finish.
  if attempt.is_stopped { return :stopped }
  if status is not :exited(0) {
    @quiet_from = now + pause_after_failure
    return :failed(describe(status))
  }

  // If it only handed the phrase on, sending more now would build a backlog somewhere else.
  if attempt.is_paced and now - attempt.started < attempt.estimate / tolerance {
    @quiet_from = attempt.started + attempt.estimate
  }

  :spoken
}

fn Voice.exit_status(edit self) -> exec.ExitStatus? {
  while @speaker.next() is some(event) {
    if event is :exited(_, result) { return result.status }
  }

  none
}

fn describe(status: exec.ExitStatus) -> LogLine {
  match status {
    :exited(code) => "it exited with {code}"
    :killed(signal) => "it was killed by signal {signal}"
    :timed_out => "it took too long"
    :needs_terminal => "it needs the terminal"
    :too_large | :canceled => "it was stopped"
    :not_runnable => "sh can't be run"
    :failed(cause) => "it didn't start: {cause}"
  }
}
