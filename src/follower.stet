// The event loop. It reads the logs, feeds the narrator's phrases to the voice, and passes on her
// requests and their answers.
import io
import tasks
import ./answer { Answer }
import ./answering
import ./archive { Archive }
import ./codes
import ./control { Switchboard }
import ./draft { Line, Role }
import ./keyboard { Keyboard }
import ./narrator { Narrator }
import ./originals { Originals }
import ./request
import ./tail { News, Tail }
import ./triage { Rules }
import ./voice { Voice }
import ./wakeup { Wakeup }

const poll_interval = 250ms
const tries_per_phrase = 3

// After this much silence, she may not remember the last line, or which log it was from.
const memory_span = 30s

// After an answer, ordinary lines wait this long, so that she can step on without their cutting in.
const browsing_pause = 3s

// How long it may take to stop.
pub const farewell_time = 15s

// The speech command failed before it had ever worked, so it's probably mistyped.
pub data CannotSpeak { why: LogLine }

CannotSpeak is Shown {
  fn text(self) -> LogLine { "the speech command failed: {@why}" }
}

// Where her requests come from. It's never both, since a background job that reads its terminal is
// stopped.
pub type Requests = typed(Keyboard) | called(Switchboard)

pub type Follower {
  tails: List<Tail>,
  wakeup: Wakeup,
  originals: Originals,
  rules: Rules,
  narrator: Narrator,
  voice: Voice,
  phrase: Text = "",   // the last one that the voice was given
  failures: Size = 0,  // how many times in a row the speech command has failed
  browsing_until: MonotonicTime = MonotonicTime.distant_past(),
  has_spoken: Bool = false,
  is_archive_failing: Bool = false,
  is_quitting: Bool = false,
}

pub fn Follower.new(
  take tails: List<Tail>,
  take rules: Rules,
  take narrator: Narrator,
  take voice: Voice,
) -> Follower {
  archives = tails.map(_ => Archive.create(io.temp_folder()))
  Follower {
    tails,
    wakeup: Wakeup.new(),
    originals: Originals.new(archives),
    rules,
    narrator,
    voice,
  }
}

// Follows the logs until she quits or the task is canceled. However it ends, she's told how many
// lines she didn't hear.
pub fn Follower.run(edit self, edit requests: Requests) {
  // Nothing else may say that a phrase was heard.
  claim never uses Narrator.finish except [Follower.settle_phrase, Follower.print_unsaid]
  claim @narrator.has_told_all()

  // This shows at once whether the speech command works.
  if @voice.has_command() { @narrator.reply("following {@narrator.names().join(", ")}") }

  @follow(edit requests) catch e {
    @print_unsaid()
    fail e
  }

  // A caller that asked to quit is still waiting for its reply.
  if edit requests is :called(switchboard) { _ = tasks.limit_waits(1ms, () => switchboard.wait()) }

  tasks.uncanceled(farewell_time, () => @say_farewell(farewell_time / 3)) catch e {
    Log.line("earshot: {e}")
  }

  @print_unsaid()
}

fn Follower.follow(edit self, edit requests: Requests) {
  while not @is_quitting and not tasks.is_canceled() {
    has_more = @read_logs()
    @speak()
    is_surveying = @survey_logs()
    pause = if has_more or is_surveying { 1ms } else { @time_to_next_round() }
    match edit requests {
      :typed(keyboard) => for text in @wait(pause, () => keyboard.wait()) { @handle_typed(text) }
      :called(switchboard) => for call in @wait(pause, () => switchboard.wait()) {
        switchboard.reply(call.caller, @handle_called(call.request))
      }
    }
  }
}

// Waits for requests, but only until the pause is over or the speech command ends.
fn Follower.wait<R>(edit self, pause: Duration, wait_for_requests: fn() -> R) -> R {
  tasks.cancel_when_with(
    edit @voice,
    () => tasks.cancel_when(wait_for_requests, () => @wakeup.sleep(pause)),
    (edit voice) => voice.wait(),
  )
}

// Counts every line that's waiting or unread, and says the counts, even those of muted logs.
fn Follower.say_farewell(edit self, reading_time: Duration) {
  deadline = Clock.monotonic() + reading_time
  var has_unread = @read_logs()
  while Clock.monotonic() < deadline {
    if not has_unread {
      if not @tails.any(log => log.suspects_rewrite()) { break }
      _ = tasks.sleep(poll_interval)
    }

    has_unread = @read_logs()
  }

  for log in 0..@tails.size { @take_in(log, @tails[log].flush(), Clock.monotonic()) }

  @narrator.hush()
  @narrator.unmute_all()
  if has_unread {
    Log.line("earshot: stopping before the end of the logs")
    @narrator.reply("stopping before the end of the logs")
  }

  @failures = 0
  while @failures == 0 and not tasks.is_canceled() {
    @speak()
    if not @narrator.has_more() { return }
    _ = tasks.limit_waits(@time_to_next_round(), () => @voice.wait())
  }
}

// The last resort, for counts that couldn't be spoken.
fn Follower.print_unsaid(edit self) {
  claim @narrator.has_told_all()

  // Here, a phrase counts as heard once it has been printed.
  claim before Narrator.finish(_, outcome) {
    if outcome is :heard {
      last Narrator.begin returned some(phrase)
        and last io.print_error(text) returned _
        and text.ends_with(phrase)
    }
  }

  @narrator.hush()
  @narrator.unmute_all()
  @narrator.finish(:abandoned)
  while @narrator.begin() is some(phrase) {
    io.print_error("not spoken: {phrase}")
    @narrator.finish(:heard)
  }
}

fn Follower.time_to_next_round(self) -> Duration {
  now = Clock.monotonic()
  until_quiet = @voice.quiet_from - now
  var pause = if until_quiet > 0s { min(until_quiet, poll_interval) } else { poll_interval }
  for log in 0..@tails.size {
    if @message_deadline(log) is some(deadline) { pause = min(pause, max(deadline - now, 0s)) }
  }

  pause
}

fn Follower.message_deadline(self, log: Size) -> MonotonicTime? {
  @narrator.drafts[log].deadline(@tails[log].last_growth())
}

// Reads a piece of each log, and returns whether any has more.
fn Follower.read_logs(edit self) -> Bool {
  var has_more = false
  for log in 0..@tails.size {
    @wakeup.watch(@tails[log].path)
    now = Clock.monotonic()
    news = @tails[log].poll(now)

    // This follows the poll, so that a log isn't taken to be quiet just because it wasn't read.
    if @message_deadline(log) is some(deadline) and now >= deadline { @narrator.complete(log) }
    @take_in(log, news, now)
    has_more = has_more or news.has_more()
  }

  @save_originals()
  has_more
}

// Surveys a piece of each log, and returns whether any has more.
fn Follower.survey_logs(edit self) -> Bool {
  var has_more = false
  for edit log in @tails {
    if log.survey() { has_more = true }
  }

  has_more
}

fn Follower.take_in(edit self, log: Size, news: News, now: MonotonicTime) {
  claim @narrator.received
    == old @narrator.received + news.events.count(event => event is not :notice(_))

  for event in news.events {
    match event {
      :line(line, file) => @receive(log, line, file, now, is_repeat: false)
      :repeat(line, file) => @receive(log, line, file, now, is_repeat: true)
      :notice(notice) => @narrator.notify(log, notice)
    }
  }
}

fn Follower.receive(
  edit self,
  log: Size,
  bytes: [u8],
  file: Size,
  now: MonotonicTime,
  is_repeat: Bool,
) {
  claim before Narrator.receive(_, to_log, _, words, its_kind, _) {
    to_log == log and words == codes.plain_text(bytes) and its_kind == (old @rules).kind_of(words)
  }

  claim before Narrator.gather(_, to_log, _, its_line) {
    to_log == log
      and its_line.text == codes.plain_text(bytes)
      and its_line.kind == (old @rules).kind_of(its_line.text)
  }

  text = codes.plain_text(bytes)
  kind = @rules.kind_of(text)
  line = Line { text, kind, is_indented: codes.is_indented(bytes), file, read_at: now }

  // A repeat is never part of a longer message.
  role: Role = if is_repeat { :alone } else { @narrator.drafts[log].role_of(line, @rules) }
  number = @originals.archives[log].add(bytes, line.kind is :urgent, role is :continues)
  if role is not :continues { @narrator.complete(log) }
  if role is :alone {
    @narrator.receive(log, number, line.text, line.kind, is_repeat)
  } else {
    @narrator.gather(log, number, line)
  }
}

// A full disk is when the logs matter most, so it doesn't stop the speech.
fn Follower.save_originals(edit self) {
  var failure: io.Error? = none
  for edit archive in @originals.archives {
    archive.save() catch e { failure = e }
  }

  if failure is some(e) and not @is_archive_failing {
    Log.line("earshot: keeping the original lines in memory for now: {e}")
  }

  @is_archive_failing = failure is not none
}

fn Follower.handle_typed(edit self, text: Str) {
  reply = @handle(text) else return
  io.write_stdout("{reply.shown()}\n")

  // Without a speech command, printing it was saying it.
  if @voice.has_command() { @narrator.reply(reply.spoken()) } else { @narrator.forget_context() }
}

fn Follower.handle_called(edit self, text: Str) -> List<u8> {
  reply = @handle(text) else return []
  @narrator.reply(reply.spoken())
  reply.bytes()
}

// Returns the request's answer, if it has one.
fn Follower.handle(edit self, text: Str) -> Answer? {
  wanted = request.parse(text) else :help
  if wanted is :quit { @is_quitting = true }
  answering.carry_out(wanted, edit @narrator, edit @originals)
}

fn Follower.speak(edit self) {
  // The voice is given each phrase that's begun, and no other.
  claim before Voice.say(_, said, _) {
    last Narrator.begin returned some(phrase) and said == phrase
  }

  claim after Narrator.begin(_) returned some(_) { Voice.say called }

  @settle_phrase()
  if @narrator.should_interrupt() { @voice.stop() }
  if not @voice.is_ready() { return }
  if Clock.monotonic() < @browsing_until and not @narrator.has_pressing() { return }

  if Clock.monotonic() - @voice.quiet_from >= memory_span { @narrator.forget_context() }
  @phrase = @narrator.begin() else return
  @voice.say(@phrase, is_paced: not @narrator.is_answering())
  @settle_phrase()
}

// Tells the narrator if its phrase has ended, and how.
fn Follower.settle_phrase(edit self) {
  claim before Narrator.finish(_, outcome) {
    (outcome is :heard) == last Voice.ending returned some(:spoken)
  }

  ending = @voice.ending() else return
  match ending {
    :spoken => {
      @failures = 0
      is_greeting = not @has_spoken
      if @narrator.is_answering() and not is_greeting {
        @browsing_until = Clock.monotonic() + browsing_pause
      }

      @has_spoken = true
      @narrator.finish(:heard)
    }
    :stopped => @narrator.finish(:interrupted)
    :failed(why) => {
      if not @has_spoken { fail CannotSpeak { why } }
      @failures += 1
      if @failures == 1 { Log.line("earshot: the speech command failed: {why}") }

      // One phrase that the command can't say mustn't hold up all the rest.
      is_last_try = @failures % tries_per_phrase == 0
      if is_last_try { io.print_error("not spoken: {@phrase}") }
      @narrator.finish(if is_last_try { :abandoned } else { :interrupted })
    }
  }
}
