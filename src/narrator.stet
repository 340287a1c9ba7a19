// Decides what she hears next, and has the composer word it. It knows nothing of files, clocks or
// the speech command.
import ./backlog { Backlog, Outcome, has_same_muted }
import ./composer { Composer, Cue, summary_words }
import ./draft { Draft, Line }
import ./lane { Message, Turn }
import ./pattern { Pattern }
import ./phrasing { WordsPerMinute }
import ./queues { Queues }
import ./tail { Notice }
import ./triage { Kind }

pub data Pace { rate: WordsPerMinute, backlog: Duration, urgent_backlog: Duration }

// A line of a log.
pub data Place { log: Size, number: Int }

// What's being spoken.
type Speech =
  | nothing
  | urgent(log: Size)
  | ordinary(log: Size)
  | notice(WaitingNotice)
  | answer(Text)

// `arrival` is that of the first line that came after it.
data WaitingNotice { log: Size, notice: Notice, arrival: Size }

// A log's newer news replaces its older. But news of a repeat stands for lines, so it's kept apart.
fn WaitingNotice.gives_way_to(self, log: Size, notice: Notice) -> Bool {
  @log == log and (@notice is :repeated) == (notice is :repeated)
}

data HeardLine { text: Text, is_earlier: Bool }

pub type Narrator {
  composer: Composer,
  pub readonly drafts: List<Draft>,  // each log's incomplete message
  queues: Queues,
  notices: List<WaitingNotice> = [],  // oldest first, and at most two for each log
  answer: Text? = none,               // to her latest request
  pub readonly received: Size = 0,
  excluded: Size = 0,
  speech: Speech = :nothing,
  is_hushed: Bool = false,  // whether she has asked not to hear the rest of that
  // The first line of each message that was begun, and of each summary, oldest first.
  pub readonly messages_said: List<Place> = [],
  pub readonly summaries_said: List<Place> = [],
  newest_said: List<Size>,  // for each log, the highest of its numbers in `messages_said`, or 0
  // The log that she takes the next words to be from, and the line of it that she just heard.
  source: Size? = none,
  just_heard: HeardLine? = none,
}
  // With Backlog's own claim, this accounts for every line.
  claim @received == @excluded + held(@drafts) + @queues.urgent.added + @queues.ordinary.added
  claim @drafts.size == @names().size and @newest_said.size == @names().size
  claim is_newest_of(@newest_said, @messages_said)
  claim @queues.urgent.lanes.size == @names().size and @queues.ordinary.lanes.size == @names().size
  claim (@queues.urgent.current is not none) == (@speech is :urgent(_))
  claim (@queues.ordinary.current is not none) == (@speech is :ordinary(_))
  claim if @speech is :urgent(log) { @queues.urgent.current?.log == log }
  claim if @speech is :ordinary(log) { @queues.ordinary.current?.log == log }
  // Muting never holds an urgent line back, and an ordinary phrase doesn't go on past it.
  claim every lane in @queues.urgent.lanes { not lane.is_muted }
  claim if @speech is :ordinary(log) and @queues.ordinary.lanes[log].is_muted { @is_hushed }
  claim every method except [mute, unmute, unmute_all] {
    has_same_muted(@queues.ordinary.lanes, old @queues.ordinary.lanes)
  }
  // Only the end of a phrase changes what she's taken to have heard, unless that's forgotten.
  claim every method except [finish, forget_context] {
    @source == old @source and @just_heard == old @just_heard
  }
  claim every method {
    @queues.urgent.budget == old @queues.urgent.budget
      and @queues.ordinary.budget == old @queues.ordinary.budget
  }

spec fn held(drafts: [Draft]) -> Int { drafts.sum(draft => draft.parts.size) }

spec fn Narrator.told(self) -> Int {
  @queues.urgent.spoken
    + @queues.urgent.summarized
    + @queues.ordinary.spoken
    + @queues.ordinary.summarized
}

// How many lines are held for logs that are muted.
spec fn Narrator.missed(self) -> Int {
  @queues.ordinary.lanes.sum(lane => if lane.is_muted { lane.owed() } else { 0 })
}

spec fn Narrator.has_muted(self) -> Bool {
  any lane in @queues.ordinary.lanes { lane.is_muted }
}

// Whether a later line of the same log has been said.
spec fn is_overtaken(said: [Place], log: Size, number: Int) -> Bool {
  any place in said { place.log == log and place.number > number }
}

spec fn is_newest_of(newest: [Size], said: [Place]) -> Bool {
  every place in said {
    place.log < newest.size and place.number <= newest[place.log]
  } and every log, number in newest { number == 0 or said.has(Place { log, number }) }
}

// No line is left that she has neither heard, heard about nor excluded.
pub spec fn Narrator.has_told_all(self) -> Bool { @received == @excluded + @told() }

pub fn Narrator.new(
  take names: List<Text>,
  pace: Pace,
  take urgent_patterns: List<Pattern> = [],
) -> Narrator {
  claim result.queues.ordinary.budget == pace.backlog
    and result.queues.urgent.budget == pace.urgent_backlog
  claim not result.has_muted()

  urgent = Backlog.new(names.size, pace.urgent_backlog, :first_and_newest)
  ordinary = Backlog.new(names.size, pace.backlog, :newest)
  drafts = List.filled(names.size, Draft.new())
  newest_said = List.filled(names.size, Size(0))
  composer = Composer.new(names, pace.rate, urgent_patterns)
  Narrator { composer, drafts, queues: Queues.new(urgent, ordinary), newest_said }
}

// What each log is called.
pub fn Narrator.names(self) -> [Text] { @composer.names }

// Takes in a line that's a message by itself. A repeat is one that the log held before it was
// copied or rewritten. It's only counted.
pub fn Narrator.receive(
  edit self,
  log: Size,
  number: Size,
  take text: Text,
  kind: Kind,
  is_repeat: Bool = false,
) {
  require log < @names().size
  claim @received == old @received + 1
  claim @told() == old @told()
  claim if kind is :urgent { @queues.urgent.is_waiting() }
  claim @excluded == old @excluded + if kind is :excluded { 1 } else { 0 }
  claim @queues.urgent.added == old @queues.urgent.added + if kind is :urgent { 1 } else { 0 }

  claim if kind is :urgent and not is_repeat { @queues.urgent.fits() }
  claim if kind is :ordinary | :progress(_) and not is_repeat and not @is_muted(log) {
    @queues.ordinary.fits()
  }

  // A line that she misses takes no time from any other.
  spec is_missed = (old @queues.ordinary).lanes[log].is_muted and kind is :ordinary | :progress(_)
  claim if is_missed { @queues.is_same_as(old @queues) }

  // It waits as it came, behind its own log's lines. Nothing can supersede an urgent one.
  claim if kind is not :excluded and not is_repeat and not is_missed {
    (if kind is :urgent { @queues.urgent } else { @queues.ordinary }).lanes[log].messages.last()
        is some(message)
      and message.text == text
      and message.number == number
      and message.rest is none
      and if kind is :progress(topic) { message.topic == topic } else { message.topic is none }
  }

  if kind is :excluded {
    @excluded += 1
  } else {
    topic = if kind is :progress(its_topic) { some(its_topic) } else { none }
    @queues.admit(log, Message { number, text, topic }, kind is :urgent, is_repeat, @composer)
  }

  @received += 1
}

// Adds a line to its log's incomplete message, or begins one.
pub fn Narrator.gather(edit self, log: Size, number: Size, take line: Line) {
  require log < @names().size
  claim @received == old @received + 1 and @told() == old @told()
  claim @excluded == old @excluded + if line.kind is :excluded { 1 } else { 0 }
  claim if line.kind is :urgent { @drafts[log].is_urgent() or @queues.urgent.is_waiting() }

  if line.kind is :excluded { @excluded += 1 }
  @drafts[log].add(number, line)
  @received += 1
  if @drafts[log].is_full() { @complete(log) }
}

// Queues the log's incomplete message if it has one, or counts it if it's missed.
pub fn Narrator.complete(edit self, log: Size) {
  require log < @names().size
  claim @received == old @received and @excluded == old @excluded and @told() == old @told()
  claim @drafts[log].line_count == 0

  // It waits whole, behind its own log's messages, and is urgent if any of its lines is.
  spec whole = (old @drafts)[log]
  claim if whole.is_urgent() { @queues.urgent.is_waiting() }
  spec is_missed = (old @queues.ordinary).lanes[log].is_muted and not whole.is_urgent()
  claim if is_missed { @queues.is_same_as(old @queues) }
  claim if whole.parts.first() is some(first) and not is_missed {
    queue = if whole.is_urgent() { @queues.urgent } else { @queues.ordinary }
    queue.fits()
      and queue.lanes[log].messages.last() is some(message)
      and message.text == first.text
      and message.number == first.number
      and message.topic is none
      and message.rest?.value == whole.rest()
  }

  draft = @drafts[log]
  if draft.line_count == 0 { return }
  if draft.parts.first() is some(first) {
    rest = draft.rest().map(chosen => Frozen.of(chosen))
    message = Message { number: first.number, text: first.text, rest }
    @queues.admit(log, message, draft.is_urgent(), is_repeat: false, @composer)
  }

  @drafts[log] = Draft.new()
}

// Queues news about a log's file, in place of any that gives way to it.
pub fn Narrator.notify(edit self, log: Size, notice: Notice) {
  require log < @names().size

  // A message never spans two files or a truncation, and old lines come before the news.
  if notice is :truncated | :replaced | :repeated { @complete(log) }

  if @notices.find_where(waiting => waiting.gives_way_to(log, notice)) is some(index) {
    @notices[index].notice = notice
  } else {
    @notices.push(WaitingNotice { log, notice, arrival: @queues.next_arrival })
  }
}

// Queues the answer to a request, in place of any earlier one.
pub fn Narrator.reply(edit self, take text: Text) { @answer = text }

// Skips all that's being spoken or is waiting. She's still told how many lines that was.
pub fn Narrator.hush(edit self) {
  claim @told() == old @told()
  claim held(@drafts) == 0

  for log in 0..@drafts.size {
    invariant every draft in @drafts[..log] { draft.parts.is_empty() }

    @complete(log)
  }

  @queues.urgent.skip_all()
  @queues.ordinary.skip_all()
  @answer = none
  @is_hushed = @is_speaking()
}

// Skips the log's ordinary lines, even those being spoken, and holds their count until `unmute`.
pub fn Narrator.mute(edit self, log: Size) {
  require log < @names().size
  claim @is_muted(log)
    and @queues.ordinary.lanes[log].messages.is_empty()
    and @told() == old @told()
  claim @queues.urgent == old @queues.urgent
  claim every other in 0..@names().size {
    if other != log {
      @queues.ordinary.lanes[other] == (old @queues.ordinary.lanes)[other]
    }
  }

  @queues.ordinary.mute(log)
  if @speech == :ordinary(log) { @is_hushed = true }
}

pub fn Narrator.unmute(edit self, log: Size) {
  require log < @names().size
  claim not @is_muted(log) and @told() == old @told()
  claim every other in 0..@names().size {
    if other != log {
      @queues.ordinary.lanes[other] == (old @queues.ordinary.lanes)[other]
    }
  }

  @queues.ordinary.unmute(log)
}

pub fn Narrator.unmute_all(edit self) {
  claim not @has_muted()

  for log in 0..@names().size { @unmute(log) }
}

fn Narrator.is_muted(self, log: Size) -> Bool { @queues.ordinary.lanes[log].is_muted }

pub fn Narrator.muted_names(self) -> List<Text> {
  var muted = List<Text>()
  for log, name in @names() {
    if @is_muted(log) { muted.push(name) }
  }

  muted
}

pub fn Narrator.status(self) -> Text {
  spoken = @queues.urgent.spoken + @queues.ordinary.spoken
  counted = @queues.urgent.summarized + @queues.ordinary.summarized
  waiting = @received - spoken - counted - @excluded
  total = @received.with_noun("line", "lines")
  counts = "{total}: {spoken} spoken, {counted} counted, {@excluded} excluded, {waiting} waiting"
  muted = @muted_names()
  if muted.is_empty() { counts } else { "{counts}. Muted: {muted.join(", ")}" }
}

// Whether a newer line of its log has gone before it, as only an urgent one can.
fn Narrator.is_earlier(self, log: Size, message: Message) -> Bool {
  claim result == is_overtaken(@messages_said, log, message.number)

  message.number < @newest_said[log]
}

pub fn Narrator.is_speaking(self) -> Bool { @speech is not :nothing }

// Whether anything is being spoken, or is waiting to be, even for its log to be unmuted.
pub fn Narrator.has_more(self) -> Bool {
  claim result or @has_told_all()

  @is_speaking()
    or @has_pressing()
    or @queues.ordinary.lanes.any(lane => not lane.is_empty())
    or not @notices.is_empty()
    or @drafts.any(draft => not draft.parts.is_empty())
}

// Whether an urgent line or an answer is waiting.
pub fn Narrator.has_pressing(self) -> Bool { @queues.urgent.is_waiting() or @answer is not none }

pub fn Narrator.is_answering(self) -> Bool { @speech is :answer(_) }

fn Narrator.awaits_urgent(self) -> Bool { @drafts.any(draft => draft.is_urgent()) }

// Returns the next phrase, if there's anything to say. Call `finish` once it has ended.
pub fn Narrator.begin(edit self) -> Text? {
  require not @is_speaking()
  claim if old @queues.urgent.is_waiting() { result is not none and @speech is :urgent(_) }
  claim if old @queues.ordinary.is_waiting() and not @awaits_urgent() { result is not none }
  claim @drafts == old @drafts
  claim @told() == old @told()

  // It's only silent while a line is untold if a message is incomplete, or its log is muted. It
  // says nothing else while an urgent line is untold.
  claim if result is none and not @awaits_urgent() {
    @received == @excluded + @told() + held(@drafts) + @missed()
  }

  claim if result is none and held(@drafts) == 0 and not @has_muted() { @has_told_all() }
  claim if @speech is not :urgent(_) {
    @queues.urgent.added == @queues.urgent.spoken + @queues.urgent.summarized
  }

  claim if @awaits_urgent() { result is none or @speech is :urgent(_) }

  // Of a muted log's lines and counts, only urgent ones are said.
  claim if @speech is :ordinary(log) { not @is_muted(log) }

  // The lines that will count as summarized are the ones that the phrase counts.
  claim if @current_turn()?.summary is some(summary) {
    result is some(phrase) and phrase.contains(summary_words(summary, @speech is :urgent(_)))
  }

  // A change of source is announced first.
  claim if @speech is :urgent(log) | :ordinary(log) and old @source != log {
    result is some(phrase) and phrase.starts_with("{@names()[log]}: ")
  }

  claim if @speech is :notice(waiting) {
    result is some(phrase) and phrase.starts_with("{@names()[waiting.log]}: ")
  }

  // An ordinary line never passes for newer than one that went before it.
  claim if @speech is :ordinary(log) and @current_turn()?.message is some(message) {
    if is_overtaken(old @messages_said, log, message.number) {
      result is some(phrase) and phrase.contains("earlier, ")
    }
  }

  // A line is said in full, or else as changes from the line of its log that she just heard, if
  // both or neither were overtaken. Several are said in full, and end with the count of the others.
  claim if @speech is :urgent(log) | :ordinary(log) and @current_turn()?.message is some(message) {
    is_earlier = is_overtaken(@messages_said, log, message.number)
    patterns = @composer.urgent_patterns
    result is some(phrase)
      and if message.rest is some(rest) {
        phrase.ends_with(phrasing.in_full(message.text, patterns) + rest.value.words(patterns))
      } else if @source == log and @just_heard is some(line) and line.is_earlier == is_earlier {
        phrase.ends_with(phrasing.after(line.text, message.text, patterns))
      } else {
        phrase.ends_with(phrasing.in_full(message.text, patterns))
      }
  }

  if @queues.urgent.next_log() is some((log, _)) {
    turn = @queues.urgent.begin(log)
    @speech = :urgent(log)
    @remember(log, turn)
    return @phrase_for(log, turn, is_urgent: true)
  }

  if @awaits_urgent() { return none }

  if @answer.take() is some(text) {
    @speech = :answer(text)
    return text
  }

  next = @queues.ordinary.next_log()
  if @notices.first() is some(first) and first.arrival <= (next?.1 else first.arrival) {
    waiting = @notices.remove(0)
    @speech = :notice(waiting)
    return @composer.named(waiting.log, waiting.notice.words)
  }

  (log, _) = try next
  turn = @queues.ordinary.begin(log)
  @speech = :ordinary(log)
  @remember(log, turn)
  @phrase_for(log, turn, is_urgent: false)
}

fn Narrator.remember(edit self, log: Size, turn: Turn) {
  if turn.message is some(message) {
    note(edit @messages_said, Place { log, number: message.number })
    @newest_said[log] = max(@newest_said[log], message.number)
  }

  if turn.summary is some(summary) {
    note(edit @summaries_said, Place { log, number: summary.first_number })
  }
}

// A phrase that's tried again is only noted once.
fn note(edit history: List<Place>, place: Place) {
  if history.last() != place { history.push(place) }
}

fn Narrator.phrase_for(self, log: Size, turn: Turn, is_urgent: Bool) -> Text {
  is_earlier = turn.message is some(message) and @is_earlier(log, message)
  cue: Cue = if is_urgent { :urgent } else if is_earlier { :earlier } else { :plain }
  @composer.turn_phrase(log, turn, cue, @source != log, @comparable_line(log, is_earlier))
}

// The line that the log's next one may be said as changes from.
fn Narrator.comparable_line(self, log: Size, is_earlier: Bool) -> Str? {
  line = try @just_heard
  if @source == log and line.is_earlier == is_earlier { line.text } else { none }
}

// Whether the current phrase should be cut short, for something that matters more.
pub fn Narrator.should_interrupt(self) -> Bool {
  claim if @queues.urgent.is_waiting() and @is_speaking() and @speech is not :urgent(_) { result }
  claim if @speech is :urgent(_) and not @is_hushed { not result }
  claim if @speech is :ordinary(log) and @is_muted(log) { result }

  match @speech {
    :nothing => false
    :urgent(_) => @is_hushed
    :ordinary(_) | :notice(_) | :answer(_) => @is_hushed or @has_pressing()
  }
}

pub fn Narrator.finish(edit self, outcome: Outcome) {
  // After a phrase that was cut short, she may not know where she is.
  claim @source == match old @speech {
    :urgent(log) | :ordinary(log) if outcome is :heard => some(log)
    :notice(waiting) if outcome is :heard => some(waiting.log)
    else => none
  }

  // A summary, a notice, an answer or a message of several lines leaves her no line to compare the
  // next one with.
  claim @just_heard == match old @speech {
    :urgent(log) | :ordinary(log) if outcome is :heard =>
      only_line(@messages_said, log, (old self).current_turn()?.message)
    else => none
  }

  claim if outcome is not :heard { @told() == old @told() }
  claim not @is_speaking()

  @forget_context()
  ending: Outcome = if outcome is :interrupted and @is_hushed { :abandoned } else { outcome }
  match @speech {
    :nothing => {}
    :urgent(log) | :ordinary(log) => if ending is :heard {
      @source = log
      if @current_turn()?.message is some(message) and message.rest is none {
        @just_heard = HeardLine { text: message.text, is_earlier: @is_earlier(log, message) }
      }
    }
    :notice(waiting) => if ending is :heard {
      @source = waiting.log
    } else if ending is :interrupted {
      is_stale = @notices.any(newer => waiting.gives_way_to(newer.log, newer.notice))
      if not is_stale { @notices.insert(0, waiting) }
    }
    :answer(text) => if ending is :interrupted and @answer is none { @answer = text }
  }

  @queues.urgent.finish(ending)
  @queues.ordinary.finish(ending)
  @speech = :nothing
  @is_hushed = false
}

spec fn only_line(said: [Place], log: Size, message: Message?) -> HeardLine? {
  it = try message
  if it.rest is not none { return none }
  HeardLine { text: it.text, is_earlier: is_overtaken(said, log, it.number) }
}

fn Narrator.current_turn(self) -> Turn? {
  @queues.urgent.current?.turn else @queues.ordinary.current?.turn
}

// Has the next line said in full, with its log's name.
pub fn Narrator.forget_context(edit self) {
  claim @source is none and @just_heard is none

  @source = none
  @just_heard = none
}
