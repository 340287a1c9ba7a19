// One log's waiting messages. A message leaves only by taking its turn, or by being counted.
import ./draft { Rest }
import ./triage { Topic }

pub type Estimate = Duration where it >= 0s

// The number, arrival and text are its first line's. Excluded lines are no part of it here.
pub data Message {
  number: Size,  // its position in its log, from 1
  text: Text,
  rest: Frozen<Rest>? = none,  // It's held apart, since a long queue is often moved up.
  topic: Topic? = none,
  // These are set as it's queued.
  arrival: Size = 0,  // its position among all the logs' lines, where a missed one takes no room
  time_alone: Estimate = 0s,  // how long it takes to say in full, with the log's name
  time_in_a_row: Estimate = 0s,  // and how long just after the message that arrived before it
}

// How many of its lines its phrase says.
pub fn Message.lines_said(self) -> Int { 1 + (@rest?.said.size else 0) }

pub fn Message.lines_left_out(self) -> Int { @rest?.left_out else 0 }

pub fn Message.line_count(self) -> Int { @lines_said() + @lines_left_out() }

pub type Reason = skipped | outdated | repeated

// Lines that won't be spoken, and that she hasn't been told about yet.
pub data Summary {
  skipped: Size,
  outdated: Size,
  repeated: Size = 0,  // in a copy or a rewrite of the file that they were first read from
  // The earliest of them.
  first_number: Size,
  first_arrival: Size,
}

// What one phrase tells her about a log.
pub data Turn { summary: Summary?, message: Message? }

pub spec fn counted(summary: Summary?) -> Int {
  if summary is some(it) { it.skipped + it.outdated + it.repeated } else { 0 }
}

pub spec fn Turn.size(self) -> Int {
  counted(@summary) + if @message is some(message) { message.line_count() } else { 0 }
}

pub type Lane {
  pub readonly messages: List<Message> = [],
  pub readonly summary: Summary? = none,
  pub readonly is_muted: Bool = false,  // If so, it only counts lines, and takes no turns.
  micros: Int = 0,                      // how long the messages would take to say
}
  claim @micros == total_micros(@messages)
  claim if @is_muted { @messages.is_empty() }
  claim every method except [mute, unmute] { @is_muted == old @is_muted }

pub fn Lane.new() -> Lane { Lane {} }

// How many lines she has still to hear, or to hear about.
pub spec fn Lane.owed(self) -> Int {
  @messages.sum(message => message.line_count()) + counted(@summary)
}

pub fn Lane.is_empty(self) -> Bool { @messages.is_empty() and @summary is none }

pub fn Lane.wants_turn(self) -> Bool { not @is_muted and not @is_empty() }

// Adds a message, and withdraws the progress message that it supersedes.
pub fn Lane.add(edit self, take message: Message) {
  require not @is_muted
  claim @owed() == old @owed() + message.line_count()
  claim @messages.last() == message
  claim every kept in old @messages {
    if kept.topic is none or kept.topic != message.topic { @messages.has(kept) }
  }

  if @find_topic(message.topic) is some(index) { @withdraw(index, :outdated) }
  @insert_message(@messages.size, message)
}

// A message's time depends on the one before it, so these two also change that of the one after.
fn Lane.insert_message(edit self, index: Size, take message: Message) {
  require index <= @messages.size, not @is_muted
  claim @messages == (old @messages)[..index] + [message] + (old @messages)[index..]

  @micros -= micros_at(@messages, index)
  @messages.insert(index, message)
  @micros += micros_at(@messages, index) + micros_at(@messages, index + 1)
}

fn Lane.remove_message(edit self, index: Size) -> Message {
  require index < @messages.size
  claim @messages == (old @messages)[..index] + (old @messages)[index + 1..]
  claim result == (old @messages)[index]

  @micros -= micros_at(@messages, index) + micros_at(@messages, index + 1)
  message = @messages.remove(index)
  @micros += micros_at(@messages, index)
  message
}

// Counts a message's lines, without queueing it.
pub fn Lane.add_to_count(edit self, message: Message, reason: Reason) {
  claim @owed() == old @owed() + message.line_count() and @messages == old @messages

  @count(summary_of(message, reason))
}

fn Lane.find_topic(self, topic: Topic?) -> Size? {
  if topic is none { none } else { @messages.find_where(message => message.topic == topic) }
}

pub fn Lane.withdraw(edit self, index: Size, reason: Reason) {
  require index < @messages.size
  claim @owed() == old @owed()
  claim @messages == (old @messages)[..index] + (old @messages)[index + 1..]

  message = @remove_message(index)
  @count(summary_of(message, reason))
}

pub fn Lane.skip_all(edit self) {
  claim @owed() == old @owed() and @messages.is_empty()

  while not @messages.is_empty() { @withdraw(@messages.size - 1, :skipped) }
}

pub fn Lane.mute(edit self) {
  claim @is_muted and @owed() == old @owed()

  @skip_all()
  @is_muted = true
}

pub fn Lane.unmute(edit self) { @is_muted = false }

fn summary_of(message: Message, reason: Reason) -> Summary {
  count = message.line_count()
  Summary {
    skipped: if reason is :skipped { count } else { 0 },
    outdated: if reason is :outdated { count } else { 0 },
    repeated: if reason is :repeated { count } else { 0 },
    first_number: message.number,
    first_arrival: message.arrival,
  }
}

fn Lane.count(edit self, more: Summary) {
  claim counted(@summary) == old counted(@summary) + counted(more) and @messages == old @messages

  @summary = match @summary {
    none => more
    some(had) => Summary {
      skipped: had.skipped + more.skipped,
      outdated: had.outdated + more.outdated,
      repeated: had.repeated + more.repeated,
      first_number: min(had.first_number, more.first_number),
      first_arrival: min(had.first_arrival, more.first_arrival),
    }
  }
}

// When the oldest thing that's owed arrived. A skipped message keeps its log's place in the queue.
pub fn Lane.waiting_since(self) -> Size? {
  claim (result is none) == @is_empty()

  first = @messages.first() else return @summary?.first_arrival
  min(first.arrival, @summary?.first_arrival else first.arrival)
}

// Removes the oldest message, with the summary if that counts an older one.
pub fn Lane.take_turn(edit self) -> Turn {
  claim @owed() + result.size() == old @owed()
  claim result.message == (old @messages).first()

  if @messages.is_empty() { return Turn { summary: @summary.take(), message: none } }
  message = @remove_message(0)
  is_due = @summary is some(summary) and summary.first_arrival <= message.arrival
  Turn { summary: if is_due { @summary.take() } else { none }, message: message }
}

// Takes back a turn that she didn't hear to its end, so that it's tried again. If the lane has
// been muted since, it's only counted.
pub fn Lane.retry(edit self, take turn: Turn) {
  claim @owed() == old @owed() + turn.size()
  claim if turn.message is some(message) and not @is_muted {
    if message.topic is none or every newer in old @messages { newer.topic != message.topic } {
      @messages == [message] + old @messages
    }
  }

  if @is_muted { return @give_up(turn) }
  if turn.summary is some(summary) { @count(summary) }
  message = take turn.message else return
  if @find_topic(message.topic) is none {
    @insert_message(0, message)
  } else {
    @count(summary_of(message, :outdated))
  }
}

// Takes back a turn that she didn't hear to its end, and counts its message as skipped.
pub fn Lane.give_up(edit self, turn: Turn) {
  claim @owed() == old @owed() + turn.size()

  if turn.summary is some(summary) { @count(summary) }
  if turn.message is some(message) { @count(summary_of(message, :skipped)) }
}

// Whether a time is at least this long, as far as a Duration goes.
pub spec fn covers(time: Duration, micros: Int) -> Bool { time.micros() >= min(micros, 1 << 60) }

// The messages can't take less than this, however they follow one another.
pub spec fn Lane.least_micros(self) -> Int {
  @messages.sum(message => min(message.time_alone, message.time_in_a_row).micros())
}

// How long the messages would take to say. It's a running total, since it's asked for each one
// that's queued, however many are waiting.
pub fn Lane.time(self) -> Duration {
  claim result.micros() == min(total_micros(@messages), 1 << 60)
  claim covers(result, @least_micros())
  claim if @messages.first() is some(first) { result >= first.time_alone }

  @micros * 1us
}

// How long the message at this index takes to say where it is, or 0 if there's none.
fn micros_at(messages: [Message], index: Int) -> Int {
  message = messages.get(index) else return 0
  is_in_a_row = messages.get(index - 1) is some(previous)
    and previous.arrival + previous.line_count() == message.arrival
  (if is_in_a_row { message.time_in_a_row } else { message.time_alone }).micros()
}

spec fn total_micros(messages: [Message]) -> Int {
  if messages.is_empty() { return 0 }
  total_micros(messages[..messages.size - 1]) + micros_at(messages, messages.size - 1)
}
