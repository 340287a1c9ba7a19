// One log's waiting lines. A line leaves only by taking its turn, or by being counted.
import ./triage { Topic }

pub type Estimate = Duration where it >= 0s

pub data Line {
  number: Size,   // its position in its log, from 1
  arrival: Size,  // its position among the lines of all the logs
  text: Text,
  topic: Topic? = none,
  time_alone: Estimate = 0s,     // how long it takes to say in full, with the log's name
  time_in_a_row: Estimate = 0s,  // and how long just after the line that arrived before it
}

pub type Reason = skipped | outdated | repeated

// Lines that won't be spoken, and that she hasn't been told about yet.
pub data Summary {
  skipped: Size,
  outdated: Size,
  repeated: Size = 0,  // in a copy or a rewrite of the file that they were first read from
  // The earliest of them.
  first_number: Size,
  first_arrival: Size,
}

// What one phrase tells her about a log.
pub data Turn { summary: Summary?, line: Line? }

pub spec fn counted(summary: Summary?) -> Int {
  if summary is some(it) { it.skipped + it.outdated + it.repeated } else { 0 }
}

pub spec fn Turn.size(self) -> Int {
  counted(@summary) + if @line is none { 0 } else { 1 }
}

pub type Lane {
  pub readonly lines: List<Line> = [],
  pub readonly summary: Summary? = none,
  micros: Int = 0,  // how long the lines would take to say
}
  claim @micros == total_micros(@lines)

pub fn Lane.new() -> Lane { Lane {} }

// How many lines she has still to hear, or to hear about.
pub spec fn Lane.owed(self) -> Int { @lines.size + counted(@summary) }

pub fn Lane.is_empty(self) -> Bool { @lines.is_empty() and @summary is none }

// Adds a line, and withdraws the progress message that it supersedes.
pub fn Lane.add(edit self, take line: Line) {
  claim @owed() == old @owed() + 1
  claim @lines.last() == line
  claim every kept in old @lines {
    if kept.topic is none or kept.topic != line.topic { @lines.has(kept) }
  }

  if @find_topic(line.topic) is some(index) { @withdraw(index, :outdated) }
  @insert_line(@lines.size, line)
}

// A line's time depends on the one before it, so these two also change that of the one after.
fn Lane.insert_line(edit self, index: Size, take line: Line) {
  require index <= @lines.size
  claim @lines == (old @lines)[..index] + [line] + (old @lines)[index..]

  @micros -= micros_at(@lines, index)
  @lines.insert(index, line)
  @micros += micros_at(@lines, index) + micros_at(@lines, index + 1)
}

fn Lane.remove_line(edit self, index: Size) -> Line {
  require index < @lines.size
  claim @lines == (old @lines)[..index] + (old @lines)[index + 1..]
  claim result == (old @lines)[index]

  @micros -= micros_at(@lines, index) + micros_at(@lines, index + 1)
  line = @lines.remove(index)
  @micros += micros_at(@lines, index)
  line
}

// Counts a line that has been taken in before, without queueing it.
pub fn Lane.add_repeat(edit self, line: Line) {
  claim @owed() == old @owed() + 1 and @lines == old @lines

  @count(summary_of(line, :repeated))
}

fn Lane.find_topic(self, topic: Topic?) -> Size? {
  if topic is none { none } else { @lines.find_where(line => line.topic == topic) }
}

pub fn Lane.withdraw(edit self, index: Size, reason: Reason) {
  require index < @lines.size
  claim @owed() == old @owed()
  claim @lines == (old @lines)[..index] + (old @lines)[index + 1..]

  line = @remove_line(index)
  @count(summary_of(line, reason))
}

pub fn Lane.skip_all(edit self) {
  claim @owed() == old @owed() and @lines.is_empty()

  while not @lines.is_empty() { @withdraw(@lines.size - 1, :skipped) }
}

fn summary_of(line: Line, reason: Reason) -> Summary {
  Summary {
    skipped: if reason is :skipped { 1 } else { 0 },
    outdated: if reason is :outdated { 1 } else { 0 },
    repeated: if reason is :repeated { 1 } else { 0 },
    first_number: line.number,
    first_arrival: line.arrival,
  }
}

fn Lane.count(edit self, more: Summary) {
  claim counted(@summary) == old counted(@summary) + counted(more) and @lines == old @lines

  @summary = match @summary {
    none => more
    some(had) => Summary {
      skipped: had.skipped + more.skipped,
      outdated: had.outdated + more.outdated,
      repeated: had.repeated + more.repeated,
      first_number: min(had.first_number, more.first_number),
      first_arrival: min(had.first_arrival, more.first_arrival),
    }
  }
}

// When the oldest thing that's owed arrived. A skipped line keeps its log's place in the queue.
pub fn Lane.waiting_since(self) -> Size? {
  claim (result is none) == @is_empty()

  first = @lines.first() else return @summary?.first_arrival
  min(first.arrival, @summary?.first_arrival else first.arrival)
}

// Removes the oldest line, with the summary if that counts an older one.
pub fn Lane.take_turn(edit self) -> Turn {
  claim @owed() + result.size() == old @owed()
  claim result.line == (old @lines).first()

  if @lines.is_empty() { return Turn { summary: @summary.take(), line: none } }
  line = @remove_line(0)
  is_due = @summary is some(summary) and summary.first_arrival < line.arrival
  Turn { summary: if is_due { @summary.take() } else { none }, line }
}

// Takes back a turn that she didn't hear to its end, so that it's tried again.
pub fn Lane.retry(edit self, take turn: Turn) {
  claim @owed() == old @owed() + turn.size()
  claim if turn.line is some(line) {
    if line.topic is none or every newer in old @lines { newer.topic != line.topic } {
      @lines == [line] + old @lines
    }
  }

  if turn.summary is some(summary) { @count(summary) }
  line = take turn.line else return
  if @find_topic(line.topic) is none {
    @insert_line(0, line)
  } else {
    @count(summary_of(line, :outdated))
  }
}

// Takes back a turn that she didn't hear to its end, and counts its line as skipped.
pub fn Lane.give_up(edit self, turn: Turn) {
  claim @owed() == old @owed() + turn.size()

  if turn.summary is some(summary) { @count(summary) }
  if turn.line is some(line) { @count(summary_of(line, :skipped)) }
}

// Whether a time is at least this long, as far as a Duration goes.
pub spec fn covers(time: Duration, micros: Int) -> Bool { time.micros() >= min(micros, 1 << 60) }

// The lines can't take less than this, however they follow one another.
pub spec fn Lane.least_micros(self) -> Int {
  @lines.sum(line => min(line.time_alone, line.time_in_a_row).micros())
}

// How long the lines would take to say. It's a running total, since it's asked for each line that's
// read, however many are waiting.
pub fn Lane.time(self) -> Duration {
  claim result.micros() == min(total_micros(@lines), 1 << 60)
  claim covers(result, @least_micros())
  claim if @lines.first() is some(first) { result >= first.time_alone }

  @micros * 1us
}

// How long the line at this index takes to say where it is, or 0 if there's none.
fn micros_at(lines: [Line], index: Int) -> Int {
  line = lines.get(index) else return 0
  is_in_a_row = index > 0 and lines[index - 1].arrival + 1 == line.arrival
  (if is_in_a_row { line.time_in_a_row } else { line.time_alone }).micros()
}

spec fn total_micros(lines: [Line]) -> Int {
  if lines.is_empty() { return 0 }
  total_micros(lines[..lines.size - 1]) + micros_at(lines, lines.size - 1)
}
