// The waiting messages of all the logs, kept within a budget of speaking time.
import ./lane { Lane, Message, Reason, Turn, counted, covers }

// A log's newest message always stays. With `first_and_newest`, messages are skipped from just
// before it, since the first of many errors is usually the cause of the rest.
pub table Keeps    | min_messages: Size {
  newest           | 1
  first_and_newest | 2
}

// How a phrase ended.
pub type Outcome = heard | interrupted | abandoned

pub data Current { log: Size, turn: Turn }

pub type Backlog {
  pub readonly budget: Duration,
  pub readonly keeps: Keeps,
  pub readonly lanes: List<Lane>,         // one for each log
  pub readonly current: Current? = none,  // what's being spoken
  pub readonly added: Size = 0,
  pub readonly spoken: Size = 0,
  pub readonly summarized: Size = 0,
}
  // No line goes missing: it has been heard or heard about, or else it's still to be.
  claim @added == @spoken + @summarized + owed(@lanes) + size_of(@current)
  claim if @current is some(current) { current.log < @lanes.size }
  claim every method except [mute, unmute] { has_same_muted(@lanes, old @lanes) }

pub spec fn has_same_muted(lanes: [Lane], others: [Lane]) -> Bool {
  lanes.size == others.size
    and every log in 0..lanes.size { lanes[log].is_muted == others[log].is_muted }
}

spec fn owed(lanes: [Lane]) -> Int { lanes.sum(lane => lane.owed()) }

spec fn size_of(current: Current?) -> Int {
  if current is some(it) { it.turn.size() } else { 0 }
}

// The messages fit the budget, or else each log is down to those that always stay.
pub spec fn Backlog.fits(self) -> Bool {
  total_time(@lanes) <= @budget
    or every lane in @lanes { lane.messages.size <= @keeps.min_messages }
}

pub fn Backlog.new(log_count: Size, budget: Duration, keeps: Keeps) -> Backlog {
  claim result.lanes.size == log_count and result.added == 0 and result.current is none
  claim every lane in result.lanes { not lane.is_muted }

  Backlog { budget, keeps, lanes: List.filled(log_count, Lane.new()) }
}

// Whether there's anything to say now, which a muted log's count isn't.
pub fn Backlog.is_waiting(self) -> Bool { @lanes.any(lane => lane.wants_turn()) }

pub fn Backlog.add(edit self, log: Size, take message: Message) {
  require log < @lanes.size, not @lanes[log].is_muted
  claim @added == old @added + message.line_count()
  claim @fits()

  // However many messages are skipped, the newest isn't.
  claim @lanes[log].messages.last() == message

  @added += message.line_count()
  @lanes[log].add(message)
  trim(edit @lanes, @budget, @keeps)
}

pub fn Backlog.add_to_count(edit self, log: Size, message: Message, reason: Reason) {
  require log < @lanes.size
  claim @added == old @added + message.line_count()

  @lanes[log].add_to_count(message, reason)
  @added += message.line_count()
}

fn total_time(lanes: [Lane]) -> Duration {
  // No waiting message is left out.
  claim covers(result, lanes.sum(lane => lane.least_micros()))

  var total = 0s
  for lane in lanes { total += lane.time() }
  total
}

// Skips messages of whichever log has the most, so that a noisy log can't crowd out a quiet one.
fn trim(edit lanes: [Lane], budget: Duration, keeps: Keeps) {
  claim owed(lanes) == old owed(lanes) and has_same_muted(lanes, old lanes)
  claim total_time(lanes) <= budget
    or every lane in lanes { lane.messages.size <= keeps.min_messages }
  claim if old total_time(lanes) <= budget { lanes == old lanes }
  claim every log in 0..lanes.size {
    lanes[log].messages.last() == (old lanes)[log].messages.last()
  }

  while total_time(lanes) > budget {
    fullest = lanes.find_max_by(lane => lane.messages.size) else return
    size = lanes[fullest].messages.size
    if size <= keeps.min_messages { return }
    lanes[fullest].withdraw(if keeps is :newest { 0 } else { size - 2 }, :skipped)
  }
}

// Returns the unmuted log that has waited longest, and since when.
pub fn Backlog.next_log(self) -> (Size, Size)? {
  claim (result is not none) == @is_waiting()
  claim if result is some((log, _)) { log < @lanes.size and @lanes[log].wants_turn() }

  log = try @lanes.find_min_by(lane => (not lane.wants_turn(), lane.waiting_since() else 0))
  if not @lanes[log].wants_turn() { return none }
  (log, try @lanes[log].waiting_since())
}

pub fn Backlog.begin(edit self, log: Size) -> Turn {
  require @current is none, log < @lanes.size
  claim @current == Current { log, turn: result }

  turn = @lanes[log].take_turn()
  @current = Current { log, turn }
  turn
}

pub fn Backlog.finish(edit self, outcome: Outcome) {
  // A line only counts as told once its phrase has been heard to the end.
  claim if outcome is not :heard { @spoken == old @spoken and @summarized == old @summarized }
  claim @current is none
  claim if outcome is :interrupted and old @current is not none { @fits() }

  Current { log, turn } = @current.take() else return
  match outcome {
    :heard => {
      if turn.message is some(message) {
        @spoken += message.lines_said()
        @summarized += message.lines_left_out()
      }

      if turn.summary is some(summary) {
        @summarized += summary.skipped + summary.outdated + summary.repeated
      }
    }
    :interrupted => {
      @lanes[log].retry(turn)
      trim(edit @lanes, @budget, @keeps)
    }
    :abandoned => @lanes[log].give_up(turn)
  }
}

pub fn Backlog.skip_all(edit self) {
  for log in 0..@lanes.size { @lanes[log].skip_all() }
}

pub fn Backlog.mute(edit self, log: Size) {
  require log < @lanes.size

  @lanes[log].mute()
}

pub fn Backlog.unmute(edit self, log: Size) {
  require log < @lanes.size

  @lanes[log].unmute()
}
