// The two backlogs that complete messages wait in, and the one way into them.
import ./backlog { Backlog }
import ./composer { Composer }
import ./lane { Message }

pub type Queues {
  pub urgent: Backlog,
  pub ordinary: Backlog,
  // The message that was queued last, if it's one line, for estimating how much of the next one
  // will be said.
  last_arrival: Text? = none,
  // A missed line changes neither this nor the last arrival. If it parted two lines of another log,
  // the second would be allowed more time than it takes.
  pub readonly next_arrival: Size = 0,
}

pub fn Queues.new(take urgent: Backlog, take ordinary: Backlog) -> Queues {
  Queues { urgent, ordinary }
}

// The waiting messages are as they were, and so is all that the next one's time depends on.
pub spec fn Queues.is_same_as(self, before: Queues) -> Bool {
  @urgent == before.urgent
    and @next_arrival == before.next_arrival
    and @last_arrival == before.last_arrival
    and every log in 0..@ordinary.lanes.size {
      @ordinary.lanes.get(log)?.messages == before.ordinary.lanes.get(log)?.messages
    }
}

// Gives a message its place among the arrivals and its estimates, and queues it. A repeat is only
// counted, and so is an ordinary message that she misses because its log is muted.
pub fn Queues.admit(
  edit self,
  log: Size,
  take message: Message,
  is_urgent: Bool,
  is_repeat: Bool,
  composer: Composer,
) {
  message.arrival = @next_arrival
  if not is_urgent and @ordinary.lanes[log].is_muted {
    return @ordinary.add_to_count(log, message, if is_repeat { :repeated } else { :skipped })
  }

  previous = replace(edit @last_arrival, if message.rest is none { message.text } else { none })
  @next_arrival += message.line_count()
  edit backlog = if is_urgent { @urgent } else { @ordinary }
  if is_repeat {
    backlog.add_to_count(log, message, :repeated)
  } else {
    backlog.add(log, composer.timed(log, message, is_urgent, previous))
  }
}
