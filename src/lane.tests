fn message(number: Size, topic: Topic? = none) -> Message {
  Message { number, arrival: number, text: "line {number}", topic }
}

fn lane_of(messages: [Message]) -> Lane {
  var lane = Lane.new()
  for item in messages { lane.add(item) }
  lane
}

const download: Topic = :pattern(0)

test "a progress message withdraws only the one on its topic" {
  lane = lane_of([
    message(1, download),
    message(2),
    message(3, :pattern(1)),
    message(4),
    message(5, download),
  ])
  expect lane.messages.map(item => item.number) == [2, 3, 4, 5]
  expect lane.summary == Summary { skipped: 0, outdated: 1, first_number: 1, first_arrival: 1 }
}

test "a summary is given where the gap is" {
  var lane = lane_of([message(1), message(2), message(3)])
  lane.withdraw(1, :skipped)
  expect lane.take_turn() == Turn { summary: none, message: message(1) }
  expect lane.waiting_since() == 2
  expect lane.take_turn() is Turn { summary: some(Summary { skipped: 1, .. }), message: some(_) }
  expect lane.is_empty()
}

test "an interrupted turn comes again, unless its progress has been superseded" {
  var lane = lane_of([message(1, download), message(2)])
  lane.retry(lane.take_turn())
  expect lane.messages == [message(1, download), message(2)]

  turn = lane.take_turn()
  lane.add(message(3, download))
  lane.retry(turn)
  expect lane.messages == [message(2), message(3, download)] and lane.summary?.outdated == 1
}

test "messages that are given up on are counted" {
  var lane = lane_of([message(1), message(2), message(3)])
  turn = lane.take_turn()
  lane.skip_all()
  lane.give_up(turn)
  expect lane.take_turn() == Turn {
    summary: Summary { skipped: 3, outdated: 0, first_number: 1, first_arrival: 1 },
    message: none,
  }
}

test "muting counts what's waiting and a turn that's cut short, and keeps what was outdated" {
  var lane = lane_of([message(1), message(2, download), message(3, download), message(4)])
  turn = lane.take_turn()
  lane.mute()
  lane.retry(turn)
  expect lane.messages.is_empty() and not lane.wants_turn()
  lane.unmute()
  expect lane.wants_turn()
  expect lane.summary == Summary { skipped: 3, outdated: 1, first_number: 1, first_arrival: 1 }
}
