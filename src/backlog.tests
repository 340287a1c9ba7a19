// Adds messages that take 2 seconds each, or 1 in a row, and are numbered as they arrive.
fn Backlog.add_messages(edit self, log: Size, count: Size) {
  for _ in 0..count {
    number = @added + 1
    @add(log, Message { number, arrival: number, text: "", time_alone: 2s, time_in_a_row: 1s })
  }
}

fn Backlog.numbers(self, log: Size) -> List<Size> {
  @lanes[log].messages.map(message => message.number)
}

test "a flood leaves the newest messages that fit" {
  var backlog = Backlog.new(1, 5s, :newest)
  backlog.add_messages(0, 100)
  expect backlog.numbers(0) == [97, 98, 99, 100] and backlog.lanes[0].summary?.skipped == 96
}

test "a flood of urgent messages leaves the first ones and the newest" {
  var backlog = Backlog.new(1, 6s, :first_and_newest)
  backlog.add_messages(0, 100)
  expect backlog.numbers(0) == [1, 2, 3, 100] and backlog.lanes[0].summary?.skipped == 96
}

test "a noisy log doesn't crowd out a quiet one" {
  var backlog = Backlog.new(2, 8s, :newest)
  backlog.add_messages(0, 2)
  backlog.add_messages(1, 100)
  expect backlog.numbers(0) == [1, 2] and backlog.numbers(1).size == 4
}

test "each log's newest message stays, however small the budget" {
  var backlog = Backlog.new(2, 0s, :newest)
  backlog.add_messages(0, 3)
  backlog.add_messages(1, 3)
  expect backlog.numbers(0) == [3] and backlog.numbers(1) == [6]
}

test "two flooding logs take turns" {
  var backlog = Backlog.new(2, 5s, :newest), turns = List<Size>()
  for _ in 0..4 {
    backlog.add_messages(0, 50)
    backlog.add_messages(1, 50)
    (log, _) = backlog.next_log() else panic("messages are waiting")
    _ = backlog.begin(log)
    backlog.finish(:heard)
    turns.push(log)
  }

  expect turns == [0, 1, 0, 1]
}

test "a muted log gives up its time and its turns, and has its place back when it's unmuted" {
  var backlog = Backlog.new(2, 5s, :newest)
  backlog.add_messages(0, 4)
  backlog.mute(0)
  expect not backlog.is_waiting() and backlog.next_log() is none
  backlog.add_messages(1, 4)
  expect backlog.numbers(1) == [5, 6, 7, 8] and backlog.next_log() == (1, 5)
  backlog.unmute(0)
  expect backlog.next_log() == (0, 1) and backlog.lanes[0].summary?.skipped == 4
}
