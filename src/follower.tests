// src/scenes has the tests that go through the command line.
import exec { FakeExec, FakeStreams, Script, Scripts }
import system { Disks, FakeDisk, FakeEnv }
import unix { FakeWatch }
import ./narrator { Pace }

with Fs, Disk, Disks, FileInfo, FileControl = FakeDisk.new(),
  Watch = FakeWatch.new(),
  Env = FakeEnv { vars: Map(), arguments: [] },
  Exec, Scripts = FakeExec.new(),
  Net = FakeStreams.new()

// The first log takes three reads, and the second is empty.
fn follower_behind() -> Follower {
  Exec.register("sh", Script { steps: [:read_to_end, :sleep(1s)] })
  io.save("long", "{"x".repeat(1_023)}\n".repeat(600))
  io.save("empty", "")
  Follower.new(
    [Tail.open("long", true, Clock.monotonic()), Tail.open("empty", true, Clock.monotonic())],
    Rules {},
    Narrator.new(["build", "server"], Pace { rate: 180, backlog: 10s, urgent_backlog: 1m }),
    Voice.new("espeak", 180),
  )
}

test "on the way out, the logs are read to their ends and counted" {
  var follower = follower_behind()
  follower.say_farewell(reading_time: 5s)
  expect Exec.calls.size == 1 and Exec.stdin_of(0) == "build: 600 skipped\n"
}

test "if there's no time to read the logs to their ends, she's told so" {
  var follower = follower_behind()
  follower.say_farewell(reading_time: 0s)
  expect Exec.stdin_of(0) == "stopping before the end of the logs\n"
  expect Exec.stdin_of(1) == "build: 256 skipped\n"
}
