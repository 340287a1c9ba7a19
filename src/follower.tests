// src/main.tests has the tests that go through the command line.
import exec { FakeExec, FakeStreams, Script, Scripts }
import system { Disks, FakeDisk, FakeEnv }
import unix { FakeWatch }
import ./narrator { Pace }

with Fs, Disk, Disks, FileInfo, FileControl = FakeDisk.new(),
  Watch = FakeWatch.new(),
  Env = FakeEnv { vars: Map(), arguments: [] },
  Exec, Scripts = FakeExec.new(),
  Net = FakeStreams.new()

test "if there's no time to read the logs to their ends, she's told so" {
  Exec.register("sh", Script { steps: [:read_to_end, :sleep(1s)] })
  io.save("log", "{"x".repeat(1_023)}\n".repeat(300))
  var follower = Follower.new(
    [Tail.open("log", true, Clock.monotonic())],
    Rules {},
    Narrator.new(["build"], Pace { rate: 180, backlog: 10s, urgent_backlog: 1m }),
    Voice.new("espeak", 180),
  )

  follower.say_farewell(reading_time: 0s)
  expect Exec.stdin_of(0) == "stopping before the end of the logs\n"
  expect Exec.stdin_of(1) == "build: 256 skipped\n"
}
