import exec { FakeExec, FakeStreams, Script, Scripts }
import system { FakeEnv }
import tasks

with Env = FakeEnv { vars: Map(), arguments: [] },
  Exec, Scripts = FakeExec.new(),
  Net = FakeStreams.new()

// Starts on a phrase, with a command that exits with this code after 2 seconds.
fn speaking(code: Int) -> Voice {
  Exec.register("sh", Script { steps: [:read_to_end, :sleep(2s)], code, ignores_signals: true })
  var voice = Voice.new("espeak", 180)
  voice.say("linking", is_paced: true)
  voice
}

fn Voice.wait_for(edit self, time: Duration) { tasks.limit_waits(time, () => @wait()) }

test "a phrase is spoken once its command has exited with 0, and not before" {
  code = each(0, 1)
  var voice = speaking(code)
  voice.wait_for(1s)
  expect voice.ending() is none and not voice.is_ready()
  voice.wait_for(5s)
  expect voice.ending() == if code == 0 { Ending.spoken } else { :failed("it exited with 1") }
}

test "a phrase that was cut short isn't spoken, however its command then exits" {
  var voice = speaking(code: each(0, 1))

  // After the longer wait, the command's own exit code is the one that's reported.
  voice.wait_for(each(1s, 5s))
  voice.stop()
  voice.wait_for(5s)
  expect voice.ending() == :stopped and voice.is_ready()
}

test "a phrase isn't spoken if something else kills its command" {
  var voice = speaking(code: 0)
  voice.wait_for(1s)
  _ = Exec.signal(voice.speaker.child(:only) else panic("it's running"), :kill, false)
  voice.wait_for(5s)
  expect voice.ending() == :failed("it was killed by signal 9")
}

expect without_markup("[[h@loU]]") == "[ [ h@loU]]"
