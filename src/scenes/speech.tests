// The pace of the phrases, and the speech command.
import server/scenarios { run_command, wait }
import ./helpers { append, attempts, phrases, set_speech, two_logs, with_earshot, with_files }

with scenarios

test "phrases come no faster than they can be spoken" {
  with_earshot("--rate 60 --backlog 1m", earshot => {
    append("build.log", "the first takes about six seconds\nsecond\n")
    wait(5s)
    expect phrases(earshot).size == 1
    wait(5s)
    expect phrases(earshot).size == 2
  })
}

test "each phrase is the speech command's input, and waits for the one before" {
  with_earshot(speech: 3s, _ => {
    append("build.log", "$(reboot)\n!-!set rate 1\n")
    wait(2s)
    expect attempts() == ["build: $(reboot)"]
    wait(2s)
    expect attempts() == ["build: $(reboot)", "! -!set rate 1"]
    expect Exec.calls.all(call => call == ["sh", "-c", "espeak"])
  })
}

test "a speech command that returns at once is still fed at speaking pace" {
  with_earshot("--rate 60 --backlog 1m", speech: 0s, _ => {
    append("build.log", "the first takes about six seconds\nsecond\n")
    wait(5s)
    expect attempts().size == 1
    wait(5s)
    expect attempts().size == 2
  })
}

test "an urgent line cuts an ordinary phrase short" {
  with_earshot("-u error", speech: 4s, _ => {
    append("build.log", "linking\n")
    wait(1s)
    append("server.log", "error\n")
    wait(1s)
    expect attempts() == ["build: linking", "server: urgent, error"]
    wait(10s)
    expect attempts()[2..] == ["build: linking"]
  })
}

test "a phrase that fails three times is printed, and counted once speech works" {
  with_earshot("-u error", speech: 1s, earshot => {
    if each(true, false) { set_speech(0s, code: 1) } else { set_speech(1h) }
    append("build.log", "error\n")
    wait(2m)
    expect attempts()[..3].all(phrase => phrase == "build: urgent, error")
    expect earshot.stderr().contains("not spoken: build: urgent, error\n")

    set_speech(1s)
    wait(1m)
    tried = attempts().size
    wait(1m)
    expect attempts().size == tried and attempts().last() == "build: 1 urgent skipped"
  })
}

test "each phrase gets its own three tries" {
  with_earshot(speech: 1s, earshot => {
    for line in ["one", "two"] {
      set_speech(0s, code: 1)
      append("build.log", "{line}\n")
      wait(3s)
      set_speech(1s)
      wait(5s)
    }

    expect attempts()
      == ["build: one", "build: one", "build: one", "two", "build: two", "build: two"]
    expect not earshot.stderr().contains("not spoken")
  })
}

test "a speech command that has never worked ends the program" {
  with_files(two_logs(), () => {
    set_speech(0s, code: 127)
    result = run_command("follow build.log --from-start -u old --say nonesuch")
    expect result.exit_code == 1
    expect result.stderr.lines() == [
      "not spoken: build: 1 urgent skipped",
      "earshot: the speech command failed: it exited with 127",
    ]
  })
}
