// What she's told on the way out.
import server/scenarios { wait }
import ./helpers {
  append, attempts, build_log, phrases, quick, replace_file, rewrite, set_speech, type_request,
  with_earshot,
}

with scenarios

test "on the way out, she's told what she didn't hear" {
  with_earshot("-u error", speech: 2s, earshot => {
    append("build.log", "error a\nerror b\nfine\n")
    wait(1s)
    append("server.log", "no line feed yet")
    code = each(0, 129, 143)
    match code {
      0 => earshot.type_text("quit\n")
      129 => earshot.signal(:hup)
      else => earshot.signal(:term)
    }

    expect earshot.wait_for_exit(20s) == code
    expect attempts()[1..] == ["build: 2 urgent skipped", "1 skipped", "server: 1 skipped"]
    expect earshot.stderr() == ""
  })
}

test "if speech fails or hangs on the way out, the counts are printed" {
  with_earshot("-u error", speech: 2s, earshot => {
    append("build.log", "error a\nerror b\n")
    wait(1s)
    if each(true, false) { set_speech(0s, code: 1) } else { set_speech(1h) }
    earshot.signal(:int)
    expect earshot.wait_for_exit(20s) == 130
    expect earshot.stderr().contains("not spoken: build: 2 urgent skipped\n")
  })
}

test "on the way out, a replaced file's line with no ending is counted" {
  with_earshot("-u error", earshot => {
    append("build.log", "error with no line feed")
    wait(100ms)
    replace_file("build.log", "")
    wait(500ms)
    expect phrases(earshot) == ["build: file replaced"]
    earshot.type_text("quit\n")
    expect earshot.wait_for_exit(20s) == 0
    expect phrases(earshot)[1..] == ["1 urgent skipped"]
  })
}

test "on the way out, a rewrite that has only just happened is counted" {
  with_earshot("{quick} -u error", build_log("error\n"), earshot => {
    rewrite("build.log", "error\n")
    earshot.type_text("quit\n")
    expect earshot.wait_for_exit(2s) == 0 and phrases(earshot) == ["build: 1 urgent repeated"]
  })
}

test "on the way out, an incomplete message is counted" {
  with_earshot("{quick} -m -u error", build_log(), earshot => {
    append("build.log", "error: late\n  one\n  two\n")
    wait(each(0ms, 100ms))
    earshot.type_text("quit\n")
    expect earshot.wait_for_exit(5s) == 0 and phrases(earshot) == ["build: 3 urgent skipped"]
  })
}

test "on the way out, a muted log's count is said, or else printed" {
  with_earshot(speech: 1s, earshot => {
    _ = type_request(earshot, "mute server")
    append("server.log", "one\ntwo\nno line feed yet")
    wait(1s)
    is_working = each(true, false)
    if not is_working { set_speech(0s, code: 1) }
    earshot.type_text("quit\n")
    expect earshot.wait_for_exit(5s) == 0 and attempts() == ["server muted", "server: 3 skipped"]
    expect earshot.stderr().contains("not spoken: server: 3 skipped\n") == not is_working
  })
}
