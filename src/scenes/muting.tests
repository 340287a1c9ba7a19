// Muting and unmuting a log.
import server/scenarios { run_command, start_command, wait }
import ./helpers {
  build_log, large_text, touch, append, attempts, phrases, printed_after, quick, type_request,
  with_earshot,
}

with scenarios

fn requests(count: Size) -> Text {
  List.filled_by(count, index => "GET /{index + 1} 200\n").join("")
}

test "a muted log is still read and numbered, and she hears how much she missed" {
  with_earshot(quick, earshot => {
    expect type_request(earshot, "mute server") == "server muted\n"
    append("server.log", "GET /a 200\nGET /b 200\nGET /c 200\n")
    append("build.log", "linking\n")
    wait(5s)
    expect phrases(earshot)[1..] == ["build: linking"]
    expect type_request(earshot, "status")
      == "4 lines: 1 spoken, 0 counted, 0 excluded, 3 waiting. Muted: server\n"
    expect type_request(earshot, "line server 2") == "server line 2: GET /b 200\n"
    expect type_request(earshot, "unmute server") == "server unmuted\nserver: 3 skipped\n"
    expect type_request(earshot, "skipped") == "server line 1: GET /a 200\n"
    expect type_request(earshot, "status")
      == "4 lines: 1 spoken, 3 counted, 0 excluded, 0 waiting\n"
  })
}

test "muting and unmuting are answered, with or without a log's name" {
  with_earshot(quick, earshot => {
    expect type_request(earshot, "mute") == "0 lines said so far\n"
    expect printed_after(earshot, () => append("server.log", "ready\n")) == "server: ready\n"
    for (text, answer) in [
      ("mute", "server muted"),
      ("mu server", "server muted"),
      ("mute BUILD", "build muted"),
      ("mute db", "name one of these logs: build, server"),
      ("unmute db", "name one of these logs: build, server"),
      ("status", "1 line: 1 spoken, 0 counted, 0 excluded, 0 waiting. Muted: build, server"),
      ("m", "server line 1: ready"),
      ("u", "build, server unmuted"),
      ("unmute", "nothing is muted"),
      ("unmute server", "server unmuted"),
    ] {
      expect type_request(earshot, text) == "{answer}\n"
    }
  })
}

test "unmuting one log by its name leaves the others muted" {
  with_earshot(quick, [("build.log", ""), ("server.log", "")], earshot => {
    expect type_request(earshot, "mute build\nmute server") == "build muted\nserver muted\n"
    expect printed_after(earshot, () => append("build.log", "linking\n")) == ""
    expect printed_after(earshot, () => append("server.log", "ready\n")) == ""
    expect type_request(earshot, "unmute server") == "server unmuted\nserver: 1 skipped\n"
    expect type_request(earshot, "status")
      == "2 lines: 0 spoken, 1 counted, 0 excluded, 1 waiting. Muted: build\n"
  })
}

test "a log whose name has several words is muted and asked for by all of them" {
  with_earshot(quick, [("a/app.log", ""), ("b/app.log", ""), ("build.log", "")], earshot => {
    expect type_request(earshot, "mute a app") == "a app muted\n"
    expect printed_after(earshot, () => append("a/app.log", "one\n")) == ""
    expect printed_after(earshot, () => append("b/app.log", "two\n")) == "b app: two\n"
    expect type_request(earshot, "line app 1") == "name one of these logs: a app, b app, build\n"
    expect type_request(earshot, "line A APP 1") == "a app line 1: one\n"
  })
}

test "missed progress is skipped, and hush leaves the count for later" {
  with_earshot("{quick} -x debug", earshot => {
    _ = type_request(earshot, "mute server")
    lines = "debug on\ncopying 10%\ncopying 20%\ndone\n"
    expect printed_after(earshot, () => append("server.log", lines)) == ""
    expect type_request(earshot, "hush") == ""
    expect type_request(earshot, "unmute") == "server unmuted\nserver: 3 skipped\n"
    expect type_request(earshot, "skipped") == "server line 2: copying 10%\n"
    expect type_request(earshot, "status")
      == "4 lines: 0 spoken, 3 counted, 1 excluded, 0 waiting\n"
  })
}

test "a muted log's truncation is announced, and its messages can still be had" {
  with_earshot("{quick} -m", earshot => {
    _ = type_request(earshot, "mute server")
    append("server.log", "alpha\n one\n two\nbeta\n")
    wait(1s)
    scenarios.main_host().edit_disk(disk => { disk.files["server.log"] = [] })
    wait(5s)
    expect phrases(earshot)[1..] == ["server: file truncated"]
    expect type_request(earshot, "line server 2") == "server line 2:  one\n"
    expect type_request(earshot, "message here") == "server lines 1 to 3:\nalpha\n one\n two\n"
    expect type_request(earshot, "unmute server") == "server unmuted\nserver: 4 skipped\n"
    expect printed_after(earshot, () => append("server.log", "gamma\n")) == "gamma\n"
  })
}

test "a muted log's large repeat is announced, even if its lines are excluded, and is no summary" {
  set_time_limit(120s)
  with_earshot("{quick} -x request", build_log(large_text()), earshot => {
    expect type_request(earshot, "mute build") == "build muted\n"
    expect printed_after(earshot, () => touch("build.log")) == "build: file repeated\n"
    expect type_request(earshot, "status")
      == "0 lines: 0 spoken, 0 counted, 0 excluded, 0 waiting. Muted: build\n"
    expect type_request(earshot, "skipped") == "0 summaries said so far\n"
  })
}

test "a muted log's flood takes none of another log's backlog" {
  with_earshot("--rate 300 --backlog 10s", earshot => {
    _ = type_request(earshot, "mute server")
    append("build.log", "one\ntwo\nthree\n")
    append("server.log", requests(100_000))
    wait(10s)
    expect phrases(earshot)[1..] == ["build: one", "two", "three"]
    expect type_request(earshot, "unmute") == "server unmuted\nserver: 100000 skipped\n"
  })
}

test "muting skips the lines that were waiting" {
  with_earshot("--rate 300 --backlog 1h", earshot => {
    append("server.log", requests(50))
    wait(100ms)
    expect phrases(earshot) == ["server: GET /1 200"]
    expect type_request(earshot, "mute server") == "server muted\n"
    expect type_request(earshot, "unmute server") == "server unmuted\nserver: 49 skipped\n"
    expect type_request(earshot, "status")
      == "50 lines: 1 spoken, 49 counted, 0 excluded, 0 waiting\n"
  })
}

test "a muted log's urgent lines are still said" {
  with_earshot("{quick} -u error", earshot => {
    _ = type_request(earshot, "mute server")
    expect printed_after(earshot, () => append("server.log", "one\nerror\ntwo\n"))
      == "server: urgent, error\n"
    expect type_request(earshot, "unmute") == "server unmuted\nserver: 2 skipped\n"
  })
}

test "a phrase that's cut short by muting its log isn't said again" {
  with_earshot("--socket sock", speech: 2s, _ => {
    append("server.log", "one\ntwo\n")
    append("build.log", "linking\n")
    wait(3s)
    expect run_command("ask --socket sock mute").stdout == "server muted\n"
    wait(1m)
    expect attempts() == ["build: linking", "server: one", "server muted"]
    expect run_command("ask --socket sock unmute").stdout == "server unmuted\n"
    wait(1m)
    expect attempts()[3..] == ["server unmuted", "server: 2 skipped"]
  })
}

test "a message that's incomplete when she unmutes is heard" {
  with_earshot("{quick} -m", earshot => {
    _ = type_request(earshot, "mute server")
    append("server.log", "alpha\nbeta\n one\n")
    wait(100ms)
    expect type_request(earshot, "unmute") == "server unmuted\nserver: 1 skipped\nbeta. one\n"
  })
}

test "muting and unmuting don't move the line that she steps from" {
  with_earshot(quick, earshot => {
    append("build.log", "one\ntwo\n")
    append("server.log", "ready\n")
    wait(5s)
    _ = type_request(earshot, "line build 1")
    expect type_request(earshot, "mute\nunmute\nnext")
      == "server muted\nserver unmuted\nbuild line 2: two\n"
  })
}

test "several callers at once each mute or unmute their own log" {
  with_earshot("{quick} --socket sock", _ => {
    _ = run_command("ask --socket sock mute server")
    callers = ["mute build", "unmute server", "mute build"].map(
      text => start_command("ask --socket sock {text}")
    )
    expect callers.all(caller => caller.wait_for_exit(5s) == 0)
    expect callers.map(caller => caller.stdout())
      == ["build muted\n", "server unmuted\n", "build muted\n"]
    expect run_command("ask --socket sock status").stdout.ends_with(" waiting. Muted: build\n")
  })
}
