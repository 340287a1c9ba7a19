// What she asks for, and how it's answered.
import server/scenarios { run_command, wait }
import ./helpers { append, attempts, build_log, phrases, type_request, with_earshot }

with scenarios

test "she can ask for any original line, even once its file is gone" {
  with_earshot("-x debug", earshot => {
    append("build.log", "debug: hidden\n07:04:01 cc /src/app/a.c\n")
    wait(5s)
    scenarios.remove_file("build.log")
    wait(10s)
    expect type_request(earshot, "") == "build line 2: 07:04:01 cc /src/app/a.c\n"
    expect type_request(earshot, "previous") == "build line 1: debug: hidden\n"
    expect type_request(earshot, "line build 3") == "build has 2 lines\n"
    expect type_request(earshot, "status")
      == "2 lines: 1 spoken, 0 counted, 1 excluded, 0 waiting\n"
    expect type_request(earshot, "what?").starts_with("Ask for last")
  })
}

test "an answer is spoken as well as printed, and the log is then named again" {
  with_earshot(speech: 2s, earshot => {
    append("build.log", "cc /src/a.c\n")
    wait(5s)
    expect type_request(earshot, "last") == "build line 1: cc /src/a.c\n"
    append("build.log", "cc /src/b.c\n")
    wait(5s)
    expect attempts() == ["build: cc a.c", "build line 1: cc /src/a.c", "build: cc b.c"]
  })
}

test "each of several quick requests is answered, and the log is then named again" {
  with_earshot(earshot => {
    append("build.log", "one\ntwo\n")
    wait(5s)
    expect type_request(earshot, "last\nprevious") == "build line 2: two\nbuild line 1: one\n"
    append("build.log", "three\n")
    wait(1s)
    expect phrases(earshot).last() == "build: three"
  })
}

test "hush skips what's waiting, and she can still step through the urgent lines" {
  with_earshot("-u error", earshot => {
    append("build.log", "error a\none\nerror b\ntwo\nerror c\n")
    wait(100ms)
    expect type_request(earshot, "hush") == "2 urgent skipped\n2 skipped\n"
    expect type_request(earshot, "next urgent") == "build line 3: error b\n"
    expect type_request(earshot, "next urgent") == "build line 5: error c\n"
  })
}

test "an urgent line doesn't wait out the estimate of a long answer" {
  with_earshot("-u error --socket sock", earshot => {
    expect run_command("ask --socket sock help").exit_code == 0
    append("build.log", "error\n")
    wait(1s)
    expect phrases(earshot)[1..] == ["build: urgent, error"]
  })
}

test "after an answer, only an urgent line is said straight away" {
  with_earshot("-u error", speech: 1s, earshot => {
    earshot.type_text("status\n")
    wait(500ms)
    append("build.log", "fine\n")
    wait(1500ms)
    expect attempts().size == 1
    append("build.log", "error\n")
    wait(100ms)
    expect attempts()[1..] == ["build: urgent, error"]
    wait(3s)
    expect attempts()[2..] == ["earlier, fine"]
  })
}

test "a log's name may be left out of a request if there's only one" {
  with_earshot("--from-start", build_log("old\n"), earshot => {
    expect type_request(earshot, "line 1") == "build line 1: old\n"
  })
}

test "a log is asked for by its name as it sounds, whatever its file's name has in it" {
  file = each("Build.log", "build\n.log", "\u{1b}[2Jbuild.log")
  with_earshot("--from-start --socket sock", [(file, "one\n")], earshot => {
    expect earshot.stdout().lower_ascii() == "build: one\n"
    expect run_command("ask --socket sock line build 1").stdout.lower_ascii()
      == "build line 1: one\n"
  })
}

test "the logs are still followed after the input ends" {
  with_earshot(earshot => {
    earshot.close_input()
    wait(1s)
    append("build.log", "done\n")
    wait(1s)
    expect phrases(earshot) == ["build: done"]
  })
}
