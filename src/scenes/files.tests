// Logs that grow, or are truncated, replaced, rewritten or touched.
import server/scenarios { wait }
import ./helpers {
  append, build_log, heard_after, phrases, printed_after, quick, replace_file, rewrite, touch,
  type_request, with_earshot,
}

with scenarios

test "a line is noticed without waiting for the next poll" {
  with_earshot(earshot => {
    wait(each(30ms, 130ms))
    append("build.log", "done\n")
    wait(20ms)
    expect phrases(earshot) == ["build: done"]
  })
}

test "a truncation is announced" {
  with_earshot(earshot => {
    scenarios.main_host().edit_disk(disk => { disk.files["build.log"] = copy "again\n".bytes })
    wait(10s)
    expect phrases(earshot) == ["build: file truncated", "again"]
  })
}

test "when a log is replaced by a longer copy, only the new line is read out" {
  with_earshot(earshot => {
    append("server.log", "one\ntwo\n")
    wait(5s)
    replace_file("server.log", "one\ntwo\nthree\n")
    wait(10s)
    expect phrases(earshot) == ["server: one", "two", "server: file replaced", "2 repeated. three"]
    expect type_request(earshot, "skipped") == "server line 3: one\n"
  })
}

test "a build that's run again and fails in just the same way isn't passed over" {
  with_earshot("-u error", earshot => {
    append("server.log", "error\n")
    wait(5s)
    replace_file("server.log", "error\n")
    wait(10s)
    expect phrases(earshot)
      == ["server: urgent, error", "1 urgent repeated", "server: file replaced"]
  })
}

test "a log that's rewritten with the same error is heard of each time" {
  with_earshot("{quick} -u error", build_log(), earshot => {
    for count in 1..=3 {
      rewrite("build.log", "error: no database\n")
      wait(1s)
      expect phrases(earshot).size == count
    }

    expect phrases(earshot)
      == ["build: urgent, error: no database", "1 urgent repeated", "1 urgent repeated"]
  })
}

test "a report that's rewritten with one early line changed is new" {
  passing = List.filled_by(600, index => "case {(index + 1).zero_pad(4)} PASS\n").join("")
  with_earshot("{quick} -u fail -x pass", build_log(), earshot => {
    for report in [passing, passing.replace("0003 PASS", "0003 FAIL")] {
      rewrite("build.log", report)
      wait(1s)
    }

    expect phrases(earshot) == ["build: file truncated", "urgent, case 0003 FAIL"]
    expect type_request(earshot, "line build 3") == "build line 3: case 0003 PASS\n"
    expect type_request(earshot, "line build 603") == "build line 603: case 0003 FAIL\n"
  })
}

test "a change at the start of a long log that was followed from its end is new" {
  rest = "{"pass ".repeat(200)}\n".repeat(2_000)
  with_earshot("{quick} -u fail -x pass", build_log("a pass\n{rest}"), earshot => {
    rewrite("build.log", "a fail\n{rest}")
    wait(1s)
    expect phrases(earshot) == ["build: file truncated", "urgent, a fail"]
  })
}

test "a large log's touch is only news, and a small one's lines are counted" {
  set_time_limit(120s)
  (count, phrase, number) = each((1_000_000, "file repeated", 1), (999, "999 repeated", 1_000))
  with_earshot("{quick} -u fatal", build_log("request 00000000001\n".repeat(count)), earshot => {
    expect printed_after(earshot, () => touch("build.log")) == "build: {phrase}\n"
    expect heard_after(earshot, "FATAL two\n") == ["urgent, FATAL two"]
    expect type_request(earshot, "line build {number}") == "build line {number}: FATAL two\n"
  })
}

test "a full disk doesn't stop the speech, or lose an original" {
  with_earshot("-x noise", earshot => {
    scenarios.main_host().edit_disk(disk => {
      disk.files["server.log"] = concat(["noise\n".repeat(20_000), "done\n"])
      disk.free_bytes = 0
    })

    wait(5s)
    expect phrases(earshot) == ["server: done"]
    expect type_request(earshot, "line server 1") == "server line 1: noise\n"
    expect earshot.stderr().count("in memory for now") == 1
  })
}
