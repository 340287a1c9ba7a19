// Lines with colors, carriage returns and other terminal codes.
import server/scenarios { start_command, wait }
import ./helpers { append, build_log, heard_after, phrases, quick, type_request, with_earshot }

with scenarios

test "colors don't hide an urgent line from its pattern" {
  with_earshot("-u ^error:", earshot => {
    append("build.log", "fine\n\u{1b}[31merror\u{1b}[0m: no\n")
    wait(10s)
    expect phrases(earshot) == ["build: urgent, error: no", "earlier, fine"]
  })
}

test "a short escape sequence leaves nothing in a line" {
  with_earshot("{quick} -u ^error", build_log(), earshot => {
    expect heard_after(earshot, "\u{1b}75 tests failed\n") == ["build: 5 tests failed"]
    expect heard_after(earshot, "\u{1b}8error 1 in parser\n") == ["urgent, error 1 in parser"]
    expect heard_after(earshot, "\u{1b}cerror: watch stopped\n") == ["urgent, error: watch stopped"]
    expect heard_after(earshot, "\u{1b}M\r").is_empty()
    expect type_request(earshot, "line build 1") == "build line 1: 5 tests failed\n"
    expect type_request(earshot, "line build 2") == "build line 2: error 1 in parser\n"
    expect type_request(earshot, "status").starts_with("3 lines: ")
  })
}

test "text isn't run together across a cursor movement" {
  with_earshot("{quick} -u ^error", build_log(), earshot => {
    expect heard_after(earshot, "passed 5\u{1b}[20G3 failed\n") == ["build: passed 5 3 failed"]
    redraw = "\u{1b}[2K\u{1b}[1G"
    expect heard_after(earshot, "{redraw}fetched 1{redraw}fetched 2{redraw}error no network\n")
      == ["urgent, error no network", "earlier, fetched 1", "earlier, now 2"]
    expect heard_after(earshot, "\u{1b}[31mred\u{1b}[m\u{1b}[K: one\n") == ["red: one"]
    expect type_request(earshot, "status")
      == "5 lines: 5 spoken, 0 counted, 0 excluded, 0 waiting\n"
    expect type_request(earshot, "line 1") == "build line 1: passed 5 3 failed\n"
  })
}

test "a bar that erases itself is heard as its progress" {
  text = "downloading 10%\r      \rdownloading 20%\r\u{1b}[K\rdownloading 30%\r      \rdone\n"
  with_earshot("{quick} --from-start", build_log(text), earshot => {
    wait(5s)
    expect phrases(earshot) == ["build: 2 outdated. downloading 30%", "done"]
    expect type_request(earshot, "line build 4") == "build line 4: done\n"
  })
}

test "a blank line that ends in a carriage return and a line feed is heard" {
  with_earshot("{quick} --from-start", build_log("alpha\r\n  \r\n\r\nbeta\r\n"), earshot => {
    wait(5s)
    expect phrases(earshot) == ["build: alpha", "blank", "blank", "beta"]
  })
}

test "a line's escape sequences never reach her terminal or her speech" {
  is_typed = each(true, false)
  with_earshot(if is_typed { "" } else { "--socket sock" }, earshot => {
    append("build.log", "\u{1b}[2Jone\n")
    wait(5s)
    if is_typed {
      earshot.type_text("last\n")
    } else {
      caller = start_command("ask --socket sock last", has_terminal: true)
      expect caller.wait_for_exit(5s) == 0
        and caller.terminal_output().trim() == "build line 1: one"
    }

    wait(5s)
    expect phrases(earshot) == ["build: one", "build line 1: one"]
  })
}
