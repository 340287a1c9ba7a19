// Messages of several lines.
import server/scenarios { HostProcess, run_command, start_command, wait }
import ./helpers {
  large_text, printed_after, touch, append, attempts, build_log, phrases, quick, rename_file,
  replace_file, rewrite, type_request, with_earshot,
}

with scenarios

const traceback_lines: [Str] = [
  "Traceback (most recent call last):",
  `  File "/srv/app/orders.py", line 88, in create`,
  "    total = price(cart)",
  `  File "/srv/app/pricing.py", line 12, in price`,
  `    return cart["items"]`,
  "KeyError: 'items'",
]

fn traceback_answer() -> Text { "build lines 2 to 7:\n{traceback_lines.join("\n")}\n" }

fn with_traceback(options: Str, scene: fn(HostProcess)) {
  text = "GET /health 200\n{traceback_lines.join("\n")}\nready\n"
  with_earshot("{quick} --from-start -u error {options}", build_log(text), earshot => {
    wait(5s)
    scene(earshot)
  })
}

test "a traceback is heard as where it happened and what went wrong" {
  with_traceback(each("-m", "--messages"), earshot => {
    expect phrases(earshot) == [
      `build: urgent, Traceback (most recent call last):. File "pricing.py", line 12, in price. `
        + "KeyError: 'items'. 3 more lines",
      "earlier, GET /health 200",
      "ready",
    ]

    expect type_request(earshot, "status")
      == "8 lines: 5 spoken, 3 counted, 0 excluded, 0 waiting\n"
    expect type_request(earshot, "last 3") == "build line 2: Traceback (most recent call last):\n"
    expect type_request(earshot, "message") == "build line 8: ready\n"
    expect type_request(earshot, "message 3") == traceback_answer()
    expect type_request(earshot, "next") == "build line 8: ready\n"
    expect type_request(earshot, "message 4") == type_request(earshot, "last 4")
  })
}

test "an excluded line holds a message together, but isn't said or counted" {
  with_traceback("-m -x pricing", earshot => {
    expect phrases(earshot)[0]
      == `build: urgent, Traceback (most recent call last):. File "orders.py", line 88, in create. `
        + "KeyError: 'items'. 2 more lines"

    expect type_request(earshot, "message 3") == traceback_answer()
    rewrite("build.log", "")
    wait(5s)
    expect type_request(earshot, "message 3") == traceback_answer()
  })
}

test "unless she asks for messages, each line is one" {
  with_traceback("-x pricing", earshot => {
    expect phrases(earshot)[0] == "build: urgent, KeyError: 'items'" and phrases(earshot).size == 7
  })
}

test "a line that matches her pattern continues a message" {
  text = """
    cc -c src/lexer.c
    src/lexer.c:42:9: error: 'cnt' undeclared
       42 |   cnt++;
          |   ^~~
    src/lexer.c:42:9: note: declared here
    src/lexer.c:57:3: error: 'tok' undeclared
       57 |   tok++;

    """
  option = each("-c", "-c other --continues")
  with_earshot("{quick} --from-start {option} ': note: ' -u error", build_log(text), earshot => {
    wait(5s)
    expect phrases(earshot) == [
      "build: urgent, lexer.c:42:9: error: 'cnt' undeclared. 42 | cnt++;. 2 more lines",
      "urgent, lexer.c:57:3: error: 'tok' undeclared. 57 | tok++;",
      "earlier, cc -c lexer.c",
    ]
  })
}

test "a message's first three urgent lines are said, and any others are counted as urgent" {
  failures = ["a", "b", "c", "d", "e"].map(name => "\tcase {name} FAIL\n").join("")
  text = "suite login\n\tsetup ok\n{failures}\tteardown ok\n"
  with_earshot("{quick} --from-start -m -u fail", build_log(text), earshot => {
    expect phrases(earshot) == [
      "build: urgent, suite login. setup ok. case a FAIL. case b FAIL. case c FAIL. "
        + "3 more lines, 2 urgent",
    ]

    expect type_request(earshot, "last") == "build line 1: suite login\n"
    expect type_request(earshot, "next urgent") == "build line 3:  case a FAIL\n"
    expect type_request(earshot, "message here") == "build lines 1 to 8:\n{text.replace("\t", " ")}"
  })
}

test "a message is skipped as a whole" {
  text = "alpha\n one\n two\nbeta\n three\n four\ngamma\n"
  with_earshot("--rate 100000 --from-start -m --backlog 0s", build_log(text), earshot => {
    wait(5s)
    expect phrases(earshot) == ["build: 3 skipped. beta. three. 1 more line", "gamma"]
    expect type_request(earshot, "skipped") == "build line 1: alpha\n"
    expect type_request(earshot, "message here") == "build lines 1 to 3:\nalpha\n one\n two\n"
  })
}

test "progress and blank lines are messages by themselves" {
  text = "copying 10%\ncopying 20%\n  from cache\n\n  after the gap\n  at 50% full\n"
  with_earshot("{quick} --from-start -m", build_log(text), earshot => {
    wait(5s)
    expect phrases(earshot)
      == ["build: 1 outdated. copying 20%", "from cache", "blank", "after the gap. at 50% full"]
  })
}

test "a message is complete once its log has been quiet for a quarter of a second" {
  with_earshot("{quick} -m -u error", build_log(), earshot => {
    wait(each(30ms, 130ms))
    append("build.log", "error: no database\n")
    wait(240ms)
    expect phrases(earshot).is_empty()
    wait(30ms)
    expect phrases(earshot) == ["build: urgent, error: no database"]
    wait(730ms)
    append("build.log", "  retrying\n")
    wait(1s)
    expect phrases(earshot)[1..] == ["retrying"]
  })
}

test "a log isn't quiet while a line is being written" {
  with_earshot("{quick} -m", build_log(), earshot => {
    for piece in ["one\n", "  t", "wo", "\n"] {
      append("build.log", piece)
      wait(200ms)
    }

    wait(1s)
    expect phrases(earshot) == ["build: one. two"]
  })
}

test "a message that never ends is heard a second at a time" {
  with_earshot("{quick} -m -u error", build_log(), earshot => {
    started = Clock.monotonic()
    append("build.log", "error: flood\n")
    for _ in 0..100 {
      wait(50ms)
      append("build.log", "  frame\n")
      if Clock.monotonic() - started > 1020ms {
        expect earshot.stdout().starts_with("build: urgent, error: flood. frame. ")
      }
    }

    wait(5s)
    parts = earshot.stdout().replace("\n", ". ").split_text(". ").map(part => copy part)
    counted = parts.sum(part => part.cut(' ').0.to_int() else 0)
    expect 1 + parts.count(part => part == "frame") + counted == 101
  })
}

test "a message doesn't span a truncation, a new file or a copy's repeated lines" {
  (change, text, expected) = each(
    ("rewrite", "  new\n", "build: file truncated\nnew"),
    ("replace", "  new\n", "build: file replaced\nnew"),
    ("replace", "one\n  two\n  new\n", "build: file replaced\n2 repeated. new"),
  )

  with_earshot("{quick} -m", build_log(), earshot => {
    append("build.log", "one\n  two\n")
    wait(50ms)
    if change == "rewrite" { rewrite("build.log", text) } else { replace_file("build.log", text) }
    wait(5s)
    expect earshot.stdout() == "build: one. two\n{expected}\n"
  })
}

test "a rotated file's late lines and the new file's are never one message" {
  with_earshot("{quick} -m", build_log(), earshot => {
    rename_file("build.log", "rotated")
    replace_file("build.log", "")
    wait(1s)
    append("rotated", "late\n  one\n")
    append("build.log", "  two\n  three\n")
    wait(5s)
    expect phrases(earshot) == ["build: file replaced", "late. one", "two. three"]
  })
}

// Renames build.log to old, and gives its name to a file with this text.
fn rotate(text: Str) {
  rename_file("build.log", "old")
  replace_file("build.log", text)
}

// Touches build.log, and writes a message of nine lines to old that's still growing when the repeat
// is found. Expects the news to part it in two, and returns how many lines came before the news.
fn expect_message_parted_by(earshot: HostProcess, news: Str) -> Int {
  heard = printed_after(earshot, () => {
    touch("build.log")
    wait(200ms)
    append("old", "alpha\n")
    for _ in 0..8 {
      wait(100ms)
      append("old", " step\n")
    }
  })

  [first, between, rest] = heard.lines()[..] else panic("she heard {heard}")
  expect first.starts_with("alpha") and between == news and rest.starts_with("step")
  expect line_count(first) + line_count(rest) == 9
  line_count(first)
}

// How many lines a message's phrase says or counts.
fn line_count(phrase: Str) -> Int {
  phrase.split_text(". ").list().sum(part => part.cut(' ').0.to_int() else 1)
}

test "a repeated line completes a message, and is no part of it" {
  with_earshot("{quick} -m", build_log(), earshot => {
    expect printed_after(earshot, () => rotate("one\n")) == "build: file replaced\none\n"
    lines_before = 1 + expect_message_parted_by(earshot, "1 repeated")
    expect type_request(earshot, "skipped") == "build line {lines_before + 1}: one\n"
    expect type_request(earshot, "message here") == "build line {lines_before + 1}: one\n"
  })
}

test "news of a large repeat completes a message" {
  set_time_limit(120s)
  with_earshot("{quick} -m -x request", build_log(), earshot => {
    expect printed_after(earshot, () => rotate(large_text())) == "build: file replaced\n"
    _ = expect_message_parted_by(earshot, "build: file repeated")
  })
}

test "two logs that write at once each have their own message" {
  with_earshot("-m -u error", earshot => {
    for (build, server) in [
      ("linking\n", "error\n"),
      ("  one\n", "  two\n"),
      ("done\n", "  three\n"),
    ] {
      append("server.log", server)
      append("build.log", build)
      wait(100ms)
    }

    wait(20s)
    expect phrases(earshot)
      == ["server: urgent, error. two. 1 more line", "build: linking. one", "done"]
  })
}

test "a message is given exactly over the socket, made plain for a terminal, and spoken whole" {
  with_earshot("-m -x debug --socket sock", speech: 1s, _ => {
    text = "debug \u{1b}]broken\n\tat /src/a.c\u{7}\n \u{1b}[1mend\n"
    append("build.log", text)
    wait(5s)
    expect run_command("ask --socket sock message").stdout == "build lines 1 to 3:\n{text}"
    wait(5s)
    expect attempts()
      == ["build: at a.c. end", "build lines 1 to 3: debug broken.  at /src/a.c .  end"]

    caller = start_command("ask --socket sock message", has_terminal: true)
    expect caller.wait_for_exit(5s) == 0
    expect caller.terminal_output().lines()
      == ["build lines 1 to 3:", "debug broken", " at /src/a.c ", " end"]
    expect run_command("ask --socket sock last").stdout == "build line 2: \tat /src/a.c\u{7}\n"
  })
}
