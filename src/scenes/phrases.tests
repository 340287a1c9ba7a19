// What she hears of a line: its changes, whether it's earlier, and where it's cut.
import server/scenarios { wait }
import ./helpers { append, attempts, build_log, heard_after, phrases, quick, with_earshot }

with scenarios

test "new lines are said briefly, with the urgent one first" {
  with_earshot("-u error -x debug", earshot => {
    append("build.log", "cc -c /src/app/a.c\ncc -c /src/app/b.c\ndebug: cache hit\n")
    append("server.log", "07:04:01 ERROR no database\n")
    wait(20s)
    expect phrases(earshot) == ["server: urgent, ERROR no database", "build: cc -c a.c", "now b.c"]
  })
}

test "after a long silence, a line is said in full with its log's name" {
  with_earshot(earshot => {
    append("build.log", "job a done\n")
    (silence, expected) =
      each((28s, "now b"), (33s, "build: job b done"), (1m, "build: job b done"))
    wait(silence)
    append("build.log", "job b done\n")
    wait(1s)
    expect phrases(earshot) == ["build: job a done", expected]
  })
}

test "she hears which of a line's numbers changed" {
  text = "5 passed, 0 failed\n5 passed, 3 failed\n6 passed, 3 failed\n"
  with_earshot("{quick} --from-start", build_log(text), earshot => {
    wait(5s)
    expect phrases(earshot) == ["build: 5 passed, 0 failed", "now 3 failed", "now 6 passed,"]
  })
}

test "a word that changed isn't said to be gone" {
  with_earshot(quick, build_log(), earshot => {
    expect heard_after(earshot, "load 0 0 0\nload 1 0 0\nports up up\nports down up\n")
      == ["build: load 0 0 0", "now load 1 0", "ports up up", "now ports down up"]
  })
}

test "numbers that are joined to a timestamp are heard" {
  with_earshot(quick, build_log(), earshot => {
    for (line, phrase) in [
      (`2027-01-09T07:04:01Z,200,0,"GET /orders"`, `build: 200,0, "GET /orders"`),
      (`2027-01-09T07:04:02Z,500,17,"GET /orders"`, "now 500,17,"),
      ("[07:04:01][200] GET /a", "[200] GET /a"),
      ("[07:04:02][500] GET /a", "now [500]"),
      ("2027-01-09 07:04:01,200 INFO ready", "INFO ready"),
      ("2027-01-09 07:04:02,404,17,done", "404,17,done"),
    ] {
      expect heard_after(earshot, "{line}\n") == [phrase]
    }
  })
}

test "a line that's older than an urgent one doesn't sound like a recovery" {
  with_earshot("{quick} -u down", build_log(), earshot => {
    expect heard_after(earshot, "cache c2 is up\ncache c1 is up\ncache c1 is DOWN\n")
      == ["build: urgent, cache c1 is DOWN", "earlier, cache c2 is up", "earlier, now c1"]
    expect heard_after(earshot, "cache c1 is up\n") == ["cache c1 is up"]
    expect heard_after(earshot, "database db1 is DOWN\ndatabase db1 is up\n")
      == ["urgent, database db1 is DOWN", "now up"]
  })
}

test "a line that begins like changes has its log named, even after \"earlier\"" {
  with_earshot("{quick} -u error", build_log(), earshot => {
    expect heard_after(earshot, "now listening\nerror x\nsame port\n")
      == ["build: urgent, error x", "build: earlier, now listening", "build: same port"]
  })
}

test "a count comes before \"earlier\", and newer progress isn't said as changes from it" {
  with_earshot("{quick} -u error", build_log(), earshot => {
    expect heard_after(earshot, "07:04:01,copying 10%\n07:04:02,copying 20%\nerror x\n")
      == ["build: urgent, error x", "1 outdated. earlier, copying 20%"]
    expect heard_after(earshot, "07:04:03,copying 30%\n") == ["copying 30%"]
  })
}

test "a line that's cut short is earlier if the urgent one is from its own log" {
  with_earshot("-u failed --rate 200 --backlog 1h", speech: 1500ms, _ => {
    for (log, line, urgent) in [
      ("build", "nightly build of main passed", "nightly build of main FAILED"),
      ("server", "ready", "upload failed"),
    ] {
      append("./{log}.log", "{line}\n")
      wait(100ms)
      append("build.log", "{urgent}\n")
      wait(10s)
    }

    expect attempts() == [
      "build: nightly build of main passed",
      "build: urgent, nightly build of main FAILED",
      "earlier, nightly build of main passed",
      "server: ready",
      "build: urgent, upload failed",
      "server: ready",
    ]
  })
}

fn numbered_words(count: Size) -> Text { List.filled_by(count, index => "w{index}").join(" ") }

test "a long urgent line that's cut says what made it urgent" {
  with_earshot("{quick} -u error", build_log(), earshot => {
    expect heard_after(earshot, "{numbered_words(70)} error a b c d e f g h i\n")
      == ["build: urgent, {numbered_words(40)}, and 40 more words, matching error a b c d e f g"]
    expect heard_after(earshot, "ready\n") == ["ready"]
    expect heard_after(earshot, "error {numbered_words(70)}\n")
      == ["urgent, error {numbered_words(40)}, and 30 more words"]
  })
}

test "each of a message's lines that's cut says what made it urgent" {
  with_earshot("{quick} -m -u error", build_log(), earshot => {
    long = numbered_words(70)
    cut = "{numbered_words(40)}, and"
    expect heard_after(earshot, "{long} error a\n {long}\n {long} error /src/b.c\n end\n") == [
      "build: urgent, {cut} 32 more words, matching error a. {cut} 30 more words. "
        + "{cut} 32 more words, matching error b.c. 1 more line",
    ]
  })
}

type Padding = Int where 0 <= it <= 90

// An urgent line, with this many words before its error, which may end a word that's too long.
type Buried { before: Padding, is_joined: Bool, is_indented: Bool, is_upper: Bool }
type BuriedLines = List<Buried> where 1 <= it.size <= 3

test "whatever comes before it, she hears what made each line urgent" (
  lines: BuriedLines,
  joins_lines: Bool,
) {
  var text = ""
  for index, line in lines {
    if line.is_indented { text.add("  ") }

    // Half of the words are the same in each line, so that a line may be said as changes.
    for at in 0..line.before { text.add("and w{at}-{index} ") }
    if line.is_joined { text.add("é".repeat(40)) }
    text.add("{if line.is_upper { "ERROR" } else { "error" }}-{index} in main\n")
  }

  options = "{quick} -u fatal|error {if joins_lines { "-m" } else { "" }}"
  with_earshot(options, build_log(), earshot => {
    heard = heard_after(earshot, text).join(" ").lower_ascii()
    for index in 0..lines.size { expect heard.count("error-{index}") == 1 }
  })
}
