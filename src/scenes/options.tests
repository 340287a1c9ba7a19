// The command line, and what its options do.
import server/scenarios { HostProcess, run_command, wait }
import ./helpers { append, phrases, two_logs, with_earshot, with_files }

with scenarios

test "mistakes in the command line are refused" {
  with_files(two_logs(), () => {
    expect run_command("follow").exit_code == 2
    expect run_command("follow build.log --say=").stderr.contains("can't be blank")
    expect run_command("follow build.log --rate 0").exit_code == 2
    expect run_command("follow build.log -u a|").stderr.contains("empty choice")
    expect run_command("follow .").stderr == "earshot: \".\": it's a folder\n"
  })
}

test "a pattern may have a tab, as the log's line does" {
  with_earshot("-u 'FAIL\tpkg'", earshot => {
    append("build.log", "fine\nFAIL\tpkg/a\n")
    wait(10s)
    expect phrases(earshot) == ["build: urgent, FAIL pkg/a", "earlier, fine"]
  })
}

test "a line that matches her progress pattern supersedes the last one that did" {
  with_earshot("-p ^compiling -p ^fetching", earshot => {
    append("build.log", "Compiling serde\nFetching one\nready\nCompiling tokio\nFetching two\n")
    wait(20s)
    expect phrases(earshot) == ["build: 2 outdated. ready", "Compiling tokio", "Fetching two"]
  })
}

test "each of a repeated option's patterns counts" {
  with_earshot("-u error -u fatal -x debug -x trace", earshot => {
    append("build.log", "debug\nready\ntrace\nerror\nfatal\n")
    wait(20s)
    expect phrases(earshot) == ["build: urgent, error", "urgent, fatal", "earlier, ready"]
  })
}

// Floods a log, and returns how long it takes for its last line to be said.
fn time_to_catch_up(earshot: HostProcess, word: Str) -> Duration {
  append("build.log", List.filled_by(200, index => "{word}-{index + 100}\n").join(""))
  started = Clock.monotonic()
  expect scenarios.becomes_true(5m, () => earshot.stdout().contains("{word}-299"))
  Clock.monotonic() - started
}

test "after a flood, speech is as far behind as she chose for that kind of line" {
  (options, backlog, urgent_backlog) = each(
    ("", 10s, 1m),
    ("--backlog 25s", 25s, 1m),
    ("--urgent-backlog 25s", 10s, 25s),
    ("--backlog 40s --urgent-backlog 5s", 40s, 5s),
    ("--backlog 20s --urgent-backlog 30s --rate 400", 20s, 30s),
  )

  (word, chosen) = each(("step", backlog), ("error", urgent_backlog))

  // The last line is timed to its start, and a whole line may just fail to fit.
  with_earshot("-u error {options}", earshot => {
    expect chosen - 4s < time_to_catch_up(earshot, word) <= chosen
  })
}
