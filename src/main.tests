// These tests run the real main on a simulated machine.
import server/scenarios { HostProcess, read_file, run_command, start_command, wait, write_file }

fn with_logs(scene: fn()) {
  scenarios.run(main, autostart: false, files: [("build.log", "old\n"), ("server.log", "")], scene)
}

fn start(options: Str = "") -> HostProcess {
  process = start_command("follow build.log server.log {options}")
  wait(5s)
  process
}

fn append(path: Path, text: Str) {
  scenarios.main_host()
    .run_function(() => io.open_to_write(path).add(text) catch e { panic("{e}") })
}

fn phrases(process: HostProcess) -> List<Text> { process.stdout().lines().map(line => copy line) }

test "new lines are said briefly, with the urgent one first" with scenarios {
  with_logs(() => {
    earshot = start("-u error -x debug")
    append("build.log", "cc -c /src/app/a.c\ncc -c /src/app/b.c\ndebug: cache hit\n")
    append("server.log", "07:04:01 ERROR no database\n")
    wait(20s)
    expect phrases(earshot) == ["server: urgent, ERROR no database", "build: cc -c a.c", "now b.c"]
  })
}

test "phrases come no faster than they can be spoken" with scenarios {
  with_logs(() => {
    earshot = start("--rate 60 --backlog 1m")
    append("build.log", "the first takes about six seconds\nsecond\n")
    wait(5s)
    expect phrases(earshot).size == 1
    wait(5s)
    expect phrases(earshot).size == 2
  })
}

test "after a long silence, a line is said in full with its log's name" with scenarios {
  with_logs(() => {
    earshot = start()
    append("build.log", "job a done\n")
    wait(1m)
    append("build.log", "job b done\n")
    wait(1s)
    expect phrases(earshot) == ["build: job a done", "build: job b done"]
  })
}

test "mistakes in the command line are refused" with scenarios {
  with_logs(() => {
    expect run_command("follow").exit_code == 2
    expect run_command("follow build.log --rate 0").exit_code == 2
    expect run_command("follow build.log -u a|").stderr.contains("empty choice")
    expect run_command("follow .").stderr == "earshot: \".\": it's a folder\n"
  })
}

test "a truncation is announced" with scenarios {
  with_logs(() => {
    earshot = start()
    scenarios.main_host().edit_disk(disk => { disk.files["build.log"] = copy "again\n".bytes })
    wait(10s)
    expect phrases(earshot) == ["build: file truncated", "again"]
  })
}
