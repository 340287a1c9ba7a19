// The tests in this folder run the real main on a simulated machine, and share these helpers.
import exec { Script }
import file_details
import io
import system { FileTime }
import server/scenarios { HostProcess, start_command, wait }
import /src/main

with scenarios

// Options that make speech so quick that nothing is skipped.
pub const quick = "--rate 100000 --backlog 1h"

// Each log's path, and what it holds at first.
pub type Logs = List<(Text, Text)>

pub fn two_logs() -> Logs { [("build.log", "old\n"), ("server.log", "")] }

pub fn build_log(text: Str = "") -> Logs { [("build.log", text)] }

// A million lines, which are too many bytes for a repeat of them to be counted.
pub fn large_text() -> Text {
  List.filled_by(1_000_000, index => "request {(index + 1).zero_pad(11)}\n").join("")
}

// Runs the scene once earshot is following the logs. With `speech`, it has a speech command that
// takes that long for each phrase, and has finished its greeting. Otherwise it prints the phrases.
pub fn with_earshot(
  options: Str = "",
  logs: Logs = two_logs(),
  speech: Duration? = none,
  scene: fn(HostProcess),
) {
  with_files(logs, () => {
    var command = "follow {logs.map(((path, _)) => "'{path}'").join(" ")} {options}"
    if speech is some(time) {
      set_speech(time)
      command.add(" --say espeak")
    }

    earshot = start_command(command)
    wait(1s + (speech else 0s))
    scene(earshot)
  })
}

// Runs the scene with nothing started, for a test of a command that ends by itself.
pub fn with_files(logs: Logs, scene: fn()) {
  files = logs.map(((path, text)) => (path[..], text.bytes))
  scenarios.run(main.main, autostart: false, files: files, scene)
}

// Makes a change on the machine, as another program would.
pub fn change_files(change: fn() fails io.Error) {
  scenarios.main_host().run_function(() => change() catch e { panic("{e}") })
}

pub fn append(path: Path, text: Str) { change_files(() => io.open_to_write(path).add(text)) }

// Gives the name to a new file.
pub fn replace_file(path: Path, text: Str) { change_files(() => io.save(path, text)) }

pub fn rename_file(from: Path, to: Path) { change_files(() => io.rename(from, to)) }

// Truncates the file and writes it again, too quickly for it to be seen empty.
pub fn rewrite(path: Path, text: Str) {
  change_files(() => {
    file = io.open_to_write(path)
    file.resize(0)
    file.add(text)
  })
}

pub fn touch(path: Path) {
  change_files(() => {
    file_details.set_metadata(io.open_to_write(path), modified: FileTime.of(Clock.now()))
  })
}

// All that has been printed, including any answers.
pub fn phrases(process: HostProcess) -> List<Text> { lines_of(process.stdout()) }

// Returns what's printed in the few seconds after the action.
pub fn printed_after(process: HostProcess, action: fn()) -> Text {
  printed = process.stdout().size
  action()
  wait(5s)
  process.stdout()[printed..]
}

pub fn type_request(process: HostProcess, text: Str) -> Text {
  printed_after(process, () => process.type_text("{text}\n"))
}

// Appends the text to build.log, and returns the phrases that follow.
pub fn heard_after(process: HostProcess, text: Str) -> List<Text> {
  lines_of(printed_after(process, () => append("build.log", text)))
}

fn lines_of(text: Str) -> List<Text> { text.lines().map(line => copy line) }

// Has each phrase take this long to speak.
pub fn set_speech(time: Duration, code: Int = 0) {
  Exec.scripts.clear()
  Exec.register("sh", Script { steps: [:read_to_end, :sleep(time)], code })
}

// Every phrase that the speech command was given after the greeting, whether or not it finished.
pub fn attempts() -> List<Text> {
  expect Exec.stdin_of(0) == "following build, server\n"
  List.filled_by(Exec.calls.size - 1, index => copy Exec.stdin_of(index + 1).trim())
}
