// Helpers for the tests that run the real main on a simulated machine.
import file_details
import io
import system { FileTime }
import server/scenarios { HostProcess, wait }

// Makes a change on the machine, as another program would.
pub fn change_files(change: fn() fails io.Error) {
  scenarios.main_host().run_function(() => change() catch e { panic("{e}") })
}

pub fn append(path: Path, text: Str) { change_files(() => io.open_to_write(path).add(text)) }

// Gives the name to a new file.
pub fn replace_file(path: Path, text: Str) { change_files(() => io.save(path, text)) }

pub fn rename_file(from: Path, to: Path) { change_files(() => io.rename(from, to)) }

// Truncates the file and writes it again, too quickly for it to be seen empty.
pub fn rewrite(path: Path, text: Str) {
  change_files(() => {
    file = io.open_to_write(path)
    file.resize(0)
    file.add(text)
  })
}

pub fn touch(path: Path) {
  change_files(() => {
    file_details.set_metadata(io.open_to_write(path), modified: FileTime.of(Clock.now()))
  })
}

// All that has been printed, including any answers.
pub fn phrases(process: HostProcess) -> List<Text> { lines_of(process.stdout()) }

// Returns what's printed in the few seconds after the action.
pub fn printed_after(process: HostProcess, action: fn()) -> Text {
  printed = process.stdout().size
  action()
  wait(5s)
  process.stdout()[printed..]
}

pub fn type_request(process: HostProcess, text: Str) -> Text {
  printed_after(process, () => process.type_text("{text}\n"))
}

// Appends the text to build.log, and returns the phrases that follow.
pub fn heard_after(process: HostProcess, text: Str) -> List<Text> {
  lines_of(printed_after(process, () => append("build.log", text)))
}

fn lines_of(text: Str) -> List<Text> { text.lines().map(line => copy line) }
