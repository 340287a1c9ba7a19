// Wakes the event loop as soon as a log changes, so that a line is read before it can be truncated.
//
// The loop also polls, for files that don't exist yet or are on a network disk. So if inotify
// isn't available, or is out of watches, lines only come a little later.
import tasks
import unix

// Changes are gathered for this long, so that a busy log isn't read once for every write.
const gathering_time = 5ms

pub type Wakeup { watcher: unix.Watcher? }

pub fn Wakeup.new() -> Wakeup {
  Wakeup { watcher: if take Watch.open() is :ok(watcher) { watcher } else { none } }
}

// Watches whichever file has this name now. It does no harm to watch one twice.
pub fn Wakeup.watch(self, path: Path) {
  if @watcher is some(watcher) { _ = Watch.add(watcher, path) }
}

// Sleeps for this long, or until a watched file changes.
pub fn Wakeup.sleep(self, time: Duration) {
  tasks.limit_waits(time, () => {
    has_changed = @watcher is some(watcher) and Watch.read(watcher) is :ok(_)
    _ = tasks.sleep(if has_changed { gathering_time } else { forever })
  })
}
