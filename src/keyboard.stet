// Takes her requests from standard input, one on each line.
import tasks
import ./lines { Splitter }

pub type Keyboard { splitter: Splitter = Splitter.new(), is_closed: Bool = false }

pub fn Keyboard.new() -> Keyboard { Keyboard {} }

// Waits for requests. It returns none of them if it's canceled first, and loses nothing.
pub fn Keyboard.wait(edit self) -> List<Text> {
  // The logs are still followed when there's no input, as under a service manager.
  if @is_closed {
    _ = tasks.sleep(forever)
    return []
  }

  typed = match Stdin.read(4096) {
    :ok(bytes) => @splitter.push(bytes)
    :timed_out | :canceled => []
    :closed | :failed(_) | :malformed => {
      @is_closed = true
      @splitter.flush().map(line => List.filled(1, line)) else []
    }
  }

  typed.map(line => line.utf8_lossy())
}
