// A Unix socket for her requests, so that a hotkey can make one from any window.
//
// A caller sends one line. It gets back the answer, if there is one, and then a line feed. An
// answer may have several lines, so the connection is closed after the last.
import conns { Conns }
import error
import net
import sockets
import streams
import system
import unix

const limits = conns.Limits {
  max_unsent_bytes: 0,  // There's only one reply, which may be of any size.
  max_connections: 64,
  idle_timeout: 30s,
  write_timeout: 30s,
}

pub type Caller = distinct Int

pub data Call { caller: Caller, request: Text }

pub type Switchboard {
  listener: net.Conn,
  connections: Conns<Caller>,
  unfinished: Map<Caller, List<u8>> = Map(),  // what has come so far of each request
  call_count: Int = 0,
}

pub fn Switchboard.listen(path: Path) -> Switchboard {
  Switchboard { listener: net.listen_at(path), connections: Conns.new(limits) }
}

// Waits for something to happen, and returns the requests that are complete. It loses nothing if
// it's canceled.
pub fn Switchboard.wait(edit self) -> List<Call> {
  // Requests only come over the connections that are added.
  claim before Conns<Caller>.add(_, _, _) { last is_same_user returned true }

  @connections.wait_and_accept([@listener.id()])

  var calls = List<Call>()
  while take @connections.next() is some(event) {
    match take event {
      :accepted(connection, _) => @admit(connection)
      :data(caller, bytes) => if @complete(caller, bytes) is some(call) { calls.push(call) }
      :read_closed(caller) => if @unfinished.has(caller) { @connections.close(caller) }
      :closed(caller, _) => { _ = @unfinished.swap_remove(caller) }
      :writable(_) => {}
    }
  }

  calls
}

// Logs may be private, so other users are turned away.
fn Switchboard.admit(edit self, take connection: net.Conn) {
  if not is_same_user(connection) { return }

  @call_count += 1
  caller = Caller(@call_count)
  if @connections.add(caller, connection) { @unfinished[caller] = [] }
}

fn is_same_user(connection: net.Conn) -> Bool {
  claim if result {
    last Sockets.peer_credentials returned :known(peer)
      and last Process.user returned user
      and peer.user == user
  }

  Sockets.peer_credentials(connection) is :known(peer) and peer.user == Process.user()
}

fn Switchboard.complete(edit self, caller: Caller, bytes: [u8]) -> Call? {
  edit so_far = try @unfinished.get(caller)
  (end_of_line, after) = bytes.cut('\n')
  so_far.extend(end_of_line)
  if after is none { return none }
  Call { caller, request: (try @unfinished.swap_remove(caller)).utf8_lossy() }
}

pub fn Switchboard.reply(edit self, caller: Caller, answer: [u8]) {
  _ = @connections.send(caller, concat([answer, "\n"]))  // The caller may have hung up.
  @connections.close(caller)
}

// Sends a request to the follower that's listening at `path`, and returns its answer.
pub fn ask(path: Path, request: Str) -> List<u8> {
  connection = net.connect_at(path)
  error.check(is_same_user(connection), "the socket is another user's")
  connection.add("{request.words().list().join(" ")}\n")

  var lines = streams.LineReader.new(system.no_limit)
  if not connection.next_line(edit lines) { fail error.other("the follower didn't answer") }
  var answer = copy lines.line()
  while connection.next_line(edit lines) { answer.extend(concat(["\n", lines.line()])) }
  answer
}
