// Requests that come over the socket.
import net
import sockets
import streams
import tasks
import server/scenarios { run_command, start_command, wait }
import ./helpers { append, phrases, with_earshot }

with scenarios

// The same group as the test's own user, so that only the user tells them apart.
const stranger = sockets.Credentials { process: 7, user: 1000, group: 0 }

// Sends the pieces a moment apart, with no check of who is listening. Returns all that comes back.
fn call_socket(pieces: [Str]) -> Text {
  scenarios.main_host().run_function(() => {
    connection = net.connect_at("sock") catch e { panic("{e}") }
    var lines = streams.LineReader.new(1000), reply = ""
    {
      for piece in pieces {
        connection.add(piece)
        _ = tasks.sleep(100ms)
      }

      while connection.next_line(edit lines) { reply.add("{lines.line().utf8_lossy()}\n") }
    } catch _ {}  // The follower may have hung up.

    reply
  })
}

test "several callers at once each get their own line, exactly as it was written" {
  with_earshot("--socket sock", earshot => {
    append("build.log", "one\n\u{1b}[1mtwo\nthree\n")
    wait(1s)
    callers = [1, 2, 3].map(number => start_command("ask --socket sock line build {number}"))
    expect callers.all(caller => caller.wait_for_exit(5s) == 0)
    expect callers.map(caller => caller.stdout())
      == ["build line 1: one\n", "build line 2: \u{1b}[1mtwo\n", "build line 3: three\n"]

    expect run_command("follow build.log --socket sock").exit_code == 1
    expect run_command("ask --socket sock quit") == scenarios.CommandResult {}
    expect earshot.wait_for_exit(20s) == 0
    expect run_command("ask --socket sock last").exit_code == 1
  })
}

test "another user's request is neither answered nor carried out" {
  with_earshot("--socket sock", earshot => {
    append("build.log", "private\n")
    wait(5s)
    Sockets.peer_credentials.answer_next(each(:known(stranger), :unknown))
    expect call_socket([each("last\n", "quit\n")]) == ""
    wait(20s)
    expect earshot.exit_code() is none and phrases(earshot) == ["build: private"]
    expect call_socket(["la", "st\n"]) == "build line 1: private\n"
  })
}

test "she doesn't send a request to another user's socket" {
  with_earshot("--socket sock", earshot => {
    Sockets.peer_credentials.answer_next(:known(stranger))
    result = run_command("ask --socket sock quit")
    expect result.exit_code == 1 and result.stderr.contains("another user's")
    expect earshot.wait_for_exit(20s) is none
  })
}

test "a caller that asks to quit doesn't wait for the last counts to be spoken" {
  with_earshot("--socket sock", speech: 4s, earshot => {
    append("build.log", "one\ntwo\n")
    wait(1s)
    expect start_command("ask --socket sock quit").wait_for_exit(1s) == 0
    expect earshot.exit_code() is none
  })
}
