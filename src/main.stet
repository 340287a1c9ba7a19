// earshot follows logs, and fits what they say to the speed of speech.
import cli
import io
import sockets
import unix
import ./answer { Answer }
import ./codes
import ./control { Switchboard }
import ./follower { Follower, Requests }
import ./keyboard { Keyboard }
import ./names
import ./narrator { Narrator, Pace }
import ./pattern { Pattern }
import ./phrasing { WordsPerMinute }
import ./tail { Tail }
import ./triage { Rules }
import ./voice { Voice }

// Follows logs at speaking pace.
type Earshot =
  | follow(files: Files, Follow)   // speak what's added to these files
  | ask(request: List<Text>, Ask)  // make a request of a running follower. Try help

data Follow {
  say: ShellCommand?,  // a shell command that speaks its input. Without one, phrases are printed
  urgent: List<cli.AnyText>,  // say matching lines first
  exclude: List<cli.AnyText>,  // never say matching lines, unless they're urgent
  progress: List<cli.AnyText>,  // a matching line supersedes the one before
  messages: Bool,  // hear a message of several lines as one
  continues: List<cli.AnyText>,  // a matching line continues a message. This implies -m
  rate: WordsPerMinute = 180,  // how fast the speech is, in words a minute
  backlog: Budget = 10s,  // how much speech may wait
  urgent_backlog: Budget = 1m,  // how much urgent speech may wait
  from_start: Bool,  // take in what the files already hold
  socket: cli.File?,  // take requests from `earshot ask` here, and not from standard input
}

data Ask {
  socket: cli.File,  // where the follower is listening
}

type Files = List<cli.File> where it.size > 0
type ShellCommand = Text where not it.is_blank(), "can't be blank"
type Budget = Duration where it >= 0s

Earshot is cli.Cli
Ask is cli.Cli { socket as "--socket PATH" }

Follow is cli.Cli {
  say as "-s --say COMMAND"
  urgent as "-u --urgent PATTERN"
  exclude as "-x --exclude PATTERN"
  progress as "-p --progress PATTERN"
  messages as "-m --messages"
  continues as "-c --continues PATTERN"
  socket as "--socket PATH"
  rate as "-r --rate WORDS"
}

// A pattern is made plain just as the lines are, or a tab in it would never match.
fn parse_patterns(sources: [cli.AnyText]) -> List<Pattern> {
  sources.map(
    source => Pattern.parse(codes.plain_text(source.text()))
      else fail cli.invalid("earshot", "a pattern has an empty choice, or ends in a lone backslash")
  )
}

fn follow(files: Files, options: Follow) {
  rules = Rules {
    urgent: parse_patterns(options.urgent),
    excluded: parse_patterns(options.exclude),
    progress: parse_patterns(options.progress),
    joins_lines: options.messages or not options.continues.is_empty(),
    continuing: parse_patterns(options.continues),
  }

  pace = Pace {
    rate: options.rate,
    backlog: options.backlog,
    urgent_backlog: options.urgent_backlog,
  }

  log_names = names.spoken_names(files.map(file => copy file.text()))
  tails = files.map(file => Tail.open(file.path(), options.from_start, Clock.monotonic()))
  speaker = Voice.new(options.say, options.rate)
  var running = Follower.new(tails, rules, Narrator.new(log_names, pace, rules.urgent), speaker)
  var requests: Requests = match options.socket {
    some(socket) => :called(Switchboard.listen(socket.path()))
    none => :typed(Keyboard.new())
  }

  running.run(edit requests)
}

fn follow_until_signal(files: Files, options: Follow) {
  (_, received) = sockets.until_signal(
    [:int, :term, :hup],
    follower.farewell_time + 5s,
    () => follow(files, options),
  )
  if received is some(signal) { Signals.exit_with_signal(signal) }
}

// The answer has a line's exact bytes, unless it's going to a terminal.
fn ask(words: [Text], options: Ask) {
  exact = control.ask(options.socket.path(), words.join(" "))
  if exact.is_empty() { return }

  shown = if Terminal.is_terminal(:output) {
    Answer.from_bytes(exact).shown().into_bytes()
  } else {
    exact
  }

  io.write_stdout(concat([shown, "\n"]))
}

fn main() -> u8 {
  {
    match cli.read<Earshot>("earshot") {
      :follow(files, options) => follow_until_signal(files, options)
      :ask(words, options) => ask(words, options)
    }
  } catch e {
    return if e is cli.Error(mistake) { cli.report(mistake) } else { io.report(1, "earshot: {e}") }
  }

  0
}
