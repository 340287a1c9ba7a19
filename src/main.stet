// earshot follows logs, and fits what they say to the speed of speech.
import cli
import io
import sockets
import ./follower { Follower }
import ./keyboard { Keyboard }
import ./names
import ./narrator { Narrator, Pace }
import ./pattern { Pattern }
import ./phrasing { WordsPerMinute }
import ./tail { Tail }
import ./triage { Rules }
import ./voice { Voice }

// Follows logs at speaking pace.
type Earshot =
  | follow(files: Files, Follow)  // speak what's added to these files

data Follow {
  say: Text?,  // a shell command that speaks its input. Without one, phrases are printed
  urgent: List<cli.AnyText>,  // say matching lines first
  exclude: List<cli.AnyText>,  // never say matching lines, unless they're urgent
  progress: List<cli.AnyText>,  // a matching line supersedes the one before
  rate: WordsPerMinute = 180,  // how fast the speech is, in words a minute
  backlog: Budget = 10s,  // how much speech may wait
  urgent_backlog: Budget = 1m,  // how much urgent speech may wait
  from_start: Bool,  // take in what the files already hold
}

type Files = List<cli.File> where it.size > 0
type Budget = Duration where it >= 0s

Earshot is cli.Cli

Follow is cli.Cli {
  say as "-s --say COMMAND"
  urgent as "-u --urgent PATTERN"
  exclude as "-x --exclude PATTERN"
  progress as "-p --progress PATTERN"
  rate as "-r --rate WORDS"
}

fn parse_patterns(sources: [cli.AnyText]) -> List<Pattern> {
  sources.map(
    source => Pattern.parse(source.text())
      else fail cli.invalid("earshot", "a pattern has an empty choice, or ends in a lone backslash")
  )
}

fn follow(files: Files, options: Follow) {
  rules = Rules {
    urgent: parse_patterns(options.urgent),
    excluded: parse_patterns(options.exclude),
    progress: parse_patterns(options.progress),
  }

  pace = Pace {
    rate: options.rate,
    backlog: options.backlog,
    urgent_backlog: options.urgent_backlog,
  }

  log_names = names.spoken_names(files.map(file => copy file.text()))
  tails = files.map(file => Tail.open(file.path(), options.from_start, Clock.monotonic()))
  speaker = Voice.new(options.say, options.rate)
  var running = Follower.new(tails, rules, Narrator.new(log_names, pace), speaker)
  var requests = Keyboard.new()
  running.run(edit requests)
}

fn run(command: Earshot) -> u8 {
  :follow(files, options) = command
  follow(files, options) catch e {
    return match e {
      cli.Error(mistake) => cli.report(mistake)
      io.Error(failure) => io.report(1, "earshot: {failure}")
      follower.CannotSpeak(failure) => io.report(1, "earshot: {failure}")
    }
  }

  0
}

fn main() -> u8 {
  command = cli.read<Earshot>("earshot") catch e { return cli.report(e) }
  (exit_code, received) =
    sockets.until_signal([:int, :term, :hup], follower.farewell_time + 5s, () => run(command))
  if received is some(signal) { Signals.exit_with_signal(signal) }
  exit_code
}
