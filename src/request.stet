// What she can ask for.

pub const help: Text = "Ask for last, skipped, or message, with a number to go further back; "
  + "message here, for all of the one that you asked about; "
  + "line, with a log's name and a number; next, or previous, with urgent to pass over the rest; "
  + "mute, or unmute, with a log's name; hush; status; or quit."

// A word may be cut short, and then means the first of these that it begins.
type Verb =
  | last
  | next
  | previous
  | skipped
  | hush
  | line
  | message
  | mute
  | unmute
  | status
  | help
  | quit

pub type Ordinal = Int where it >= 1
pub type Direction = next | previous

// A way to name an original line, or all the lines of a message.
pub type Lookup =
  | said(back: Ordinal)
  | summarized(back: Ordinal)
  | numbered(log_name: Text, number: Ordinal)
  | beside(Direction, only_urgent: Bool)
  | message(back: Ordinal)
  | message_here

pub type Request =
  | original(Lookup)
  | mute(log_name: Text?)
  | unmute(log_name: Text?)
  | hush
  | status
  | help
  | quit

// Returns none if it isn't understood. An empty request asks for the last line.
pub fn parse(text: Str) -> Request? {
  words = text.words().list()
  first = words.first() else return :original(:said(1))
  verb = try Verb.all.first_where(verb => verb.name.starts_with(first.lower_ascii()))
  rest = words[1..]
  match verb {
    :last => :original(:said(try how_far_back(rest)))
    :skipped => :original(:summarized(try how_far_back(rest)))
    :next => :original(:beside(:next, try is_only_urgent(rest)))
    :previous => :original(:beside(:previous, try is_only_urgent(rest)))
    :line => {
      number = try ordinal(try rest.last())
      :original(:numbered(rest[..rest.size - 1].join(" "), number))
    }
    :message if rest is [word] and "here".starts_with(word.lower_ascii()) =>
      :original(:message_here)
    :message => :original(:message(try how_far_back(rest)))
    :mute => :mute(name_in(rest))
    :unmute => :unmute(name_in(rest))
    _ if not rest.is_empty() => none
    :hush => :hush
    :status => :status
    :help => :help
    :quit => :quit
  }
}

fn ordinal(word: Str) -> Ordinal? { Ordinal.of(try word.to_int()) }

fn name_in(words: [Str]) -> Text? {
  if words.is_empty() { none } else { words.join(" ") }
}

fn how_far_back(words: [Str]) -> Ordinal? {
  match words {
    [] => 1
    [word] => ordinal(word)
    else => none
  }
}

fn is_only_urgent(words: [Str]) -> Bool? {
  match words {
    [] => false
    [word] if "urgent".starts_with(word.lower_ascii()) => true
    else => none
  }
}
