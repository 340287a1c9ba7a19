// Works out which log, message or summary a request refers to.
import ./names
import ./narrator { Narrator, Place }
import ./request { Ordinal }

// Why there's no such thing, in words for her.
pub data NotFound { why: Text }

// The name may be left out if there's only one log.
pub fn log_named(name: Str, logs: [Text]) -> Size {
  if name.is_empty() and logs.size == 1 { return 0 }
  logs.find_where(other => names.sound_of(other) == names.sound_of(name))
    else fail NotFound { why: "name one of these logs: {logs.join(", ")}" }
}

// These return the first line of one that was said, where the last is 1 back.
pub fn message_said(narrator: Narrator, back: Ordinal) -> Place {
  from_end(narrator.messages_said, back, "line", "lines")
}

pub fn summary_said(narrator: Narrator, back: Ordinal) -> Place {
  from_end(narrator.summaries_said, back, "summary", "summaries")
}

fn from_end(history: [Place], back: Ordinal, singular: Str, plural: Str) -> Place {
  history.get(history.size - back)
    else fail NotFound { why: "{history.size.with_noun(singular, plural)} said so far" }
}
