// Carries out her requests, and words their answers.
import io
import ./answer { Answer }
import ./narrator { Narrator }
import ./originals { Originals }
import ./references { NotFound }
import ./request { Lookup, Request }

// Returns the answer, if there is one. Quitting is left to the event loop.
pub fn carry_out(wanted: Request, edit narrator: Narrator, edit originals: Originals) -> Answer? {
  {
    match wanted {
      :original(lookup) => original(lookup, narrator, edit originals)
      :mute(log_name) => Answer { words: mute(log_name, edit narrator) }
      :unmute(log_name) => Answer { words: unmute(log_name, edit narrator) }
      :status => Answer { words: narrator.status() }
      :help => Answer { words: request.help }
      :hush => {
        narrator.hush()
        return none
      }
      :quit => return none
    }
  } catch e {
    match e {
      NotFound(missing) => Answer { words: missing.why }
      io.Error(failure) => Answer { words: "that line can't be read back: {failure}" }
    }
  }
}

fn original(lookup: Lookup, narrator: Narrator, edit originals: Originals) -> Answer {
  (place, lines) = originals.look_up(lookup, narrator)
  first = place.number
  last = first + lines.size - 1
  numbers = if first == last { "line {first}" } else { "lines {first} to {last}" }
  Answer { words: "{narrator.names()[place.log]} {numbers}", originals: lines }
}

// With no name, it mutes the log of the last message that was said.
fn mute(log_name: Text?, edit narrator: Narrator) -> Text {
  log = match log_name {
    some(name) => references.log_named(name, narrator.names())
    none => references.message_said(narrator, 1).log
  }

  narrator.mute(log)
  "{narrator.names()[log]} muted"
}

// With no name, it unmutes every log.
fn unmute(log_name: Text?, edit narrator: Narrator) -> Text {
  if log_name is some(name) {
    log = references.log_named(name, narrator.names())
    narrator.unmute(log)
    return "{narrator.names()[log]} unmuted"
  }

  muted = narrator.muted_names()
  narrator.unmute_all()
  if muted.is_empty() { "nothing is muted" } else { "{muted.join(", ")} unmuted" }
}
