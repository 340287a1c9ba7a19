// Finds the original lines that she asks for.
import ./archive { Archive, Span }
import ./names
import ./narrator { Narrator, Place }
import ./request { Direction, Lookup, Ordinal }

// Why there's no such line, in words for her.
pub data NotFound { why: Text }

pub type Originals {
  pub archives: List<Archive>,  // one for each log
  bookmark: Place? = none,      // the line that she last asked for
}

pub fn Originals.new(take archives: List<Archive>) -> Originals { Originals { archives } }

// Returns the lines, and the place of the first.
pub fn Originals.look_up(edit self, lookup: Lookup, narrator: Narrator) -> (Place, List<List<u8>>) {
  place = @place_of(lookup, narrator)
  archive = @archives[place.log]
  span = if lookup is :message(_) | :message_here {
    archive.message_at(place.number)
  } else {
    Span { first: place.number, last: place.number }
  }

  lines = archive.lines(span) else fail NotFound {
    why: "{narrator.names()[place.log]} has {archive.line_count.with_noun("line", "lines")}",
  }

  @bookmark = Place { log: place.log, number: span.last }
  (Place { log: place.log, number: span.first }, lines)
}

fn Originals.place_of(self, lookup: Lookup, narrator: Narrator) -> Place {
  match lookup {
    :said(back) | :message(back) => from_end(narrator.messages_said, back, "line", "lines")
    :summarized(back) => from_end(narrator.summaries_said, back, "summary", "summaries")
    :numbered(name, number) => Place { log: log_named(name, narrator.names()), number }
    :message_here => @here(narrator)
    :beside(direction, only_urgent) => {
      start = @here(narrator)
      number = neighbor(@archives[start.log], start.number, direction, only_urgent)
        else fail NotFound {
          why: "no {direction.name} {if only_urgent { "urgent " } else { "" }}line",
        }

      Place { log: start.log, number }
    }
  }
}

fn Originals.here(self, narrator: Narrator) -> Place { @bookmark else last_said(narrator) }

pub fn last_said(narrator: Narrator) -> Place {
  from_end(narrator.messages_said, 1, "line", "lines")
}

fn from_end(history: [Place], back: Ordinal, singular: Str, plural: Str) -> Place {
  history.get(history.size - back)
    else fail NotFound { why: "{history.size.with_noun(singular, plural)} said so far" }
}

// The name may be left out if there's only one log.
pub fn log_named(name: Str, logs: [Text]) -> Size {
  if name.is_empty() and logs.size == 1 { return 0 }
  logs.find_where(other => names.sound_of(other) == names.sound_of(name))
    else fail NotFound { why: "name one of these logs: {logs.join(", ")}" }
}

fn neighbor(archive: Archive, number: Int, direction: Direction, only_urgent: Bool) -> Int? {
  urgent = archive.urgent_numbers
  match (direction, only_urgent) {
    (:next, false) => if number < archive.line_count { number + 1 } else { none }
    (:previous, false) => if number > 1 { number - 1 } else { none }
    (:next, true) => try urgent.get(urgent.partition_point(other => other <= number))
    (:previous, true) => try urgent.get(urgent.partition_point(other => other < number) - 1)
  }
}
