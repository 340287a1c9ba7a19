// Finds the original lines that she asks for.
import ./archive { Archive, Span }
import ./narrator { Narrator, Place }
import ./references { NotFound }
import ./request { Direction, Lookup }

pub type Originals {
  pub archives: List<Archive>,  // one for each log
  bookmark: Place? = none,      // the line that she last asked for
}

pub fn Originals.new(take archives: List<Archive>) -> Originals { Originals { archives } }

// Returns the lines, and the place of the first.
pub fn Originals.look_up(edit self, lookup: Lookup, narrator: Narrator) -> (Place, List<List<u8>>) {
  place = @place_of(lookup, narrator)
  archive = @archives[place.log]
  span = if lookup is :message(_) | :message_here {
    archive.message_at(place.number)
  } else {
    Span { first: place.number, last: place.number }
  }

  lines = archive.lines(span) else fail NotFound {
    why: "{narrator.names()[place.log]} has {archive.line_count.with_noun("line", "lines")}",
  }

  @bookmark = Place { log: place.log, number: span.last }
  (Place { log: place.log, number: span.first }, lines)
}

fn Originals.place_of(self, lookup: Lookup, narrator: Narrator) -> Place {
  match lookup {
    :said(back) | :message(back) => references.message_said(narrator, back)
    :summarized(back) => references.summary_said(narrator, back)
    :numbered(name, number) => Place { log: references.log_named(name, narrator.names()), number }
    :message_here => @here(narrator)
    :beside(direction, only_urgent) => {
      start = @here(narrator)
      number = neighbor(@archives[start.log], start.number, direction, only_urgent)
        else fail NotFound {
          why: "no {direction.name} {if only_urgent { "urgent " } else { "" }}line",
        }

      Place { log: start.log, number }
    }
  }
}

fn Originals.here(self, narrator: Narrator) -> Place {
  @bookmark else references.message_said(narrator, 1)
}

fn neighbor(archive: Archive, number: Int, direction: Direction, only_urgent: Bool) -> Int? {
  urgent = archive.urgent_numbers
  match (direction, only_urgent) {
    (:next, false) => if number < archive.line_count { number + 1 } else { none }
    (:previous, false) => if number > 1 { number - 1 } else { none }
    (:next, true) => try urgent.get(urgent.partition_point(other => other <= number))
    (:previous, true) => try urgent.get(urgent.partition_point(other => other < number) - 1)
  }
}
