// Puts a phrase together. It has a log's name, counts, a cue and a message's words, in that order,
// though few have all four.
import ./lane { Message, Summary, Turn }
import ./pattern { Pattern }
import ./phrasing { WordsPerMinute }
import ./wording

// What's said before a message.
pub table Cue | words: Str {
  plain       | ""
  urgent      | "urgent, "
  earlier     | "earlier, "
}

pub type Composer {
  pub readonly names: List<Text>,
  pub readonly urgent_patterns: List<Pattern>,
  rate: WordsPerMinute,
}

// The two ways to say a message, each with its cue.
type Versions {
  alone: Text,       // in full
  in_context: Text,  // as changes from the line that she has just heard, if it can be
  needs_name: Bool,  // whether that would mislead her, unless its log's name came first
}

pub fn Composer.new(
  take names: List<Text>,
  rate: WordsPerMinute,
  take urgent_patterns: List<Pattern>,
) -> Composer {
  Composer { names, urgent_patterns, rate }
}

// `previous` is the line that she has just heard, if the turn's may be said as changes from it.
pub fn Composer.turn_phrase(
  self,
  log: Size,
  turn: Turn,
  cue: Cue,
  is_new_source: Bool,
  previous: Str?,
) -> Text {
  require log < @names.size
  claim if is_new_source { result.starts_with("{@names[log]}: ") }
  claim if turn.summary is some(summary) { result.contains(summary_words(summary, cue is :urgent)) }
  claim if turn.message is not none and cue is :earlier { result.contains("earlier, ") }
  claim if turn.message is some(message) {
    result.ends_with(@versions_of(message, cue, previous, @urgent_patterns).in_context)
  }

  var parts = List<Text>(), needs_name = is_new_source
  if turn.summary is some(summary) { parts.push(summary_words(summary, cue is :urgent)) }
  if turn.message is some(message) {
    words = @versions_of(message, cue, previous, @urgent_patterns)
    parts.push(words.in_context)
    prove parts.join(". ").contains(cue.words)
    if words.needs_name { needs_name = true }
  }

  if needs_name { @named(log, parts.join(". ")) } else { parts.join(". ") }
}

// Adds the estimates of how long a message takes to say, by itself and just after `previous`. They
// stand even if it's later overtaken.
pub fn Composer.timed(
  self,
  log: Size,
  take message: Message,
  is_urgent: Bool,
  previous: Str?,
) -> Message {
  words = if is_urgent {
    @versions_of(message, :urgent, previous, @urgent_patterns)
  } else {
    @versions_of(message, :plain, previous, [])  // It matches none, so there's no need to look.
  }

  time_alone = phrasing.speaking_time(@named(log, words.alone), @rate)
  time_in_a_row = if words.needs_name {
    time_alone
  } else {
    phrasing.speaking_time(words.in_context, @rate)
  }

  Message { ..message, time_alone, time_in_a_row }
}

pub fn Composer.named(self, log: Size, words: Str) -> Text { "{@names[log]}: {words}" }

fn Composer.versions_of(
  self,
  message: Message,
  cue: Cue,
  previous: Str?,
  urgent_patterns: [Pattern],
) -> Versions {
  claim result.in_context.starts_with(cue.words)

  var whole = phrasing.in_full(message.text, urgent_patterns)
  if message.rest is some(rest) { whole.add(rest.value.words(urgent_patterns)) }

  said = if previous is some(line) and message.rest is none {
    phrasing.after(line, message.text, urgent_patterns)
  } else {
    whole
  }

  Versions {
    alone: cue.words + whole,
    in_context: cue.words + said,
    needs_name: said == whole and @is_lookalike(whole),
  }
}

// Whether a line that's said in full would sound like a change of log, or like changed words. It
// doesn't after its log's name, which neither of those ever follows.
fn Composer.is_lookalike(self, words: Str) -> Bool {
  ["now", "same"].any(start => wording.begins_with_words(words, start))
    or @names.any(name => wording.begins_with_words(words, name))
}

pub fn summary_words(summary: Summary, is_urgent: Bool) -> Text {
  claim if summary.skipped > 0 {
    result.contains(
      if is_urgent { "{summary.skipped} urgent skipped" } else { "{summary.skipped} skipped" }
    )
  }

  claim if summary.repeated > 0 {
    result.contains(
      if is_urgent { "{summary.repeated} urgent repeated" } else { "{summary.repeated} repeated" }
    )
  }

  claim if summary.outdated > 0 { result.contains("{summary.outdated} outdated") }

  urgency = if is_urgent { "urgent " } else { "" }
  var counts = List<Text>()
  if summary.repeated > 0 { counts.push("{summary.repeated} {urgency}repeated") }
  if summary.skipped > 0 { counts.push("{summary.skipped} {urgency}skipped") }
  if summary.outdated > 0 { counts.push("{summary.outdated} outdated") }
  counts.join(", ")
}
