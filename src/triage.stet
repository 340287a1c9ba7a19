// Sorts each line by her own rules.
import ./pattern { Pattern, Subject }
import ./progress

pub data Rules {
  urgent: List<Pattern> = [],
  excluded: List<Pattern> = [],
  progress: List<Pattern> = [],
  joins_lines: Bool = false,  // whether a message may have several
  continuing: List<Pattern> = [],
}

// What a progress message is about: one of her patterns, or a topic that was found in it.
pub type Topic = pattern(Size) | found(Text)

pub type Kind = urgent | excluded | progress(Topic) | ordinary

pub fn Rules.kind_of(self, text: Str) -> Kind {
  // No other rule can hide or withdraw an urgent line, and only a rule of hers excludes one.
  claim (result is :urgent) == @urgent.any(rule => rule.matches(Subject.new(text)))
  claim if result is :excluded { @excluded.any(rule => rule.matches(Subject.new(text))) }

  subject = Subject.new(text)
  if @urgent.any(rule => rule.matches(subject)) { return :urgent }
  if @excluded.any(rule => rule.matches(subject)) { return :excluded }
  if @progress.find_where(rule => rule.matches(subject)) is some(index) {
    return :progress(:pattern(index))
  }

  if take progress.topic(text) is some(topic) { :progress(:found(topic)) } else { :ordinary }
}

pub fn Rules.continues(self, text: Str) -> Bool {
  if @continuing.is_empty() { return false }

  subject = Subject.new(text)
  @continuing.any(rule => rule.matches(subject))
}
