// Checks the rules from the listener's side. All that she goes by is the text of the phrases that
// she hears to their end.
import ./narrator { Narrator, Pace }
import ./triage { Kind }

table Source | index: Size {
  build      | 0
  server     | 1
}

type Sort = urgent | ordinary | progress | excluded
type Burst = Int where 1 <= it <= 6

type Step = write(Source, Sort, Burst) | truncate(Source) | ask | hush | hear | fail_once | give_up

// Each line is one word, such as build-urgent-7, so no two are similar.
type Written { text: Text, source: Source, sort: Sort }

type Session {
  narrator: Narrator,
  written: List<Written> = [],
  phrase: Text? = none,
  // What she has gathered.
  source: Text = "",
  heard: Set<Text> = Set(),
  told: Map<(Text, Bool), Int> = Map(),  // by log, and whether urgent
}

fn Session.write(edit self, source: Source, sort: Sort) {
  text = "{source.name}-{sort.name}-{@written.size}"
  kind: Kind = match sort {
    :urgent => :urgent
    :ordinary => :ordinary
    :progress => :progress(:pattern(0))
    :excluded => :excluded
  }

  @written.push(Written { text, source, sort })
  @narrator.receive(source.index, @written.size, text, kind)
}

fn Session.untold(self, source: Source, is_urgent: Bool) -> Int {
  owed = @written.count(line => {
    line.source == source and line.sort is not :excluded and (line.sort is :urgent) == is_urgent
  })

  owed - (@told.get((copy source.name, is_urgent)) else 0)
}

// Does what the event loop does after each event.
fn Session.react(edit self) {
  if @narrator.should_interrupt() { @lose_phrase(is_last_try: false) }
  if @phrase is none { @phrase = @narrator.begin() }
  if Source.all.any(source => @untold(source, is_urgent: true) > 0) {
    expect @phrase is some(phrase) and phrase.contains("urgent")
  }
}

fn Session.lose_phrase(edit self, is_last_try: Bool) {
  if @phrase.take() is none { return }
  @source = ""
  @narrator.finish(if is_last_try { :abandoned } else { :interrupted })
}

fn Session.hear(edit self) {
  phrase = @phrase.take() else return
  @narrator.finish(:heard)
  if phrase == "an answer" {
    @source = ""
    return
  }

  var rest = phrase[..]
  if phrase.cut_text(": ") is (name, some(after)) {
    @source = name
    rest = after
  }

  for part in rest.replace("urgent, ", "").replace(". ", ", ").split_text(", ") {
    if part != "file truncated" { @take_in(part) }
  }
}

fn Session.take_in(edit self, part: Str) {
  expect @source != ""
  if part.cut(' ').0.to_int() is some(count) {
    @told.get_or_insert((@source, part.contains("urgent")), 0) += count
    return
  }

  expect part.starts_with(@source) and not part.contains("excluded")
  expect @heard.add(part)
  @told.get_or_insert((@source, part.contains("urgent")), 0) += 1
}

test "she hears or hears about each line once, under its log's name, and urgent ones first" (
  steps: List<Step>,
) {
  pace = Pace { rate: 180, backlog: 8s, urgent_backlog: 12s }
  var session = Session { narrator: Narrator.new(["build", "server"], pace) }
  for step in steps {
    match step {
      :write(source, sort, count) => for _ in 0..count { session.write(source, sort) }
      :truncate(source) => session.narrator.notify(source.index, :truncated)
      :ask => session.narrator.reply("an answer")
      :hush => session.narrator.hush()
      :hear => session.hear()
      :fail_once => session.lose_phrase(is_last_try: false)
      :give_up => session.lose_phrase(is_last_try: true)
    }

    session.react()
  }

  while session.phrase is not none {
    session.hear()
    session.react()
  }

  for source in Source.all {
    expect session.untold(source, is_urgent: true) == 0
    expect session.untold(source, is_urgent: false) == 0
  }
}
