// Checks the rules from the listener's side. All that she goes by is the text of the phrases that
// she hears to their end.
import ./draft { Line }
import ./narrator { Narrator, Pace, Place }
import ./phrasing
import ./triage { Kind }

table Source | index: Size {
  build      | 0
  server     | 1
}

type Sort = urgent | ordinary | progress | excluded
type Burst = Int where 1 <= it <= 6

// A line such as "red cat near barn". Two of these may be the same, similar or unlike, and each
// word has only one place, so that she can tell which one a changed word replaces.
type Sighting { is_red: Bool, is_cat: Bool, is_at_barn: Bool }

const choices = [["red", "blue"], ["cat", "dog"], ["near", "near"], ["barn", "pond"]]

fn Sighting.text(self) -> Text {
  picks = [@is_red, @is_cat, true, @is_at_barn]
  List.filled_by(4, place => choices[place][if picks[place] { 0 } else { 1 }]).join(" ")
}

type Sightings = List<Sighting> where 1 <= it.size <= 4

// The lines of one message.
type Sorts = List<Sort> where 2 <= it.size <= 8

// Lines that read like earshot's own words.
table Lookalike | text: Str {
  from_build    | "build: up"
  from_server   | "server: down"
  same          | "same"
  changes       | "now dog"
}

type Step =
  | write(Source, Sort, Burst)
  | write_similar(Source, Sort, Sightings)
  | write_lookalike(Source, Sort, Lookalike)
  | write_message(Source, Sorts)
  | repeat(Source, Sort)
  | truncate(Source)
  | ask
  | hush
  | mute(Source)
  | unmute(Source)
  | hear
  | hear_all
  | fail_once
  | give_up
  | long_silence

// `message` is the index of its message's first line. All of an urgent message's lines are urgent.
type Written { text: Text, source: Source, sort: Sort, is_repeat: Bool, message: Int }

type Session {
  narrator: Narrator,
  written: List<Written> = [],
  phrase: Text? = none,
  muted: Set<Text> = Set(),
  // By log, how many lines had been written when it was last unmuted.
  missed_until: Map<Text, Int> = Map(),
  // What she has gathered.
  source: Text = "",
  last_line: Text? = none,         // if the last phrase ended in one
  was_earlier: Bool = false,       // whether that was called earlier
  urgent_begun: Set<Int> = Set(),  // even if the speech command then failed
  heard: Set<Int> = Set(),
  told: Map<(Text, Bool), Int> = Map(),  // by log, and whether urgent
  transcript: List<Text> = [],
}

// Unless it's given its text, a line is one word, such as build-urgent-7, and like no other.
fn Session.write(
  edit self,
  source: Source,
  sort: Sort,
  words: Text? = none,
  is_repeat: Bool = false,
) {
  text = words else "{source.name}-{sort.name}-{@written.size}"
  @written.push(Written { text, source, sort, is_repeat, message: @written.size })
  @narrator.receive(source.index, @written.size, text, kind_of(sort), is_repeat)
}

fn kind_of(sort: Sort) -> Kind {
  match sort {
    :urgent => :urgent
    :ordinary => :ordinary
    :progress => :progress(:pattern(0))
    :excluded => :excluded
  }
}

fn Session.write_message(edit self, source: Source, sorts: Sorts) {
  message = @written.size
  for own in sorts {
    text = "{source.name}-{own.name}-{@written.size}"
    sort = if own is not :excluded and sorts.has(:urgent) { Sort.urgent } else { own }
    @written.push(Written { text, source, sort, is_repeat: false, message })
    line = Line { text, kind: kind_of(own), is_indented: true, file: 0, read_at: Clock.monotonic() }
    @narrator.gather(source.index, @written.size, line)
  }

  @narrator.complete(source.index)
}

fn Session.mute(edit self, source: Source) {
  @narrator.mute(source.index)
  @muted.add(source.name)
}

fn Session.unmute(edit self, source: Source) {
  @narrator.unmute(source.index)
  if @muted.has(source.name) { @missed_until[source.name] = @written.size }
  @muted.retain(name => name != source.name)
}

fn Session.untold(self, source: Source, is_urgent: Bool) -> Int {
  owed = @written.count(line => {
    line.source == source and line.sort is not :excluded and (line.sort is :urgent) == is_urgent
  })

  owed - (@told.get((copy source.name, is_urgent)) else 0)
}

// Does what the event loop does after each event.
fn Session.react(edit self) {
  if @narrator.should_interrupt() { @lose_phrase(is_last_try: false) }
  if @phrase is none { @phrase = @narrator.begin() }
  if @phrase?.contains("urgent, ") == true { @urgent_begun.add(@last_place().number) }
  if Source.all.any(source => @untold(source, is_urgent: true) > 0) {
    expect @phrase is some(phrase) and phrase.contains("urgent")
  }
}

fn Session.last_place(self) -> Place {
  @narrator.messages_said.last() else panic("a line was said")
}

fn Session.lose_phrase(edit self, is_last_try: Bool) {
  if @phrase.take() is none { return }
  @forget()
  @narrator.finish(if is_last_try { :abandoned } else { :interrupted })
}

fn Session.forget(edit self) {
  @source = ""
  @last_line = none
}

fn Session.hear(edit self) {
  phrase = @phrase.take() else return
  @narrator.finish(:heard)
  @transcript.push(phrase)
  if phrase == "an answer" { return @forget() }

  var rest = phrase[..], previous = @last_line.take()
  if phrase.cut_text(": ") is (name, some(after)) and Source.from_name(name) is not none {
    previous = none
    @source = name
    rest = after
  }

  expect @source != ""
  if rest[0].is_digit() {
    (counts, line) = rest.cut_text(". ")
    for count in counts.split_text(", ") { @take_in_count(count) }
    rest = line else return
  }

  if rest == "file truncated" { return }
  is_earlier = rest.starts_with("earlier, ")
  expect is_earlier == @follows_newer_urgent()
  if is_earlier != @was_earlier { previous = none }
  @was_earlier = is_earlier

  words = rest.strip_prefix("urgent, ") else rest.trim_prefix("earlier, ")
  pieces = words.split_text(". ").map(piece => copy piece)
  @take_in_line(understood(pieces[0], previous), rest.starts_with("urgent, "))
  @take_in_rest(pieces[1..], rest.starts_with("urgent, "))
}

// Whether the last line said was written before an urgent one of its log that was said first.
fn Session.follows_newer_urgent(self) -> Bool {
  place = @last_place()
  @urgent_begun.any(number => {
    number > place.number and @written[number - 1].source.index == place.log
  })
}

// Each of the message's other lines has to be said or counted, and an urgent one as urgent.
fn Session.take_in_rest(edit self, pieces: [Text], is_urgent: Bool) {
  place = @last_place()
  message = @written[place.number - 1].message
  var unsaid = @written[place.number..]
    .filter(line => line.message == message and line.sort is not :excluded)
    .map(line => line.text)
  @told.get_or_insert((@source, is_urgent), 0) += unsaid.size
  if not pieces.is_empty() { @last_line = none }

  for piece in pieces {
    if unsaid.find(piece) is some(index) {
      _ = unsaid.remove(index)
    } else {
      urgent = unsaid.count(text => text.contains("urgent"))
      more = unsaid.size.with_noun("more line", "more lines")
      expect not unsaid.is_empty()
        and piece == if urgent > 0 { "{more}, {urgent} urgent" } else { more }
      unsaid.clear()
    }
  }

  expect unsaid.is_empty()
}

fn Session.take_in_count(edit self, words: Str) {
  count = words.cut(' ').0.to_int() else panic("a count begins with its number")
  expect count > 0
  expect words.contains("urgent") or not @muted.has(@source)
  @told.get_or_insert((@source, words.contains("urgent")), 0) += count
}

// The line that she works out from what was said, and from the one that she heard just before.
fn understood(said: Str, previous: Text?) -> Text {
  line = previous else return said
  if said == "same" { return line }

  changes = said.strip_prefix("now ") else return said
  var words = line.words().map(word => copy word)
  for word in changes.replace(",", "").words() {
    place = choices.find_where(pair => pair.has(word)) else panic("it's a word of a sighting")
    expect words[place] != word
    words[place] = word
  }

  words.join(" ")
}

// What she understood has to be the line that she would get by asking for the last one.
fn Session.take_in_line(edit self, text: Text, is_urgent: Bool) {
  place = @last_place()
  original = @written[place.number - 1]
  expect text == original.text and @source == original.source.name
  expect place.log == original.source.index and is_urgent == (original.sort is :urgent)
  expect original.sort is not :excluded and not original.is_repeat
  expect @heard.add(place.number)
  expect is_urgent
    or (not @muted.has(@source) and place.number > (@missed_until.get(@source) else 0))
  @told.get_or_insert((@source, is_urgent), 0) += 1
  @last_line = text
}

fn Session.hear_all(edit self) {
  while @phrase is not none {
    @hear()
    @react()
  }
}

// Takes the steps, checking each phrase as she hears it, and returns all that she heard.
fn listen(steps: [Step]) -> List<Text> {
  pace = Pace { rate: 180, backlog: 8s, urgent_backlog: 12s }
  var session = Session { narrator: Narrator.new(["build", "server"], pace) }
  for step in steps {
    match step {
      :write(source, sort, count) => for _ in 0..count { session.write(source, sort) }
      :write_similar(source, sort, sightings) => for sighting in sightings {
        session.write(source, sort, sighting.text())
      }
      :write_lookalike(source, sort, line) => session.write(source, sort, copy line.text)
      :write_message(source, sorts) => session.write_message(source, sorts)
      :repeat(source, sort) => session.write(source, sort, is_repeat: true)
      :truncate(source) => session.narrator.notify(source.index, :truncated)
      :ask => session.narrator.reply("an answer")
      :hush => session.narrator.hush()
      :mute(source) => session.mute(source)
      :unmute(source) => session.unmute(source)
      :hear => session.hear()
      :hear_all => session.hear_all()
      :fail_once => session.lose_phrase(is_last_try: false)
      :give_up => session.lose_phrase(is_last_try: true)
      :long_silence => if session.phrase is none {
        session.narrator.forget_context()
        session.forget()
      }
    }

    session.react()
  }

  session.hear_all()
  for source in Source.all {
    expect session.untold(source, is_urgent: true) == 0
    if session.muted.has(source.name) {
      session.unmute(source)
      session.react()
      session.hear_all()
    }

    expect session.untold(source, is_urgent: false) == 0
  }

  session.transcript
}

test "she hears or hears about each line once, under its log's name, and urgent ones first" (
  steps: List<Step>,
) {
  _ = listen(steps)
}

const red_cat = Sighting { is_red: true, is_cat: true, is_at_barn: true }
const red_dog = Sighting { is_red: true, is_cat: false, is_at_barn: true }
const blue_dog = Sighting { is_red: false, is_cat: false, is_at_barn: false }

test "a session reaches changed words and same lines" {
  expect listen([:write_similar(:build, :ordinary, [red_cat, red_dog, red_dog, blue_dog])])
    == ["build: red cat near barn", "now dog", "same", "now blue, pond"]
}

test "whatever comes between two similar lines, she understands the second" (
  first: Sighting,
  between: List<Step>,
  second: Sighting,
) {
  one: Step = :write_similar(:build, :ordinary, [first])
  other: Step = :write_similar(:build, each(Sort.ordinary, :urgent), [second])
  _ = listen([one, :hear] + between.first_items(3) + [other])
}

test "she can tell which of some similar lines are older than an urgent one" (
  older: Sightings,
  urgent: Sightings,
  between: List<Step>,
  newer: Sightings,
) {
  var steps: List<Step> = [:write_similar(:build, :ordinary, older)]
  steps.push(:write_similar(each(Source.all), :urgent, urgent))
  steps.extend(between.first_items(3))
  steps.push(:write_similar(:build, each(Sort.ordinary, :urgent), newer))
  _ = listen(steps)
}

// The same step, but with the server's lines excluded unless they're urgent.
fn Step.silenced(self) -> Step {
  match self {
    :write(:server, sort, count) if sort is not :urgent => :write(:server, :excluded, count)
    :write_similar(:server, sort, lines) if sort is not :urgent =>
      :write_similar(:server, :excluded, lines)
    :write_lookalike(:server, sort, _) | :repeat(:server, sort) if sort is not :urgent =>
      :write(:server, :excluded, 1)
    :write_message(:server, sorts) if not sorts.has(:urgent) =>
      :write_message(:server, sorts.map(_ => Sort.excluded))
    else => self
  }
}

test "while a log is muted, she hears just what she would if its lines were excluded" (
  rounds: List<(Sighting, Step)>,
) {
  request: Step = :write(:server, :ordinary, 1)
  var steps: List<Step> = [request]
  for (sighting, step) in rounds {
    steps.extend([:write_similar(:build, :ordinary, [sighting]), request])
    if step is not :mute(_) | :unmute(_) { steps.push(step) }
  }

  // The last phrase is the count, once the log is unmuted.
  heard = listen([Step.mute(:server)] + steps)
  expect heard[..heard.size - 1] == listen(steps.map(step => step.silenced()))
}

// Times the phrases that are really said, where the backlog goes by estimates made beforehand.
test "the lines that are waiting take no longer to say than she chose" (
  bursts: List<(Source, Sightings)>,
) {
  sort = each(Sort.ordinary, :urgent)
  pace = Pace { rate: 180, backlog: 8s, urgent_backlog: 12s }
  var session = Session { narrator: Narrator.new(["build", "server"], pace) }
  for (source, sightings) in bursts {
    for sighting in sightings { session.write(source, sort, sighting.text()) }
  }

  session.react()
  session.hear_all()

  var time = 0s
  for phrase in session.transcript {
    time += phrasing.speaking_time(phrase.cut_text("skipped. ").1 else phrase, pace.rate)
  }

  // A summary keeps its log's place, which may part two similar lines.
  one_line = phrasing.speaking_time("server: urgent, blue dog near pond", pace.rate)
  expect time <= one_line + if sort is :urgent { pace.urgent_backlog } else { pace.backlog }
}
