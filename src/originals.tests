import system { FakeDisk }
import ./narrator { Pace }

with Fs, Disk, FileInfo, FileControl = FakeDisk.new()

// Makes each request in turn, after she has heard lines 2, 4 and 5, and a summary of 1 and 3.
fn answers(requests: [Str]) -> List<Text> {
  var teller =
    Narrator.new(["build", "api out"], Pace { rate: 180, backlog: 0s, urgent_backlog: 1m })
  var originals = Originals.new([Archive.create("/tmp"), Archive.create("/tmp")])
  for text in ["one", "two!", "three", "four!", "five"] {
    is_urgent = text.ends_with("!")
    number = originals.archives[1].add(text, is_urgent)
    teller.receive(1, number, text, if is_urgent { :urgent } else { :ordinary })
  }

  while teller.begin() is not none { teller.finish(:heard) }

  requests.map(text => {
    some(:original(lookup)) = request.parse(text) else panic("it asks for a line")
    (_, lines) = originals.look_up(lookup, teller) catch NotFound(e) { return e.why }
    lines.map(line => line.utf8_lossy()).join("\n")
  })
}

expect answers(["last", "last 3", "last 4"]) == ["five", "two!", "3 lines said so far"]
expect answers(["skipped", "next", "skipped 2"]) == ["one", "two!", "1 summary said so far"]
expect answers(["next", "previous", "previous"]) == ["no next line", "four!", "three"]

expect answers(["p u", "p u", "p u", "n u"])
  == ["four!", "two!", "no previous urgent line", "four!"]

expect answers(["line api out 1", "previous"]) == ["one", "no previous line"]
expect answers(["line api out 9223372036854775807"]) == ["api out has 5 lines"]

expect answers(["message here", "message 3", "message 4", "message here"])
  == ["five", "two!", "3 lines said so far", "two!"]

expect answers(["line 1"]) == ["name one of these logs: build, api out"]
