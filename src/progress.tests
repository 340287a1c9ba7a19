fn supersedes(newer: Str, older: Str) -> Bool { topic(newer) is some(it) and topic(older) == it }

expect supersedes("Downloading a.tar 46% 2.1MB/s", "Downloading a.tar 45% 1.9MB/s")
expect supersedes("[100%] Building C object b.o", "[  9%] Building C object src/a.o")
expect supersedes("[4/10] Compiling b.c", "[3/10] Compiling a.c")
expect supersedes("07:00:02 [===>  ] 60%", "07:00:01 [=>    ] 20%")
expect supersedes("50%|██▌ ██ | 50/100 [00:05<00:05]", "10%|█      | 10/100 [00:01<00:09]")
expect supersedes("⠙ fetching 60% ━━━╸", "⠋ fetching 20% ━╸")

expect not supersedes("Downloading b.tar 10%", "Downloading a.tar 45%")
expect not supersedes("worker 2 at 10%", "worker 1 at 45%")
expect not supersedes("test 4/10 ok", "test 3/10 FAILED")
expect not supersedes("[1/5] Compiling a.c", "[3/10] Compiling a.c")
expect not supersedes("[4/10] ✓ cart.spec.js", "[3/10] ✗ login.spec.js")
expect not supersedes("[4/10] case4...ok", "[3/10] case3...FAILED")
expect not supersedes("mem=3%", "cpu=99%")
expect not supersedes("01/09 07:04:02 GET /home 200", "01/09 07:04:01 GET /pay 500")

test "other numbers aren't progress" {
  expect topic(each("port 8080", "on 01/09/2027", "GET /page2%20b", "HTTP/1.1", "open 24/7", ""))
    is none
}

test "a line is superseded by the next with its verdict, and never by one with another" (
  done: u8,
  total: u8,
) {
  (failed, passed) = each(("FAILED", "ok"), ("✗", "✓"), ("❌", "✅"), ("échec", "réussi"))
  layout = each(
    "COUNT VERDICT NAME",
    "VERDICT COUNT NAME",
    "COUNT NAME VERDICT",
    "COUNT NAME...VERDICT",
    "COUNT NAME:VERDICT",
    "COUNT file=NAME,result=VERDICT,time=3ms",
    "COUNT NAME(VERDICT)",
  )

  is_percent = each(true, false)
  line = progress_line(layout, is_percent, done, total, failed)
  expect supersedes(progress_line(layout, is_percent, done + Int(1), total, failed), line)
  expect not supersedes(progress_line(layout, is_percent, done + Int(1), total, passed), line)
}

fn progress_line(layout: Str, is_percent: Bool, done: Int, total: Int, verdict: Str) -> Text {
  count = if is_percent { "{done}%" } else { "[{done}/{total + 256}]" }
  layout.replace("COUNT", count).replace("NAME", "test/{done}.js").replace("VERDICT", verdict)
}

test "a label that's joined to a percentage is part of the topic" (first: u8, second: u8) {
  (before, after) = each(("cpu=", ""), ("cpu:", ","), ("cpu(", ")"), ("", ":cpu"))
  older = "{before}{first}%{after}"
  newer = "{before}{second}.5%{after}"
  expect supersedes(newer, older)
  expect not supersedes(newer.replace("cpu", "mem"), older)
}

type Month = Int where 1 <= it <= 12
type Day = Int where 1 <= it <= 31

test "a date isn't a counter" (month: Month, day: Day) {
  stamp = "{month.zero_pad(2)}/{day.zero_pad(2)} 07:04:01"
  expect topic(each("{stamp} paid", "[{stamp}] paid", "INFO {stamp}.123 paid")) is none
}
