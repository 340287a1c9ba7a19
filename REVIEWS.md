# Reviews

## 2027-01-09, of feb0512
I read all of the program, and ran the build on real files. I tried muting during speech, beside urgent lines, messages, `touch`, rotation, `hush` and `quit`; links, removed folders and a FIFO; speech commands that fail or ignore signals; a second follower and a stale socket; odd requests and patterns; floods, 30 MB lines and a 12 MB message; and a million lines of random text and terminal codes. There was no panic, and no bug in `mute` or `unmute`. There was no real speech program to try.

### Bugs, worst first
**1. Part of a terminal code is taken for the line's text, which changes numbers and hides urgent lines.** Follow build.log with `-u '^error'`, and append these, half a second apart:

| Command | Right | Heard |
|-|-|-|
| `printf '\0337'; echo 5 tests failed` | build: 5 tests failed | build: 75 tests failed |
| `printf '\0338'; echo error 1 in parser` | urgent, error 1 in parser | 8error 1 in parser |
| `printf '\033c'; echo error in watch` | urgent, error in watch | cerror in watch |

The first two codes are what `tput sc` and `tput rc` write, to save and restore the cursor, and the third resets the screen. `ESC M` does the same, as "Merror". A terminal shows none of them, and NOTES.md counts an escape sequence as a terminal code. She hears a wrong number with no warning, and the two errors are ordinary lines, which may be skipped as such (rule 1). Asking for the first line speaks "build line 1: 75 tests failed" too.

**2. Touching a large log holds up its new urgent lines for over a minute.** Follow a 2 GB access log (13 million lines) from its end, with `-u fatal`. After 20 seconds, `touch` it, and 15 seconds later append "FATAL two". That should be heard within seconds, as it is before the `touch` (0.02 s), since urgent lines go first and the follower isn't to fall minutes behind. It came after 81 seconds, and after 88 in a second run. Meanwhile she heard some 40 phrases such as "328688 repeated", and the temporary file grew to 2 GB. README.md only says that `touch` gives a count, and it speaks of logs of 100 GB.

**3. Truncating a large log holds up its new lines for minutes, if the writer doesn't append.** That's `server > server.log` with logrotate's `copytruncate`. Make a 20 GB log (`truncate -s 20G`, and a line feed), and follow it with `-u fatal`. Open it without `O_APPEND`, and write "FATAL one" at its end, which is heard at once. Empty the log, and a second later write "FATAL two" through the same descriptor. The file now holds only a hole and that line, so it should be heard within seconds. She heard "file truncated", and then nothing for 122 seconds.

**4. A later line of a message can pass for a change of log.** Follow build.log and server.log with `-m`. Append `starting\n`, `config loaded\n  server: db1 down\n` and `retrying\n` to build.log, 0.7 seconds apart. README.md says that the log is named before a line that itself begins with a log's name, so that she can tell whose it is. The phrases were "build: starting", "config loaded. server: db1 down" and "retrying". Those are just the words that she'd hear if the last two lines were the server's.

**5. A progress bar is read out sign by sign when it changes.** Append `Downloading model [##########..........] 50%\r`, and then `Downloading model [############........] 60%\r`. NOTES.md says that a run of four or more of one sign is said as one, and the first phrase has "[#.]". The second was "now [############........] 60%". A bar of `=` does the same.

### For the owner to decide
README.md or NOTES.md names each of these. I saw each happen, and each could hurt.
- **A flood that's truncated before it's read is lost, with no count.** I appended 2 million lines and "FATAL x", and emptied the log 0.3 seconds later. 47,663 lines were told. She heard "file truncated", but not that the rest were lost.
- **A longer rewrite can hide a failure.** I rewrote "check PASS" and 400 lines as "check FAIL", the same 400 and "done". With `-u fail`, she heard only "done".
- **A rotated file is dropped in silence after 5 quiet minutes.** "FATAL late", written to it after that, was neither said nor counted.
- **Progress can withdraw a failure.** "test 3/10 exit code 1" was heard as "1 outdated. test 4/10 exit code 0".
- **A muted log's urgent lines still hold up the others** (the open question in NOTES.md). With `-u error` and two such lines a second from the muted server, "build done" waited 54 seconds, until they had all been said.
- **Lines that were waiting when their log was muted can still cost another log a line,** against rule 14. With three server lines between the build's, the build lost 1 of its 13. It lost none when the server was muted before they came.
- **With `-m`, a steady stream of urgent lines holds up spoken answers.** At five a second, the answer to `status` wasn't spoken until the stream stopped.
- **Without `--say`, an urgent line waits for a long phrase.** It waited 22 seconds behind a line of 70 words.
- **Some urgent lines don't match.** `-u '^fatal'` missed "FATAL" after a byte order mark, and in a UTF-16 log. `-u '^error:'` missed a colored "error:", since `tput sgr0` under `TERM=screen` ends in a control character, which makes it "error :".
- **Lines can sound like earshot's own words.** "3 skipped" and "file truncated" were said just so. So was the build's "[server] crashed", with no "build:" before it.
- **A trimmed log is heard twice.** After `sed -i 1d`, its other lines were read out again.

Neither page names this one, though it may be a fair price for short paths:
- **Four words joined by slashes are cut to the last.** "tests passed/failed/skipped/total: 10/2/0/12" was said as "tests total: 10/2/0/12", and ping's "rtt min/avg/max/mdev = …" as "rtt mdev = …".

## 2027-01-09, second review, of d88da2d
The code is as it was for the review above, so its bugs still stand. I read all of the program, and looked where that review didn't: at what the spoken words mean to a listener, in CSV, dated and non-English logs, and when lines are said out of order. I also tried 600 logs, 1,200 rotated files, one log named twice, a file name that isn't UTF-8, a folder link that's moved, a socket's path that holds a file, `nohup`, a closed terminal, stopping and resuming, a speech command that forks, extreme rates and backlogs, floods of wide lines, and piping earshot into itself. There was no panic, and I saw no line that was read go untold. There was no real speech program to try.

### Bugs, worst first
Each follows an empty build.log. Lines are appended half a second apart, unless it says otherwise.

**6. After an urgent line, an older one is said as "now …", so a failure sounds as if it's over.** With `-u down`, append "database db1 is up" and "database db1 is DOWN" in one write. The phrases were "build: urgent, database db1 is DOWN" and "now up", and then silence. Those are just the words for a database that went down and recovered, but it's still down. The urgent line should go first, but the older line mustn't then sound like the newer state. README.md's wording of "now" allows this, but it's a wrong answer with no warning, on the lines that matter most. It also happens when an urgent line cuts a phrase short. With `-u failed` and a speech command that takes 1.5 seconds, append "nightly build of main passed", and "nightly build of main FAILED" while that's being said. The last two phrases were "build: urgent, nightly build of main FAILED" and "now passed".

**7. Numbers that follow a timestamp with no space are dropped, and different lines are called "same".** Append these two CSV rows:

    2027-01-09T07:04:01Z,200,0,"GET /orders"
    2027-01-09T07:04:02Z,500,17,"GET /orders"

The phrases were `build: "GET /orders"` and "same". She should hear 200 and 0, and then 500 and 17, since only the timestamp goes unspoken, and README.md says that "same" means that no words differ. "[07:04:01][200] GET /a" and then "[07:04:02][500] GET /a" gave "build: GET /a" and "same" too.

**8. Words that come straight before a path are dropped with its folders.** Chinese and Japanese put no space there. Only the folders should go, and nothing tells her that more did.

| Line | Right | Heard |
|-|-|-|
| 无法打开文件/etc/app.conf ("can't open the file") | 无法打开文件 app.conf | app.conf |
| 已成功加载文件/etc/app.conf ("loaded the file") | 已成功加载文件 app.conf | app.conf |
| FAILED...tests/unit/test_a.py | FAILED...test_a.py | test_a.py |
| PASSED...tests/unit/test_b.py | PASSED...test_b.py | test_b.py |

**9. Text on each side of a cursor movement is run together.** This isn't bug 1, since here the whole code is taken out. `printf 'passed 5\033[20G3 failed\n'` shows 5 and 3 in separate columns, and was heard as "passed 53 failed". A tool that redraws its line with `ESC[2K ESC[1G`, in place of a carriage return, has its updates joined. With `-u '^error'`, `printf '\033[2K\033[1G%s' 'fetched 1' 'fetched 2' 'error no network'; echo` shows just "error no network". It was heard as "fetched 1fetched 2error no network", and not as urgent.

**10. Some dates are taken for a progress counter, so ordinary lines are withdrawn.** Append "1/9 07:04:01 order 17 failed", and the same for orders 18 and 19, in one write. All three should be said, as they are with "01/09 07:04:01", since NOTES.md says that a date before a time isn't a counter. The one phrase was "build: 2 outdated. 1/9 07:04:01 order 19 failed". A time with no seconds, as in "01/09 07:04", does the same.

**11. A number loses its zeros if its digits aren't ASCII.** "total １００００ yen" (10000, in full-width digits) was said as "total １０ yen", and the Persian "۵۰۰۰۰" (50000) as "۵۰". The numbers should be whole, as "10000" is, since NOTES.md only shortens a run of one sign.

### For the owner to decide
README.md or NOTES.md names the rule behind each of these. I saw each happen, and each could hurt.
- **An urgent line isn't heard while it keeps growing.** I wrote "FATAL: no database, retrying" with no ending, and then a dot each second. With `-u fatal`, two minutes passed in silence, and `status` gave "0 lines".
- **A sentence with no spaces is one word, so it's cut after about 20 Japanese characters.** "データベースへの接続を三回試みましたが、すべて失敗しました" (all failed) and the same with "成功" (all succeeded) gave the same phrase, ending in "etcetera".
- **A number with a unit has no place said.** After "cpu 10% mem 20% disk 30%", the line "cpu 10% mem 95% disk 30%" was just "now 95%".
- **A row of dots can become a decimal point.** "Errors ..........5" was said as "Errors .5".
- **Lines that aren't UTF-8 can be "same" when they differ.** In Windows-1251, "тест ошибка" (test error) was "same" after "тест прошёл" (test passed).
- **A log that's given its full size first is read out again at every write.** After `truncate -s 1M`, I wrote three lines from its start, 1.5 seconds apart. She heard "file truncated" and "urgent, error one" three times each.

Neither page names these:
- **Some wide lines are slow to take in, and an urgent line waits behind them.** After 20,000 lines of `INSERT INTO readings (col0, …) VALUES (…)` with 200 columns and random values (57 MB), "FATAL end" came after 45 seconds. After as much JSON, it took 4. With 40 columns, 200,000 lines took 22 seconds.
- **earshot follows its own output with no warning.** `earshot follow -u error build.log out.log >> out.log` turned one error into phrases that were still coming when I stopped it, such as "out: out: out: urgent, now out: urgent,".
