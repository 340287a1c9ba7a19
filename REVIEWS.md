# Reviews

## 2027-01-09, of feb0512
I read all of the program, and ran the build on real files. I tried muting during speech, beside urgent lines, messages, `touch`, rotation, `hush` and `quit`; links, removed folders and a FIFO; speech commands that fail or ignore signals; a second follower and a stale socket; odd requests and patterns; floods, 30 MB lines and a 12 MB message; and a million lines of random text and terminal codes. There was no panic, and no bug in `mute` or `unmute`. There was no real speech program to try.

### Bugs, worst first
**1. Part of a terminal code is taken for the line's text, which changes numbers and hides urgent lines.** Follow build.log with `-u '^error'`, and append these, half a second apart:

| Command | Right | Heard |
|-|-|-|
| `printf '\0337'; echo 5 tests failed` | build: 5 tests failed | build: 75 tests failed |
| `printf '\0338'; echo error 1 in parser` | urgent, error 1 in parser | 8error 1 in parser |
| `printf '\033c'; echo error in watch` | urgent, error in watch | cerror in watch |

The first two codes are what `tput sc` and `tput rc` write, to save and restore the cursor, and the third resets the screen. `ESC M` does the same, as "Merror". A terminal shows none of them, and NOTES.md counts an escape sequence as a terminal code. She hears a wrong number with no warning, and the two errors are ordinary lines, which may be skipped as such (rule 1). Asking for the first line speaks "build line 1: 75 tests failed" too.

**2. Touching a large log holds up its new urgent lines for over a minute.** Follow a 2 GB access log (13 million lines) from its end, with `-u fatal`. After 20 seconds, `touch` it, and 15 seconds later append "FATAL two". That should be heard within seconds, as it is before the `touch` (0.02 s), since urgent lines go first and the follower isn't to fall minutes behind. It came after 81 seconds, and after 88 in a second run. Meanwhile she heard some 40 phrases such as "328688 repeated", and the temporary file grew to 2 GB. README.md only says that `touch` gives a count, and it speaks of logs of 100 GB.

**3. Truncating a large log holds up its new lines for minutes, if the writer doesn't append.** That's `server > server.log` with logrotate's `copytruncate`. Make a 20 GB log (`truncate -s 20G`, and a line feed), and follow it with `-u fatal`. Open it without `O_APPEND`, and write "FATAL one" at its end, which is heard at once. Empty the log, and a second later write "FATAL two" through the same descriptor. The file now holds only a hole and that line, so it should be heard within seconds. She heard "file truncated", and then nothing for 122 seconds.

**4. A later line of a message can pass for a change of log.** Follow build.log and server.log with `-m`. Append `starting\n`, `config loaded\n  server: db1 down\n` and `retrying\n` to build.log, 0.7 seconds apart. README.md says that the log is named before a line that itself begins with a log's name, so that she can tell whose it is. The phrases were "build: starting", "config loaded. server: db1 down" and "retrying". Those are just the words that she'd hear if the last two lines were the server's.

**5. A progress bar is read out sign by sign when it changes.** Append `Downloading model [##########..........] 50%\r`, and then `Downloading model [############........] 60%\r`. NOTES.md says that a run of four or more of one sign is said as one, and the first phrase has "[#.]". The second was "now [############........] 60%". A bar of `=` does the same.

### For the owner to decide
README.md or NOTES.md names each of these. I saw each happen, and each could hurt.
- **A flood that's truncated before it's read is lost, with no count.** I appended 2 million lines and "FATAL x", and emptied the log 0.3 seconds later. 47,663 lines were told. She heard "file truncated", but not that the rest were lost.
- **A longer rewrite can hide a failure.** I rewrote "check PASS" and 400 lines as "check FAIL", the same 400 and "done". With `-u fail`, she heard only "done".
- **A rotated file is dropped in silence after 5 quiet minutes.** "FATAL late", written to it after that, was neither said nor counted.
- **Progress can withdraw a failure.** "test 3/10 exit code 1" was heard as "1 outdated. test 4/10 exit code 0".
- **A muted log's urgent lines still hold up the others** (the open question in NOTES.md). With `-u error` and two such lines a second from the muted server, "build done" waited 54 seconds, until they had all been said.
- **Lines that were waiting when their log was muted can still cost another log a line,** against rule 14. With three server lines between the build's, the build lost 1 of its 13. It lost none when the server was muted before they came.
- **With `-m`, a steady stream of urgent lines holds up spoken answers.** At five a second, the answer to `status` wasn't spoken until the stream stopped.
- **Without `--say`, an urgent line waits for a long phrase.** It waited 22 seconds behind a line of 70 words.
- **Some urgent lines don't match.** `-u '^fatal'` missed "FATAL" after a byte order mark, and in a UTF-16 log. `-u '^error:'` missed a colored "error:", since `tput sgr0` under `TERM=screen` ends in a control character, which makes it "error :".
- **Lines can sound like earshot's own words.** "3 skipped" and "file truncated" were said just so. So was the build's "[server] crashed", with no "build:" before it.
- **A trimmed log is heard twice.** After `sed -i 1d`, its other lines were read out again.

Neither page names this one, though it may be a fair price for short paths:
- **Four words joined by slashes are cut to the last.** "tests passed/failed/skipped/total: 10/2/0/12" was said as "tests total: 10/2/0/12", and ping's "rtt min/avg/max/mdev = …" as "rtt mdev = …".
