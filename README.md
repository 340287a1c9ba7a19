# earshot
earshot is for a programmer who follows build and server logs by ear, on Linux. Logs grow much faster than a speech program can read them, so earshot fits them to the speed of speech. It shortens paths, says only the words that changed between similar lines, withdraws progress that's out of date, and tells you how many lines there was no time for. Lines that you mark as urgent go first, and you can ask for any line as it was written.

## Try it
You need Stet, but no speech program. Run these commands at the top of the checkout. They build earshot, make two small logs and follow them:

    stet release -o out/earshot
    printf '%s\n' 'cc -c src/parser.c' 'cc -c src/lexer.c' 'linking 40%' 'linking 80%' > build.log
    printf '%s\n' '07:04:01 debug cache warm' '07:04:02 ERROR no database' > server.log
    out/earshot follow --from-start -u 'error|fatal' -x debug build.log server.log

It prints these phrases, at the pace at which they would be spoken:

    server: urgent, ERROR no database
    build: cc -c parser.c
    now lexer.c
    1 outdated. linking 80%

The error comes first because it matches `-u`, and the debug line is left out because it matches `-x`. The second compiler line is said as just what changed, and "linking 40%" is only counted, since a newer line has superseded it.

earshot then waits for the logs to grow. Type `last` and press Enter to see the last line as it was written, or `quit` to stop.

To follow your own logs, name them in place of these, and leave out `--from-start` to hear only new lines. To have the phrases spoken, add your speech command and its speed, as in `--say 'espeak-ng -s 300' --rate 300`.

## Options
- `--say COMMAND` is a shell command that's run for each phrase, and gets it as its input. It's best if it ends when the speech does, as `spd-say -w -e` does. Without it, phrases are printed at speaking pace, for a screen reader.
- `--rate WORDS` is your speech's words a minute, for estimating time. It's 180 by default.
- `--backlog TIME` is how much speech may wait, 10s by default. `--urgent-backlog TIME` is the same for urgent lines, 1m by default.
- `-u PATTERN` makes lines urgent, and `-x PATTERN` excludes them unless they're urgent. `-p PATTERN` marks progress, where each line supersedes the last; percentages and counters such as 3/10 are recognized without it. Each can be repeated.
- `-m` has a message of several lines heard as one. `-c PATTERN` marks lines that continue a message. It can be repeated, and implies `-m`.
- `--from-start` takes in what the files already hold.
- `--socket PATH` takes requests from `earshot ask`, in place of the keyboard.

A pattern matches anywhere in a line, in either case. It isn't a regular expression: star is any text, question mark is one character, a bar separates choices, caret and dollar are the line's start and end, and a backslash makes any of those literal.

## What you hear
A log is called by its file name, without .log or .txt, and is named whenever the next phrase is from another log than the last. Lines that there's no time for are counted, as in "240 skipped", and so is progress that a newer line has superseded, as in "12 outdated".

"now" begins the words that differ from the line that you just heard, with "without" or "instead of" before ones that are gone, and "same" means that none differ. If two lines have equally many words, and differ in one position alone, that's the only change. If a changed word is one of several numbers, or replaces a word that the last line had more than once, the words on each side are said with it, as in "now 3 failed", but never across a comma or semicolon.

A line that follows a log's name is always said in full. So the log is also named before a line, or a message's first line, that itself begins with "now", "same" or a log's name.

Urgent lines overtake others. An ordinary line or message that's said after a newer urgent one of its own log has "earlier," before it, as in "urgent, db1 is DOWN" and then "earlier, db1 is up". Changes are only said between two earlier lines, or two that aren't.

A long line or word is cut. If the line matches `-u`, and what's said of it doesn't, it ends with up to eight words from where its first match begins, as in "and 43 more words, matching error: no such file". So does each line that's said of a message.

A leading timestamp isn't spoken. If a comma or a `[` joins text to it, the line is said as though it began after that comma, or at that bracket. A comma and digits straight after the seconds are a fraction, unless another comma follows them at once.

## Requests
While earshot is running, type a request and press Enter. The first letters are enough, but `l`, `s`, `h` and `m` alone mean `last`, `skipped`, `hush` and `message`.

- `last`, or just Enter, gives the original of the last line spoken, or of a message's first. `last 3` goes further back, by messages.
- `message` gives all the originals of the last message spoken, excluded ones too, after a heading such as "build lines 2 to 7:". `message 2` goes further back. `message here` gives the one that holds the line that you last asked for, even if it was skipped. `next` and `previous` then step from its last line.
- `skipped` gives the first line that the last summary counted. `skipped 2` goes further back.
- `next` and `previous` step from the line that you last asked for. `next urgent` and `previous urgent` stop only at lines that match `-u`.
- `line build 17` gives a line by its number, counted from when earshot started.
- `hush` skips all that's waiting, and just says how much that was.
- `mute server` silences that log's lines and counts, even those that are waiting. `mute` alone mutes the log of the line that `last` would give.
- `unmute server` tells you how much you missed, as in "server: 240 skipped", and you then hear its new lines. `unmute` alone unmutes every log.
- `status` says how many lines have been spoken, counted and excluded, and how many are waiting.
- `help` lists the requests, and `quit` stops earshot.

A muted log is still read and numbered, so you can ask for any of its lines or messages, and news about its file is still said. **So are its urgent lines, their messages and their counts,** since those always go first. The lines that you miss take none of the backlog. They're counted as skipped, progress too, unless they're excluded, repeated or were already outdated. A message that's still incomplete when you unmute isn't missed. `status` has missed lines as waiting, and ends as in ". Muted: build, server". `hush` leaves their count for later, but quitting says it.

For a hotkey, or to run in the background, use a socket in place of the keyboard:

    out/earshot follow --socket ~/.earshot.sock build.log &
    out/earshot ask --socket ~/.earshot.sock last

The originals are kept in a private, unnamed file in `$TMPDIR` or /tmp, which grows with the logs until earshot exits.

## Messages of several lines
Without `-m` or `-c`, each line is a message. With them, a line continues the message of its log's previous line if, colors aside:
- it begins with a space or a tab, or matches `-c`, as a compiler's notes would with `-c ': note: '`; or
- it closes a traceback, by being the first unindented line since one that ends in "Traceback (most recent call last):".

A blank line is always a message by itself. So is progress, but a line that continues a message isn't progress. A message never spans two files or a truncation, and repeated lines are counted singly.

A message is queued once it's complete: when a line comes that doesn't continue it, its log is quiet for a quarter of a second, a second has passed since its first line was read, or it has 1,000 lines. The next line then begins another.

Excluded lines hold a message together, but aren't said or counted in it. If one line is left, it's said like any other. Several are one phrase, which has these lines in full, in the order written:
- the first;
- the second, or for a traceback, instead, its closing line and its last line that begins with `File "`;
- the first three that match `-u`.

Any others are counted at the end, and the line after such a phrase is said in full:

    build: urgent, Traceback (most recent call last):. File "pricing.py", line 12, in price. KeyError: 'items'. 3 more lines
    urgent, suite login. setup ok. case a FAIL. case b FAIL. case c FAIL. 3 more lines, 2 urgent

If any line matches `-u`, the whole message is urgent, and no ordinary phrase begins while it's incomplete. A message takes only its phrase's time in the backlog, and waits, is skipped or is tried again as a whole. Counts are still of lines, so a skipped urgent message of six is "6 urgent skipped". `status` has the "more lines" as counted. `hush` and quitting count incomplete messages too.

## When a file changes
Files are followed by name from their ends, through truncation, rotation and removal. If a file is replaced by a copy that begins with all its old lines, those are only counted, as in "2 repeated". Any other file is read out as a new log, and so is whatever a truncation leaves.

A log that's rewritten in place to the same length is noticed too, within the limits below. If its text differs, you hear "file truncated", and its lines are new. If it's the same, they're counted half a second later, as in "1 urgent repeated". `touch` gives that count too.

If a touch, a rewrite or a copy repeats more than 10,000,000 bytes, those lines aren't counted or numbered, even if they're urgent. You hear "file repeated" once instead, when the file has been checked, at up to about 200 MB a second.

## Terminal codes
No part of an escape sequence is text, whether in speech, in an answer or for a pattern. Only `ask` gives a line's exact bytes, when they aren't going to a terminal.

A code that moves the cursor is a space if the line has text on both sides of it, and otherwise nothing. These count as moving:
- `ESC [`, any numbers, and one of `A B C D E F G H I Y Z a d e f j k` or a backquote, which move it by or to a place; `L M S T r`, which insert, delete or scroll lines, or set the scrolling region; or `u`, which restores it.
- `ESC 6`, `ESC 9`, `ESC D`, `ESC E` and `ESC M`, which move it one step, `ESC 8`, which restores it, and `ESC c`, which resets the terminal.
- `ESC [?6h`, `ESC [?6l`, `ESC [?1048l`, `ESC [?1049h` and `ESC [?1049l`, which change its origin or the screen, or restore it.

Colors, erasing and all other sequences part nothing. A tab, a backspace or another control character is always a space. `ESC [G`, `ESC [0G` and `ESC [1G` act just as a carriage return does.

A carriage return ends a line too. But text that holds only spaces, tabs and terminal codes, and ends in a carriage return with no line feed straight after it, is how a progress bar erases itself. That isn't a line, so it isn't spoken, counted or numbered.

## Limits
**Some lines are late.**
- Without `--say`, or with a command that returns at once, a phrase can't be cut short. An urgent line then waits for the phrase before it, which can take over 20 seconds.
- An urgent line with no ending isn't heard while it keeps growing.
- A steady stream of urgent lines holds up all other phrases, even if its log is muted. With `-m`, it holds up spoken answers however quick the speech is.
- Floods of very wide lines are slow to take in, and an urgent line waits behind them.
- After a large log is truncated under a writer that doesn't append, new lines wait about 6 seconds for each GB that it held.
- New lines wait for a repeat of up to 10,000,000 bytes to be counted, though not for the check of a larger touch or rewrite. Checking a large copy may hold up its new lines, and all else, since it's compared with the old file in one go.
- A waiting line keeps the estimate that it came with. So lines that become "earlier" may overrun the backlog a little, and muting a log may leave the other logs a little less room until their waiting lines have been said.

**Some lines and changes to files are missed.**
- What's written and truncated away before it can be read is lost, with no count. So is a file that takes the log's name and loses it again within about a quarter of a second.
- A replaced file is only followed until it has been quiet for 5 minutes, or until it's the quietest of more than 100 of one log's. You aren't told of what's written to it after that.
- Of a line that's half written when earshot starts, only the last 4 KB are taken in.
- A rewrite passes for an append if it's longer, and keeps the last 4 KB that were read where they were. So does one of the same length, or a touch, if the log grows before you've been told. A large log that grows during its check therefore gives no "file repeated".
- A rewrite that keeps the last 4 KB goes unnoticed if it leaves the file's time as it was, as it may within one tick of the disk's clock.
- Rewrites that come within half a second of each other may give just one count. Excluded lines aren't counted, so the same text is silent if all its lines are excluded.
- A log that's followed from its end is read once in the background, at up to about 200 MB a second, to learn its text. Until that's done, a rewrite that only differs in the part that's left, and not in the last 4 KB, is counted as though it were the same.

**Some lines are told twice.**
- Old lines are read out again from a log that's trimmed, edited or cut partway back, or that's replaced by a copy that's still incomplete. That happens at every write to a log that was given its full size first. They're also read out again if you follow both app.log and the name that it's rotated to.
- An append sets the file's time before it adds its text. If it then fails, or is held up for half a second, it looks like `touch`, and gives the count.
- earshot follows its own output with no warning, so don't send that to a log that it follows.

**Some lines are sorted wrongly.**
- Progress may supersede a line with other numbers or paths. So "test 4/10 exit code 0" withdraws "test 3/10 exit code 1", and "3% full on /boot" withdraws "99% full on /var". Use `-u` for a failure that only shows in a number.
- The dates in "1/9 07:04:01" and "01/09 07:04" pass for progress counters, so lines that begin with them may be withdrawn as outdated.
- Logs are read as UTF-8. Patterns don't match in a UTF-16 log, and a byte order mark is part of the first line. Lines that only differ in bytes that aren't UTF-8 can be called "same".
- A control character is a space even where a terminal shows nothing, so one that follows a color can keep a pattern from matching.
- With `-m`, indentation is only a guess. A tool that indents unrelated lines has them joined, and if another writer's line lands in the middle of a message, the rest is joined to that line.

**Some phrases are misleading.** Asking for the original line settles each of these.
- Counts and news have no cue of their own. A line that reads "3 skipped", "file truncated", "urgent, ..." or "earlier, ..." sounds just like them, and one that begins with "[server]" may sound like that log's name.
- A message's later line that begins with a log's name sounds like a change of log.
- Lines that differ in several positions may still give "without" for a word that only changed. After "load 0 0 0 on a", "load 1 0 0 on b" is "now load 1 0, without 0, b".
- A changed number that has a unit is said without the words beside it, as in "now 95MB".
- A drawn bar that changes is said sign by sign.
- Words joined to the front of a path are dropped with its folders, and four words joined by slashes are cut to the last, so "min/avg/max/mdev" is "mdev".
- Four or more equal digits in a row are said as one, unless they're ASCII. A row of dots is said as one too, so before a number it can sound like a decimal point.
- A sentence with no spaces is one word, so it's cut after 60 bytes, which is about 20 Japanese characters.

## What's proved
Stet's compiler proves the rules below for every input, except where they say that a part is only tested. The proofs begin where a line has been read from its file and taken in, and end where a phrase is handed to the speech command or printed. Two gaps apply to all the rules below:
- Nothing is proved of a line that hasn't been read yet. Even an urgent one waits for all that's before it in its file, and other phrases are said meanwhile.
- Patterns and speech both use a line's text without its colors and terminal codes, and can't tell apart bytes that aren't UTF-8. Taking the codes out and parting text where the cursor moved are only tested, and so are matching a pattern and what each option sets.

**No line goes missing.**
- Each line that's read is always counted as just one of: spoken, summarized, excluded, or still to be told. The proof is of the totals, and that each count is said under the right log is only tested.
- There's always a next phrase while a line is still to be told, unless a message is incomplete or the line's log is muted. A phrase that summarizes lines has their counts in it.
- A line only counts as told once its phrase has ended without being cut short, and the speech command, if there is one, has exited with 0. On the way out, a phrase that's printed on standard error counts too.
- When following ends, even with an error, no line that was read is left untold, even in an incomplete message or a muted log. That doesn't cover a panic or a kill.
- Only your own pattern excludes a line, and a progress message only supersedes one on the same topic.

**Urgent lines go first.**
- A line that matches an urgent pattern is never treated as excluded or as progress.
- While any urgent line is still to be told, even in an incomplete message or a muted log, no other kind of phrase begins. If urgent lines were skipped or repeated, their count has the word "urgent".

**You know what you're hearing.**
- A phrase with a log's line or summary begins with that log's name, unless the last phrase was from that log and was heard to its end. News about a file always does. Choosing the names is only tested, and so is naming the log before a line that begins like another log's name.
- A line is only said as changes if the last phrase ended with a line of the same log, and was heard to its end. Either both lines were overtaken by a newer one, or neither was. The changes are from that line, and it's only "same" if it has the same words, a leading timestamp aside.
- Any other line is said in full, which still shortens paths, drops a leading timestamp and cuts a long line. Which words you hear, whether in full or as changes, is only tested. So are where a timestamp ends, and what's added after "matching".
- An ordinary line or message that's said after a newer line of its log has "earlier," in its phrase. That no other is called earlier, and that urgent lines keep their order, are only tested.

**You're told what a message leaves out.**
- The lines that a message's phrase says, and those that it counts at the end, add up to all that aren't excluded. The same goes for its urgent lines. Which lines belong to a message, and which of them are said, are only tested.
- A message's deadline is at most a second after its first line was read, however many more come. That it's then queued on time is only tested.

**A muted log is quiet.**
- While a log is muted, no phrase with its lines or counts begins, unless they're urgent.
- It has no messages in the ordinary queue. An ordinary message that comes while it's muted is only counted, and pushes no other out. Those that were waiting when you muted it may still leave the other logs a little less room.
- Once it's unmuted, its new lines are queued like any others. Which log a request names, the answers, and whether a missed line is called skipped or repeated, are only tested.

**The queue stays short.**
- Urgent and ordinary messages each have a queue. After a message joins one, that queue's estimated time fits its backlog, or else each log is down to the few messages that it always keeps. The estimate allows for every waiting message, and the new one is never the one skipped.
- That a log keeps just one ordinary message or two urgent ones, and that the estimates are close, are only tested. They don't allow for "earlier", which only comes once a line is waiting.

**The socket is yours.** The follower only takes on a caller that the system says is the same user. That `ask` checks the follower in turn is only tested.

## What's checked as it runs
Indexes, arithmetic and `require` lines that the compiler couldn't prove are checked as the program runs. If one fails, earshot stops with a panic, and doesn't say what was still waiting.

## What's only tested
All the rest is only tested. That includes reading the files through truncation and replacement, recognizing a copy or a rewrite, announcing a large one, telling an erasure from a line, taking out terminal codes, matching patterns, naming the logs, finding a progress message's topic, the wording of lines, the estimates of time, keeping and finding originals and whole messages, the answers to requests, the timing of speech and of interruptions, and signals.

- src/listener.tests works out each line of a generated session from the spoken text, checks which are called earlier, and times the phrases. It also checks that a muted log leaves all else just as it would be if its lines were excluded.
- The tests in src/scenes run the whole program on a simulated machine, and have a file for each topic.
- src/scenes/sessions.tests runs the whole program while its logs are written, truncated, rewritten, rotated, copied and muted. Each line has to be told once, and to come back when it's asked for.
- src/scenes/message_model.tests compares the whole program's phrases and answers with a plain model of messages, on generated logs.
- The scripts in test/ use real files and processes, appends to a 100 GB log, a touch and a copy of a 20 MB one, floods of a million lines with and without `-m` and in a muted log, and a backlog of half a million. One of them runs the example under "Try it".

The tests use stand-ins for a speech program, and it hasn't been tried with a real one. The socket's other user is simulated.

To check a change, run `stet prove --thorough` and then `stet test --thorough --scripts`. NOTES.md has the rules that must always hold, and the finer ones that this page leaves out.
