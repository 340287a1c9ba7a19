# earshot
Follows build and server logs at the speed of speech, on Linux. It shortens paths, says only the changed words of similar lines, withdraws outdated progress, and counts what there's no time for. Urgent lines go first, and you can ask for any original line.

Build it with `stet release -o out/earshot`, and then:

    earshot follow --say 'espeak-ng -s 300' --rate 300 -u 'error|fatal' -x debug build.log server.log

You'll hear phrases like these:

    build: cc -c parser.c
    now lexer.c
    server: urgent, ERROR no database
    build: 240 skipped, 12 outdated. linking 80%

A log is named whenever it changes. "now" begins the words that differ from the line that you just heard, and "same" means that none do. Files are followed by name from their ends, through truncation, rotation and removal. If a file is replaced by a copy that begins with all its old lines, those are only counted, as in "2 repeated". A copy that's trimmed, or still incomplete when it takes the log's name, is read out as a new log, and so is whatever a truncation leaves.

## Options
- `--say COMMAND` is a shell command that's run for each phrase, and gets it as its input. It's best if it ends when the speech does, as `spd-say -w -e` does. Without it, phrases are printed at speaking pace, for a screen reader.
- `--rate WORDS` is your speech's words a minute, for estimating time. It's 180 by default.
- `--backlog TIME` is how much speech may wait, 10s by default. `--urgent-backlog TIME` is the same for urgent lines, 1m by default.
- `-u PATTERN` makes lines urgent, and `-x PATTERN` excludes them. `-p PATTERN` marks progress, where each line supersedes the last; percentages and counters such as 3/10 are recognized without it. Each can be repeated.
- `--from-start` takes in what the files already hold.

A pattern matches anywhere in a line, in either case. It isn't a regular expression: star is any text, question mark is one character, a bar separates choices, caret and dollar are the line's start and end, and a backslash makes any of those literal.

## Requests
Type one and press Enter. The first letters are enough.

- `last`, or just Enter: the original of the last line spoken. `last 3` goes further back.
- `skipped`: the first line that the last summary counted. `skipped 2` goes further back.
- `next` and `previous`: step from the line that you last asked for. `next urgent` and `previous urgent` pass over the rest.
- `line build 17`: a line by its number, counted from when earshot started.
- `hush`: skip all that's waiting, and just say how much that was.
- `status`, `help` and `quit`.

For a hotkey, or to run in the background, use a socket in place of the keyboard:

    earshot follow --say espeak-ng --socket ~/.earshot.sock build.log &
    earshot ask --socket ~/.earshot.sock last

The originals are kept in a private, unnamed file in `$TMPDIR` or /tmp, which grows with the logs until earshot exits.

## What's proved
These hold for the queue and for the choice of each phrase:

- Each line that reaches the queue is always counted as just one of: spoken, summarized, excluded, or still to be told. It only counts as told once its phrase is reported to have been heard to the end.
- A line that matches an urgent pattern is never treated as excluded or as progress, and only your own pattern excludes a line.
- While an urgent line or its summary is waiting, the next phrase is an urgent one.
- A phrase with a log's line or summary begins with that log's name, unless the last phrase was from that log and was heard to its end.
- After each new line, the estimated time of the waiting lines fits the backlog, or else each log is down to one line, or two urgent ones. The new line is never the one skipped.
- A new progress message only supersedes one on the same topic.

## What's only tested
Reading the files, matching patterns, finding a progress message's topic, the wording of lines and summaries, the estimates of time, finding originals, and all that involves the speech command, the socket and signals. src/listener.tests checks generated sessions by their spoken text alone, and the scripts in test/ use real files and processes, and a flood of a million lines. The tests use stand-ins for a speech program, and it hasn't been tried with a real one.
