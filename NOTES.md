# Notes

## Rules that must always hold
1. Once an urgent line has been read, it goes before everything else, and I'm told if one is ever skipped.
2. Every line that's read is spoken, counted in a summary that's spoken, or excluded by my own rule. Only an erasure goes untold, and it has no word in it. A repeat of more than 10,000,000 bytes is at most told as "file repeated", even if it has urgent lines.
3. I always hear the log's name before its text, when the log has changed.
4. Speech doesn't fall behind the lines that have been read: what's waiting fits the speaking time that I chose, as it's estimated, unless each log is down to the few messages that it always keeps.
5. When I hear only the changed words, they're changes from the line that I just heard.
6. I can get back any line that was taken in, or exactly the lines of its message, as they were written, even if the log is muted, or its file has been truncated or replaced.
7. A log that's only appended to or touched never has an old line read out again. Within the limits in README.md, truncating, replacing or rewriting one doesn't make me lose its new lines or hear its old ones twice, and after a rewrite I hear its lines, their count or "file repeated".
8. I never hear part of a message without being told how many lines were left out, and how many of those were urgent.
9. Waiting for a message's end never loses a line, or holds one for more than a second.
10. The lines that I miss while a log is muted take none of the other logs' backlog, and once I unmute it, I hear its new lines.
11. I can always tell when a line is older than an urgent one that I've heard from its log.
12. No part of a terminal code is spoken, and text that the cursor moved apart is never joined.
13. A leading timestamp takes nothing else with it.

## Other rules
- For "earlier", a log's lines are as old as their numbers say. An urgent line makes the older ones earlier once its phrase has begun, even if the speech command then fails, and a count of urgent lines doesn't.
- A line with no ending is taken after 2 quiet seconds, and if it then grows, all of it is taken again as a new line. So spaces that wait that long for their carriage return are "blank".
- In an erasure, a terminal code is an escape sequence or a control character. Several carriage returns and a line feed, straight after a line's text, are one ending.
- A file that's missing or unreadable is reported after 2 seconds, and one that appears is read from its start.
- The repeated lines of a copy, a rewrite or a touch are all of the log's, even if it was followed from its end. If they're counted, they get new line numbers. Of several copies that come during a flood, only the newest is read. A replaced file that's renamed back while it's still followed is read on from where it was.
- A large copy is "file replaced" and then "file repeated". That's said even if the log is muted or all its lines are excluded, and other news never takes its place. If a large log is replaced while its touch or rewrite is being checked, the new file's lines don't wait for the check.
- At the start, a missing file is waited for, and any other that can't be read ends the program with 1. Only regular files are followed.
- If two logs would have names that sound the same, each is given as many of its folders as it takes, or else a number. A name's case doesn't matter in a request.
- A pattern is made plain just as a line is: its escape sequences are ignored, and a tab or another control character in it is a space.
- Spaces aren't text for a movement of the cursor to part, and nor is an answer's heading. Several movements in a row are a space each.
- An escape sequence begins with ESC, and ends with its line at the latest. If a title, a link or the like never ends, only its first two bytes are dropped, so that it can't hide an urgent line.
- A run of four or more of one sign is said as one, unless a changed word would then sound just like the one that it replaces. A line that's empty or only spaces is "blank".
- A timestamp may end in a fraction, a zone such as -05 or +05:30, and signs. If anything but a comma or `[` joins text to it, or text is joined to its front, it's said with the rest. A second timestamp is always said. What's joined by a comma or `[` can be progress, as any other text can.
- A line is cut after about 60 words' time, with "and N more words", and a word after 60 bytes, with "etcetera". An answer is never cut or shortened.
- "matching" is also added to changes that are cut, but not to a line whose match is only lost to a shortened path or as unchanged. Its own paths are shortened too. The first match is the earliest of any `-u` pattern, without any stars that it begins with. "now", "etcetera" and "and N more words" never count as matching.
- Without `-p`, one line supersedes another if they only differ in their percentage or counter, in a drawn bar, and in numbers and paths after it. A date isn't a counter if it has two digits on each side, as 01/09 does, and comes before a time that has seconds.
- Lines are similar if at least half their words are the same, and neither has over 500. Words that are only gone are said after "without", and ones that give way to fewer words after "instead of". If one of those has only moved, the line is said in full.
- A number, for saying a change's place, is a word of digits alone, perhaps with a comma or semicolon after it, and not part of a leading timestamp. Where as many words come as go, each replaces the one in its position, and otherwise each replaces them all.
- The words beside a change are said before its "instead of", and aren't said for a "without". Changes that then meet are said as one, unless either names words that are gone.
- Only a real space or tab indents a line, and not another control character. An excluded line is never progress, so it can begin a message, and it counts toward a message's 1,000 lines.
- A log is quiet when none of its files grows, so half a line keeps a message open. "file truncated", "file replaced", "file repeated", a repeated line and `hush` each complete a message, and other news doesn't.
- A message is a traceback even if its "Traceback" line is excluded or isn't its first. If it has neither a closing line nor a `File` line, its second line still isn't said. Of several closing lines, the last is said.
- "more lines" isn't a summary that `skipped` goes back to. `message here` gives an incomplete message as far as it has come, and a repeated line by itself.
- After 30 silent seconds, an answer or an interruption, the next line is said in full with its log's name.
- When the backlog is full, the log with the most waiting messages loses its oldest, however many lines those have. When the urgent backlog is, she hears a log's first urgent ones, how many were skipped, and its newest. Summaries, answers and news about files don't count toward the backlog.
- An urgent line or an answer cuts an ordinary phrase short, and that phrase is queued again. An answer is printed at once, but spoken after the urgent lines. After a spoken answer, ordinary lines wait 3 seconds.
- While an urgent message is incomplete, news and spoken answers wait as ordinary phrases do. A phrase that has begun is only cut short once the message is complete.
- Muting a log cuts its ordinary phrase short, and that phrase's lines are missed. So is a message that's completed while the log is muted, even by `hush`. What's only read after unmuting isn't missed, whenever it was written.
- If the speech command ends in under a quarter of a phrase's estimate, the next phrase waits out the estimate. If it takes four times the estimate and 10 seconds more, it has failed.
- A failed phrase is tried again after 2 seconds. At every third failure in a row, it's printed on standard error and all of its message is counted as skipped. If the command has never worked, the program ends with 1.
- On `quit`, SIGINT, SIGTERM or SIGHUP, it reads on for up to 5 seconds, and says how many lines weren't heard, and whether more were left unread. Counts that can't be spoken within 15 seconds are printed on standard error.
- If the temporary disk is full, originals stay in memory until there's room.
