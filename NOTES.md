# Notes

## Open questions
- **May a flood of urgent lines be counted instead of read?** The brief says that they're never
  *silently* dropped, and also that the queue is short. So they have a longer queue of their own.
  When that overflows, she hears a log's first ones, how many were skipped, and its newest.
- **Does her own request go before an urgent line?** The brief says that urgent lines go first, so
  it doesn't. The answer is printed at once, and spoken after them.
- **What if a line matches both an urgent pattern and an exclusion?** It's urgent.

## Rules that must always hold
1. An urgent line goes before everything else, and I'm told if one is ever skipped.
2. Every line is spoken, counted in a summary that's spoken, or excluded by my own rule.
3. I always hear the log's name before its text, when the log has changed.
4. Speech doesn't fall behind: what's waiting fits the speaking time that I chose.
5. When I hear only the changed words, they're changes from the line that I just heard.
6. I can get any line back as it was written, even after its file is truncated or replaced.
7. Truncating or replacing a log doesn't make me lose its new lines, or hear its old ones twice.
