// Follows one log by its name, through truncation, replacement and removal.
import crc
import file_details
import io
import system { FileTime }
import ./lines { Splitter }

// One poll reads this much of a file, so that a flood in one log can't hold up the others.
const chunk_bytes = 256 << 10

// This much of what was last read is read again each time. If it has changed, the file was
// truncated, even though it may have grown past its old size since.
const overlap_bytes = 4096

// Linux sets a file's time before it adds to it, and the writer may be held up in between. So a
// file only counts as rewritten with the same text if it doesn't grow for this long.
const growth_wait = 500ms

// A longer repeat is only announced, since its lines would hold up the new ones behind them.
const max_repeated_bytes = 10_000_000

// How long a line waits for its ending before it's given out without one.
const unfinished_wait = 2s

// A server writes to its rotated file until it's told to reopen its log. So a replaced file is
// followed until it has been quiet for this long.
const replaced_wait = 5m

// Each of those stays open, and speech can't start once there are no file descriptors left.
const max_replaced = 100

// A log is often missing for a moment while it's rotated, which isn't worth saying.
const trouble_wait = 2s

// Something that happened to a log's file.
pub table Notice | words: Str {
  truncated      | "file truncated"
  replaced       | "file replaced"
  repeated       | "file repeated"
  missing        | "file missing"
  unreadable     | "file unreadable"
  found          | "file found"
}

// A repeat is a line that was there before, when a log is replaced by a copy of itself or rewritten
// with the same text. It's still given out, since a build that's run again may write just the same
// lines. `file` tells apart the files that have had the log's name.
pub type Event = line(List<u8>, file: Size) | repeat(List<u8>, file: Size) | notice(Notice)

// What one poll found, in order.
pub data News {
  events: List<Event> = [],
  has_unread: Bool = false,   // whether there may be lines left to give out
  is_checking: Bool = false,  // whether a large file is being read again, which no line waits for
}

// Whether to poll again without waiting.
pub fn News.has_more(self) -> Bool { @has_unread or @is_checking }

// Stands for the first `size` bytes of a file.
type Checksum { size: Size = 0, sum: u64 = 0 }

fn Checksum.add(edit self, bytes: [u8]) {
  @sum = crc.crc64(@sum, bytes)
  @size += bytes.size
}

// A file's time has changed and its size hasn't, so it may have been rewritten.
type Suspicion { since: MonotonicTime, reread: Checksum = Checksum {} }

// An open file, and how far it has been read.
type Cursor {
  file: io.File,
  identity: io.Stat,
  serial: Size,  // which of the log's files it is
  last_growth: MonotonicTime,
  // As they were at the last poll. Nothing past that size is read, or a rewrite could pass for the
  // append that brought it there.
  size: Size = 0,
  modified: FileTime,
  offset: Size = 0,
  overlap: List<u8> = [],  // the bytes just before `offset`
  splitter: Splitter = Splitter.new(),
  // How much of the file's start repeats what the log held before a copy, a rewrite or a touch.
  repeated_size: Size = 0,
  checksum: Checksum = Checksum {},  // of all that has been read or skipped, once it's surveyed
  suspicion: Suspicion? = none,
}
  claim @repeated_size <= max_repeated_bytes

// A file that has taken the log's name, and is waiting for the older ones to be read.
type Successor { cursor: Cursor, is_renamed_back: Bool }

pub type Tail {
  pub readonly path: Path,
  current: Cursor? = none,
  replaced: List<Cursor> = [],
  successors: Deque<Successor> = Deque(),  // oldest first
  last_serial: Size = 0,
  last_readable: MonotonicTime,
  trouble: Notice? = none,  // why the log can't be read, once she has been told
}
  claim @replaced.size <= max_replaced

// Starts at the end of the file, unless `from_start`. A missing file is waited for.
pub fn Tail.open(path: Path, from_start: Bool, now: MonotonicTime) -> Tail {
  var cursor = Cursor.open(path, 0, now) catch io.Error { reason: :missing, .. } {
    return Tail { path, last_readable: now }
  }

  if not from_start { cursor.skip_to_end() }
  Tail { path, current: cursor, last_readable: now }
}

pub fn Tail.poll(edit self, now: MonotonicTime) -> News {
  var news = News {}, is_readable = true
  @read_replaced(now, edit news)
  if edit @current is some(cursor) {
    cursor.read(now, edit news) catch _ { is_readable = false }
  }

  var trouble: Notice? = if is_readable { none } else { :unreadable }
  @follow_name(now) catch e {
    trouble = if e.reason is :missing { :missing } else { :unreadable }
  }

  if news.has_unread { return news }  // An old file's lines come before a new one's.
  @move_on(now, edit news) catch _ { trouble = :unreadable }

  if trouble is none { @last_readable = now }
  if trouble is not none and now - @last_readable < trouble_wait { return news }
  if trouble != @trouble { news.events.push(:notice(trouble else :found)) }
  @trouble = trouble
  news
}

// Reads a piece of what was skipped at the start, so that a rewrite of it can be told from a touch.
// Returns whether to call again without waiting. It's left until now so as not to delay new lines.
pub fn Tail.survey(edit self) -> Bool {
  edit cursor = @current else return false
  if cursor.checksum.size >= cursor.offset { return false }

  // If the file can't be read, the next poll reports that.
  bytes = cursor.chunk_after(cursor.checksum, cursor.offset) catch _ { return false }
  cursor.checksum.add(bytes)
  not bytes.is_empty()
}

// Whether a later poll may count a rewrite that has already happened.
pub fn Tail.suspects_rewrite(self) -> Bool {
  @current?.suspicion is not none or @replaced.any(cursor => cursor.suspicion is not none)
}

// When any of its files was last seen to grow.
pub fn Tail.last_growth(self) -> MonotonicTime {
  var latest = @current?.last_growth else MonotonicTime.distant_past()
  for cursor in @replaced { latest = max(latest, cursor.last_growth) }
  latest
}

// Gives out the lines that are still waiting for their endings.
pub fn Tail.flush(edit self) -> News {
  var news = News {}
  for edit cursor in @replaced { cursor.flush(edit news) }
  if edit @current is some(cursor) { cursor.flush(edit news) }
  news
}

fn Tail.read_replaced(edit self, now: MonotonicTime, edit news: News) {
  for edit cursor in @replaced {
    cursor.read(now, edit news) catch _ {
      if now - cursor.last_growth >= replaced_wait { news.events.push(:notice(:unreadable)) }
    }
  }

  @replaced.retain(cursor => now - cursor.last_growth < replaced_wait)
}

// Opens the file that now has the log's name, if that's another one. It may be rotated away again
// before its turn to be read.
fn Tail.follow_name(edit self, now: MonotonicTime) {
  named = io.stat(@path) else fail io.error(@path, :missing)
  newest = @successors.last()?.cursor.identity else @current?.identity
  if newest is some(identity) and identity.is_same_file(named) { return }

  cursor = Cursor.open(@path, @last_serial + 1, now)
  @last_serial = cursor.serial
  is_renamed_back = @has_open(cursor.identity)

  // Otherwise, a long log that's copied often would fall further and further behind.
  if @successors.last() is some(last)
      and not (is_renamed_back or last.is_renamed_back)
      and cursor.is_copy_of(last.cursor, last.cursor.file.size()) {
    _ = @successors.pop_back()
  }

  @successors.push_back(Successor { cursor, is_renamed_back })
}

fn Tail.has_open(self, file: io.Stat) -> Bool {
  @replaced.any(cursor => cursor.identity.is_same_file(file))
    or @current?.identity.is_same_file(file) == true
    or @successors.any(successor => successor.cursor.identity.is_same_file(file))
}

// Moves on to the next file that had the log's name, if there is one.
fn Tail.move_on(edit self, now: MonotonicTime, edit news: News) {
  var next = take (@successors.pop_front() else return).cursor, is_copy = false
  if @replaced.find_where(cursor => cursor.identity.is_same_file(next.identity)) is some(index) {
    next = @replaced.remove(index)  // It was renamed back, and its old lines have been read.
  } else if edit @current is some(cursor) and next.is_copy_of(cursor, cursor.offset) {
    cursor.flush(edit news)  // If this line gets its ending, it will be in the copy.
    next.read_on_from(cursor)
    is_copy = true
  }

  if take replace(edit @current, next) is some(previous) {
    if @replaced.size == max_replaced { @close_quietest(edit news) }
    @replaced.push(Cursor { ..previous, last_growth: now })
    news.events.push(:notice(:replaced))
    @trouble = none
  }

  news.has_unread = true
  edit cursor = @current else panic("it has just been set")
  if is_copy { cursor.repeat(edit news) }

  // Until some of a copy has been read, nothing would show that it was truncated.
  if cursor.offset < cursor.repeated_size { cursor.read(now, edit news) }
}

fn Tail.close_quietest(edit self, edit news: News) {
  index = @replaced.find_min_by(cursor => cursor.last_growth) else return
  @replaced[index].flush(edit news)
  _ = @replaced.remove(index)
}

fn Cursor.open(path: Path, serial: Size, now: MonotonicTime) -> Cursor {
  file = file_details.open_regular_file(path)
  identity = file.stat()
  Cursor { file, identity, serial, last_growth: now, modified: identity.modified }
}

// Skips what's there already, but keeps the start of a line that's still being written.
fn Cursor.skip_to_end(edit self) {
  @size = @identity.size
  start = max(@size - overlap_bytes, 0)
  @overlap = @read_from(start, @size - start)
  @offset = start + @overlap.size
  _ = @splitter.push(@overlap)
  _ = @splitter.flush()
}

// Takes this file to have been read as far as the one that it's a copy of.
fn Cursor.read_on_from(edit self, original: Cursor) {
  @offset = original.offset
  @overlap = original.overlap
  @splitter = original.splitter
  @checksum = original.checksum
}

// Whether this file begins with the first `size` bytes of the other. If either can't be read, it's
// taken not to, since hearing a line twice is better than never hearing it.
fn Cursor.is_copy_of(self, other: Cursor, size: Size) -> Bool {
  for start in 0..size by chunk_bytes {
    wanted = min(size - start, chunk_bytes)
    (ours, theirs) = (@read_from(start, wanted), other.read_from(start, wanted)) catch _ {
      return false
    }

    if ours.size < wanted or ours != theirs { return false }
  }

  size > 0
}

fn Cursor.read_from(self, start: Int, max_bytes: Size) -> List<u8> {
  var bytes = List.filled((@file.size() - start).clamp(0, max_bytes), u8(0))
  size = @file.read_at(start, edit bytes)
  bytes.truncate(size)
  bytes
}

// The next bytes to add to a checksum that's to stop at `end`.
fn Cursor.chunk_after(self, checksum: Checksum, end: Size) -> List<u8> {
  @read_from(checksum.size, min(end - checksum.size, chunk_bytes))
}

fn Cursor.read(edit self, now: MonotonicTime, edit news: News) {
  @read_chunk(now, edit news) catch e {
    @flush_if_quiet(now, edit news)
    fail e
  }
}

fn Cursor.read_chunk(edit self, now: MonotonicTime, edit news: News) {
  stat = @file.stat()
  if stat.size < max(@size, @offset) { return @restart_as_new(edit news) }
  @note_change(stat, now)

  is_repeat = @offset < @repeated_size
  end = if is_repeat { min(@repeated_size, @size) } else { @size }

  // One read covers the old bytes and the new, so a truncation can't fall between the two.
  bytes = @read_from(@offset - @overlap.size, @overlap.size + min(end - @offset, chunk_bytes))
  added = bytes.strip_prefix(@overlap) else return @restart_as_new(edit news)
  if added.is_empty() {
    @flush_if_quiet(now, edit news)

    // This waits for the end of the file, or a log that's often touched might never be read to it.
    return @check_suspicion(now, edit news)
  }

  for line in take @splitter.push(added) {
    news.events.push(if is_repeat { :repeat(line, @serial) } else { :line(line, @serial) })
  }

  if @offset <= @checksum.size < @offset + added.size {
    @checksum.add(added[@checksum.size - @offset..])
  }

  @offset += added.size
  if @offset < @size { news.has_unread = true }
  @overlap = bytes.last_items(overlap_bytes)
  @last_growth = now
  if @offset == @repeated_size and take @splitter.flush() is some(line) {
    news.events.push(:repeat(line, @serial))
  }
}

fn Cursor.note_change(edit self, stat: io.Stat, now: MonotonicTime) {
  if stat.size > @size {
    @suspicion = none
  } else if stat.modified != @modified {
    @suspicion = Suspicion { since: @suspicion?.since else now }
  }

  @size = stat.size
  @modified = stat.modified
}

// Reads a piece of the file again, if it may have been rewritten. Its lines are new if its text
// turns out to differ, and are otherwise repeats, since it may only have been touched.
fn Cursor.check_suspicion(edit self, now: MonotonicTime, edit news: News) {
  var suspicion = @suspicion else return
  bytes = @chunk_after(suspicion.reread, @checksum.size)
  suspicion.reread.add(bytes)
  @suspicion = suspicion

  if suspicion.reread.size < @checksum.size and not bytes.is_empty() {
    // A large file's lines won't be repeated, so the next file needn't wait for them.
    if @is_large() { news.is_checking = true } else { news.has_unread = true }
  } else if suspicion.reread != @checksum {
    @restart_as_new(edit news)
  } else if now - suspicion.since >= growth_wait and not @splitter.is_waiting() {
    @repeat(edit news)
  }
}

// Whether too much has been read for its lines to be repeated.
fn Cursor.is_large(self) -> Bool { @offset > max_repeated_bytes }

// All that has been read is there again, after a copy, a rewrite or a touch. Its lines are read
// again as repeats, or if there's too much, that's only announced and the file is read on.
fn Cursor.repeat(edit self, edit news: News) {
  if @is_large() {
    @suspicion = none
    news.events.push(:notice(:repeated))
  } else {
    @repeated_size = @offset
    @rewind(edit news)
  }
}

// What was read is gone, so this announces a truncation, and all that the file holds is new.
fn Cursor.restart_as_new(edit self, edit news: News) {
  @flush(edit news)
  @rewind(edit news)
  @size = 0
  @repeated_size = 0
  @checksum = Checksum {}
  news.events.push(:notice(:truncated))
}

// Only goes back to the file's start. It announces nothing, and keeps what's known of the text.
fn Cursor.rewind(edit self, edit news: News) {
  @splitter = Splitter.new()
  @offset = 0
  @overlap.clear()
  @suspicion = none
  news.has_unread = true
}

fn Cursor.flush_if_quiet(edit self, now: MonotonicTime, edit news: News) {
  if now - @last_growth >= unfinished_wait { @flush(edit news) }
}

fn Cursor.flush(edit self, edit news: News) {
  if take @splitter.flush() is some(line) { news.events.push(:line(line, @serial)) }
}
