// Keeps every line of a log as it was written, since its file may be truncated or removed.
import file_changes
import io

// Lines are written out in blocks of about this size, and only a block's place stays in memory.
const block_bytes = 64 << 10

// Whole lines, each with a line feed.
type Block { first_number: Size, offset: Size, size: Size }

// The numbers of a log's lines, from one to another.
pub data Span { first: Int, last: Int }

pub type Archive {
  file: io.File,
  blocks: List<Block> = [],
  unsaved: List<u8> = [],  // the lines after the last block
  first_unsaved: Size = 1,
  long_messages: List<Span> = [],  // those of several lines, in order
  pub readonly line_count: Size = 0,
  pub readonly urgent_numbers: List<Size> = [],  // in order
}

// The file has no name, so it goes away with the program.
pub fn Archive.create(folder: Path) -> Archive {
  Archive { file: file_changes.create_unnamed(folder) }
}

// Returns the line's number, from 1. With `continues`, it's part of the last line's message.
pub fn Archive.add(edit self, line: [u8], is_urgent: Bool, continues: Bool = false) -> Size {
  require not line.has('\n')

  @unsaved.extend(line)
  @unsaved.push('\n')
  @line_count += 1
  if is_urgent { @urgent_numbers.push(@line_count) }
  if continues {
    first = @message_at(@line_count - 1).first
    if first < @line_count - 1 { _ = @long_messages.pop() }
    @long_messages.push(Span { first, last: @line_count })
  }

  @line_count
}

// The lines of the message that holds this one.
pub fn Archive.message_at(self, number: Int) -> Span {
  index = @long_messages.partition_point(span => span.last < number)
  if @long_messages.get(index) is some(span) and span.first <= number { return span }
  Span { first: number, last: number }
}

// Moves lines from memory to the file, if there are enough. If that fails, they stay in memory.
pub fn Archive.save(edit self) {
  if @unsaved.size < block_bytes { return }

  offset = if @blocks.last() is some(last) { last.offset + last.size } else { 0 }
  @file.write_at(offset, @unsaved)
  @blocks.push(Block { first_number: @first_unsaved, offset, size: @unsaved.size })
  @unsaved = []
  @first_unsaved = @line_count + 1
}

// Returns none unless it has them all.
pub fn Archive.lines(self, span: Span) -> List<List<u8>>? {
  if span.first < 1 or span.last > @line_count { return none }

  var found = List<List<u8>>(), number = span.first
  while number <= span.last and number < @first_unsaved {
    block = @blocks[@blocks.partition_point(block => block.first_number <= number) - 1]
    bytes = @file.read_exact(block.offset, block.size) else fail @file.error(:changed)
    found.append(lines_within(span, bytes, block.first_number))
    number = span.first + found.size
  }

  if number <= span.last { found.append(lines_within(span, @unsaved, @first_unsaved)) }
  found
}

fn lines_within(span: Span, block: [u8], first_number: Size) -> List<List<u8>> {
  var found = List<List<u8>>(), number = first_number
  for line in block[..block.size - 1].split('\n') {
    if number > span.last { break }
    if number >= span.first { found.push(line) }
    number += 1
  }

  if found.is_empty() { panic("a block has every line up to the next block's first") }
  found
}
