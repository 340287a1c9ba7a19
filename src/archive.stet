// Keeps every line of a log as it was written, since its file may be truncated or removed.
import file_changes
import io

// Lines are written out in blocks of about this size, and only a block's place stays in memory.
const block_bytes = 64 << 10

// Whole lines, each with a line feed.
type Block { first_number: Size, offset: Size, size: Size }

pub type Archive {
  file: io.File,
  blocks: List<Block> = [],
  unsaved: List<u8> = [],  // the lines after the last block
  first_unsaved: Size = 1,
  pub readonly line_count: Size = 0,
  pub readonly urgent_numbers: List<Size> = [],  // in order
}

// The file has no name, so it goes away with the program.
pub fn Archive.create(folder: Path) -> Archive {
  Archive { file: file_changes.create_unnamed(folder) }
}

// Returns the line's number, from 1.
pub fn Archive.add(edit self, line: [u8], is_urgent: Bool) -> Size {
  require not line.has('\n')

  @unsaved.extend(line)
  @unsaved.push('\n')
  @line_count += 1
  if is_urgent { @urgent_numbers.push(@line_count) }
  @line_count
}

// Moves lines from memory to the file, if there are enough. If that fails, they stay in memory.
pub fn Archive.save(edit self) {
  if @unsaved.size < block_bytes { return }

  offset = if @blocks.last() is some(last) { last.offset + last.size } else { 0 }
  @file.write_at(offset, @unsaved)
  @blocks.push(Block { first_number: @first_unsaved, offset, size: @unsaved.size })
  @unsaved = []
  @first_unsaved = @line_count + 1
}

// Returns none if there's no line with that number.
pub fn Archive.line(self, number: Int) -> List<u8>? {
  if not (1 <= number <= @line_count) { return none }
  if number >= @first_unsaved { return nth_line(@unsaved, number - @first_unsaved) }

  block = @blocks[@blocks.partition_point(block => block.first_number <= number) - 1]
  bytes = @file.read_exact(block.offset, block.size) else fail @file.error(:changed)
  nth_line(bytes, number - block.first_number)
}

fn nth_line(bytes: [u8], index: Int) -> List<u8> {
  bytes.split('\n').get(index) else panic("a block has every line up to the next block's first")
}
