import system { FakeDisk }

with Fs, Disk, FileInfo, FileControl = FakeDisk.new()

fn Archive.line(self, number: Int) -> List<u8>? {
  [line] = try @lines(Span { first: number, last: number }) else panic("one line was asked for")
  line
}

type Step = short | empty | long | save | fill_disk | free_disk

test "every line reads back, even if the disk was full for a time" (steps: List<Step>) {
  var archive = Archive.create("/tmp"), added = List<Text>()
  for index, step in steps.first_items(30) {
    match step {
      :short => added.push("line {index}")
      :empty => added.push("")
      :long => added.push("{index}".pad_end(40_000))
      :save => archive.save() catch e { expect e.reason is :full }
      :fill_disk => Fs.free_bytes = 100
      :free_disk => Fs.free_bytes = 1 << 30
    }

    if step is :short | :empty | :long {
      expect archive.add(added[added.size - 1], is_urgent: false) == added.size
    }
  }

  for index, line in added { expect archive.line(index + 1) == line.bytes }
  expect archive.line(0) is none and archive.line(added.size + 1) is none

  // Several at once may lie in several blocks.
  for first in 1..=added.size by 3 {
    last = min(first + 7, added.size)
    expect archive.lines(Span { first, last })
      == added[first - 1..last].map(line => copy line.bytes)
  }
}

test "each line's message runs from one that continues nothing to just before the next" (
  later: List<Bool>,
) {
  continues = [false] + later
  var archive = Archive.create("/tmp")
  for flag in continues { _ = archive.add("", is_urgent: false, continues: flag) }

  for number in 1..=continues.size {
    var first = number, last = number
    while continues[first - 1] { first -= 1 }
    while continues.get(last) == true { last += 1 }
    expect archive.message_at(number) == Span { first, last }
  }
}

test "saved lines leave memory, and nothing is left on the disk" {
  var archive = Archive.create("/tmp")
  for number in 1..=3_000 {
    _ = archive.add("{number}".pad_start(100), is_urgent: number % 1_000 == 0)
    archive.save()
  }

  expect archive.unsaved.size < block_bytes and archive.blocks.size == 4
  expect archive.line(each(1, 649, 650, 3_000)) is some(line) and line.size == 100
  expect archive.urgent_numbers == [1_000, 2_000, 3_000]
  expect io.list_names("/tmp").is_empty()
}
