import crc
import system { FakeDisk }

with Fs, Disk, FileInfo, FileControl = FakeDisk.new()

fn written(blocks: [List<u8>]) -> Mark {
  io.save("file", "")
  var journal = Journal.open(".", "file", create: false), mark = Mark {}
  for block in blocks {
    var bytes = copy block
    append(edit journal, edit mark, edit bytes)
  }

  mark
}

// Returns the blocks from the last back, and whether it stopped at damage.
fn read_all_back(end: Mark) -> (List<List<u8>>, Bool) {
  file = io.open("file")
  var mark = end, found = List<List<u8>>()
  while mark.size > 0 {
    found.push(read_back(file, "file", edit mark) catch Damaged { .. } { return (found, true) })
  }

  (found, false)
}

test "blocks read back in reverse, and the mark covers the whole file" (blocks: List<List<u8>>) {
  all = blocks + [List.filled(each(0, max_size), u8(7))]
  mark = written(all)
  expect read_all_back(mark) == (all.reversed(), false)
  expect mark == Mark { size: io.read("file").size, checksum: crc.crc32(0, io.read("file")) }
}

test "a change or a cut anywhere is found before a wrong block is returned" {
  blocks: List<List<u8>> = [[1, 2, 3], [], [4, 5]]
  mark = written(blocks)
  whole = io.read("file")
  for at in 0..whole.size {
    for bit in 0..9 {
      var harmed = copy whole
      if bit < 8 { harmed[at] ^= u8(1) << bit } else { harmed.truncate(at) }
      io.save("file", harmed)
      (found, is_damaged) = read_all_back(mark)
      expect is_damaged and found == blocks.reversed()[..found.size]
    }
  }
}

test "a block from another file is refused, though it has the same size and place" {
  _ = written([[9], [2]])
  other = io.read("file")
  mark = written([[1], [2]])
  own = io.read("file")
  io.save("file", each(other, concat([other[..13], own[13..]]), concat([own[..13], other[13..]])))
  expect read_all_back(mark).1
}
