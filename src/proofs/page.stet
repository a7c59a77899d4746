// The format of a page as its writers and its readers see it, and why the two agree.
part of page

spec fn leb128(number: Int) -> [u8] {
  claim result.size >= 1

  if number < 128 {
    [u8.wrap(number)]
  } else {
    [u8.wrap(number % 128 + 128)] + leb128(number / 128)
  }
}

spec fn member_bytes(members: u64, width: Int) -> [u8] { members.le_bytes()[..width.clamp(1, 8)] }

spec fn mask_of(width: Int) -> u64 { u64.max_value() >> (64 - 8 * width.clamp(1, 8)) }
spec fn fits(members: u64, width: Int) -> Bool { members & ~mask_of(width) == 0 }

// What follows the header.
spec fn body(cells: [Cell], width: Int) -> [u8] {
  last = cells.last() else return []
  earlier = cells[..cells.size - 1]
  previous = earlier.last() else return member_bytes(last.members, width)
  body(earlier, width) + leb128(last.key - previous.key) + member_bytes(last.members, width)
}

spec fn word_at(page: [u8], at: Int) -> u64 {
  if 0 <= at <= page.size - 8 { page.load_le64(at) } else { 0 }
}

spec fn first_key_of(page: [u8]) -> u64 { word_at(page, first_at) }

// Whether a page has been filled with these cells.
spec fn holds(page: [u8], used: Int, cells: [Cell]) -> Bool {
  page.size == size and is_filling(page, used, word_at(page, last_at), cells, Int(page[width_at]))
}

// The same, while the last key is still in a variable.
spec fn is_filling(page: [u8], used: Int, last: u64, cells: [Cell], width: Int) -> Bool {
  page.size == size
    and 1 <= width <= 8
    and page[width_at] == width
    and header_size + width <= used <= size - 8 + width
    and cells.size > 0
    and cells[0].key == first_key_of(page)
    and cells[cells.size - 1].key == last
    and page[header_size..used] == body(cells, width)
    and is_ascending(cells)
    and every cell in cells { fits(cell.members, width) }
}

// Whether the keys go on ascending, and the members fit.
spec fn may_follow(cells: [Cell], earlier: [Cell], width: Int) -> Bool {
  is_ascending(earlier + cells) and every cell in cells { fits(cell.members, width) }
}

spec fn number_at(page: [u8], at: Int) -> Int {
  decreases max(page.size - at, 0)
  claim result >= 0

  byte = page.get(at) else return 0
  if byte < 128 { Int(byte) } else { byte - 128 + 128 * number_at(page, at + 1) }
}

spec fn number_end(page: [u8], at: Int) -> Int {
  decreases max(page.size - at, 0)
  claim result > at

  if page.get(at) is some(byte) and byte >= 128 { number_end(page, at + 1) } else { at + 1 }
}

// The cells of a page, from the one with this key, whose members are at `at`.
spec fn cells_from(page: [u8], key: Int, at: Int) -> [Cell] {
  decreases max(size - at, 0)

  if page.size != size or not 0 <= key <= u64.max_value() { return [] }
  width = Int(page[width_at])
  cell = Cell { key: u64(key), members: word_at(page, at) & mask_of(width) }
  if key >= word_at(page, last_at) or at >= size { return [cell] }
  [cell] + cells_from(page, key + number_at(page, at + width), number_end(page, at + width))
}

proof fn seven_more_bits(difference: u64, byte: u8, shift: Int, rest: Int) {
  require 0 <= shift <= 70, shift % 7 == 0, Int(difference) < 1 << shift, rest >= 0

  spec low = Int(byte & 0x7f)
  claim if shift < 64 and low << shift <= u64.max_value() {
    difference | (u64(low) << shift) == difference + (low << shift)
      and difference + (low << shift) < 1 << (shift + 7)
  }

  claim (low + 128 * rest) << shift == (low << shift) + (rest << (shift + 7))
}

proof fn a_cell_is_added(
  was: [u8],
  was_used: Int,
  last: u64,
  cells: [Cell],
  width: Int,
  cell: Cell,
  page: [u8],
  used: Int,
) {
  require is_filling(was, was_used, last, cells, width), last < cell.key, fits(cell.members, width)
  require page.size == size,
    was_used <= used - width <= size - 8,
    page[..was_used] == was[..was_used]
  require page[was_used..used - width] == leb128(cell.key - last),
    page[used - width..used] == member_bytes(cell.members, width)

  claim is_filling(page, used, cell.key, cells + [cell], width)
}

proof fn a_page_is_filled(was: [u8], used: Int, last: u64, cells: [Cell], width: Int, page: [u8]) {
  require is_filling(was, used, last, cells, width),
    page.size == size,
    word_at(page, last_at) == last
  require page[..last_at] == was[..last_at], page[width_at..] == was[width_at..]

  claim holds(page, used, cells)
}

proof fn a_number_reads_back(page: [u8], at: Int, number: Int) {
  require 0 <= at,
    0 <= number,
    at + leb128(number).size <= page.size,
    page[at..at + leb128(number).size] == leb128(number)
  decreases number

  claim number_at(page, at) == number and number_end(page, at) == at + leb128(number).size

  if number >= 128 { a_number_reads_back(page, at + 1, number / 128) }
}

proof fn members_read_back(page: [u8], at: Int, members: u64, width: Int) {
  require 0 <= at <= page.size - 8, 1 <= width <= 8, fits(members, width)
  require page[at..at + width] == member_bytes(members, width)

  claim page.load_le64(at) & mask_of(width) == members
}

proof fn the_body_grows(cells: [Cell], width: Int, count: Int) {
  require 0 <= count <= cells.size
  decreases cells.size

  claim body(cells[..count], width).is_prefix_of(body(cells, width))

  if count < cells.size { the_body_grows(cells[..cells.size - 1], width, count) }
}

// Where the members of one of the cells are.
spec fn place_of(cells: [Cell], width: Int, index: Int) -> Int {
  header_size + body(cells[..(index + 1).clamp(0, cells.size)], width).size - width
}

proof fn where_a_cell_is(page: [u8], used: Int, cells: [Cell], index: Int) {
  require holds(page, used, cells), 0 <= index < cells.size

  spec width = Int(page[width_at])
  spec at = place_of(cells, width, index)
  claim header_size <= at <= size - 8
    and page[at..at + width] == member_bytes(cells[index].members, width)
  claim if index > 0 {
    start = place_of(cells, width, index - 1) + width
    header_size <= start <= at
      and page[start..at] == leb128(cells[index].key - cells[index - 1].key)
  }

  the_body_grows(cells, width, index + 1)
}

proof fn the_rest_reads_back(page: [u8], used: Int, cells: [Cell], index: Int) {
  require holds(page, used, cells), 0 <= index < cells.size
  decreases cells.size - index

  spec width = Int(page[width_at])
  spec at = place_of(cells, width, index)
  claim cells_from(page, cells[index].key, at) == cells[index..]

  where_a_cell_is(page, used, cells, index)
  members_read_back(page, at, cells[index].members, width)
  if index + 1 < cells.size {
    where_a_cell_is(page, used, cells, index + 1)
    a_number_reads_back(page, at + width, cells[index + 1].key - cells[index].key)
    the_rest_reads_back(page, used, cells, index + 1)
  }
}
