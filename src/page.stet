// A page stores cells in ascending order, with the differences between their keys, which mostly
// take one byte each. All its cells' members take the same number of bytes, its width.
//
//     checksum (4 bytes) | first key (8) | last key (8) | width (1) | members | difference (LEB128) |
//     members | difference | ... | members | zeros
//
// Every page has the same size and stands alone, so a file of them can be searched with no index.
part proofs/page

import crc
import ./layout { Cell, is_ascending }

pub const size = 1024

const first_at = 4
const last_at = 12
const width_at = 20
const header_size = 21

// A difference takes up to 10 bytes, and members are always stored and loaded as 8.
const max_cell_bytes = 18

pub type Width = Int where 1 <= it <= 8

// A key of a page, and where its members are.
pub type Place { pub readonly key: u64, at: Size }

pub fn width_for(cell_size: Int) -> Width {
  claim cell_size <= 8 * result

  Width(cell_size.ceil_div(8))
}

// Whatever `begin` and `extend` have written is what the readers find, even after `seal`.
pub proof fn a_page_reads_back(page: [u8], used: Size, cells: [Cell], sealed: [u8]) {
  require holds(page, used, cells), sealed.size == size, sealed[first_at..] == page[first_at..]

  claim cells_from(sealed, Int(first_key_of(sealed)), header_size) == cells

  the_rest_reads_back(sealed, used, cells, 0)
}

// Starts a page of zeros with its first cell, and returns how many of its bytes are then used.
pub fn begin(edit page: [u8], width: Width, cell: Cell) -> Size {
  require page.size == size

  claim page[width_at] == width
  claim if fits(cell.members, width) { holds(page, result, [cell]) }

  page.store_le64(first_at, cell.key)
  page.store_le64(last_at, cell.key)
  page[width_at] = u8(width)
  page.store_le64(header_size, cell.members)
  header_size + width
}

// Adds as many of the ascending cells as fit, and returns how many that is.
pub simd fn extend(edit page: [u8], edit used: Size, cells: [Cell]) -> Size {
  require page.size == size

  claim result <= cells.size
  claim every earlier: List<Cell> {
    if holds(old page, old used, earlier) and may_follow(cells, earlier, old page[width_at]) {
      holds(page, used, earlier + cells[..result])
    }
  }

  width = Width(Int(page[width_at]))
  var at = used, key = last_key(page), count: Size = 0
  while count < cells.size and at <= size - max_cell_bytes {
    invariant every earlier: List<Cell> {
      if holds(old page, used, earlier) and may_follow(cells, earlier, width) {
        is_filling(page, at, key, earlier + cells[..count], width)
      }
    }

    cell = cells[count]
    difference = cell.key - key
    spec was = page
    spec was_at = at
    if difference < 0x80 {
      page[at] = u8(difference)
      page.store_le64(at + 1, cell.members)
      at += 1 + width
    } else {
      end = put_long_difference(edit page, at, difference)
      page.store_le64(end, cell.members)
      at = end + width
    }

    prove every earlier: List<Cell> {
      if holds(old page, used, earlier) and may_follow(cells, earlier, width) {
        is_filling(page, at, cell.key, earlier + cells[..count + 1], width)
      }
    } by {
      a_cell_is_added(was, was_at, key, earlier + cells[..count], width, cell, page, at)
    }

    key = cell.key
    count += 1
  }

  spec filled = page
  page.store_le64(last_at, key)
  prove every earlier: List<Cell> {
    if holds(old page, used, earlier) and may_follow(cells, earlier, width) {
      holds(page, at, earlier + cells[..count])
    }
  } by {
    a_page_is_filled(filled, at, key, earlier + cells[..count], width, page)
  }

  used = at
  count
}

// Returns where the difference ends.
inline fn put_long_difference(edit page: [u8], start: Size, difference: u64) -> Size {
  claim start < result <= min(start + 10, page.size)
  claim page[..start] == (old page)[..start] and page[start..result] == leb128(difference)

  var at = start, rest = difference
  while rest >= 0x80 {
    invariant start <= at <= start + 9 and rest <= u64.max_value() >> (7 * (at - start))
    invariant at == start or at <= page.size
    invariant every i in 0..min(start, page.size) { page[i] == (old page)[i] }
    invariant (if at == start { [] } else { page[start..at] }) + leb128(rest) == leb128(difference)

    page[at] = u8.wrap(rest) | 0x80
    rest >>= 7
    at += 1
  }

  page[at] = u8(rest)
  at + 1
}

// The `salt` goes into the checksum, so that a page isn't accepted in another's place.
pub fn seal(edit page: [u8], salt: u32) {
  require page.size == size

  claim page[first_at..] == (old page)[first_at..]

  page.store_le32(0, crc.crc32(salt, page[first_at..]))
}

// A page from a file has to pass this before it's read.
pub fn is_intact(page: [u8], salt: u32) -> Bool {
  page.size == size and page.load_le32(0) == crc.crc32(salt, page[first_at..])
}

pub fn start(page: [u8]) -> Place {
  claim result.key == first_key_of(page) and result.at == header_size

  Place { key: page.load_le64(first_at), at: header_size }
}

pub fn last_key(page: [u8]) -> u64 { page.load_le64(last_at) }

// Visits the cells from `place` through the key `limit`. Returns the place of the next cell, or
// none if the page has no more.
//
// A caller that waits for files keeps its variables in memory, so it shouldn't inline this loop.
pub simd fn visit_through(page: [u8], place: Place, limit: u64, visit: fn(Cell)) -> Place? {
  decode(page, place, limit, visit)
}

// The same, but it puts the cells in `out` from `count` on, and adds them to `count`.
pub simd fn read_through(
  page: [u8],
  place: Place,
  limit: u64,
  edit out: [Cell],
  edit count: Size,
) -> Place? {
  var next = count
  rest = decode(page, place, limit, cell => {
    out[next] = cell
    next += 1
  })

  count = next
  rest
}

inline fn decode(page: [u8], place: Place, limit: u64, visit: fn(Cell)) -> Place? {
  require page.size == size

  // It visits the cells from `place` on, each in its turn, and stops at the first past the limit.
  spec cells = cells_from(page, place.key, place.at)
  claim before visit_cell(cell, _) {
    cells.get(visit_cell.calls.size) == cell and cell.key <= limit
  }

  claim if result is some(next) {
    next.key > limit and cells_from(page, next.key, next.at) == cells[visit_cell.calls.size..]
  } else {
    visit_cell.calls.size == cells.size
  }

  last = last_key(page)
  width = Width(Int(page[width_at]))
  mask = u64.max_value() >> (64 - 8 * width)
  var key = place.key, at = place.at
  end = if limit < last { limit + 1 } else { last }
  while key < end {
    invariant visit_cell.calls.size <= cells.size
      and cells_from(page, key, at) == cells[visit_cell.calls.size..]

    if at > size - 9 { panic("another cell follows this one") }
    prove cells_from(page, key, at)[0] == Cell { key, members: page.load_le64(at) & mask }
    visit_cell(Cell { key, members: page.load_le64(at) & mask }, visit)
    at += width
    key += read_difference(page, edit at)
  }

  if key > limit { return Place { key, at } }
  visit_cell(Cell { key, members: page.load_le64(at) & mask }, visit)
  none
}

// A claim can count the calls of a function, but not those of a closure.
inline fn visit_cell(cell: Cell, visit: fn(Cell)) { visit(cell) }

inline fn read_difference(page: [u8], edit at: Size) -> u64 {
  claim result == number_at(page, old at) and at == number_end(page, old at)

  var byte = page[at]
  at += 1
  if byte < 0x80 { return u64(byte) }
  var difference = u64(byte & 0x7f), shift = 0
  while byte >= 0x80 {
    invariant 0 <= shift <= 63 and shift % 7 == 0 and Int(difference) < 1 << (shift + 7)
    invariant number_at(page, old at)
      == difference + if byte >= 0x80 { number_at(page, at) << (shift + 7) } else { 0 }
    invariant number_end(page, old at) == if byte >= 0x80 { number_end(page, at) } else { at }

    byte = page[at]
    at += 1
    shift += 7
    proof seven_more_bits(difference, byte, shift, number_at(page, at))
    difference |= u64(byte & 0x7f) << shift
  }

  difference
}
