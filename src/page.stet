// A page stores cells in ascending order, with the differences between their keys, which mostly
// take one byte each. All its cells' members take the same number of bytes, its width.
//
//     checksum (4 bytes) | first key (8) | last key (8) | width (1) | members | difference (LEB128) |
//     members | difference | ... | members | zeros
//
// Every page has the same size and stands alone, so a file of them can be searched with no index.
import crc
import ./layout { Cell }

pub const size = 1024

const first_at = 4
const last_at = 12
const width_at = 20
const header_size = 21

// A difference takes up to 10 bytes, and members are always stored and loaded as 8.
const max_cell_bytes = 18

pub type Width = Int where 1 <= it <= 8

// A key of a page, and where its members are.
pub type Place { pub readonly key: u64, at: Size }

pub fn width_for(cell_size: Int) -> Width { Width(cell_size.ceil_div(8)) }

// Starts a page of zeros with its first cell, and returns how many of its bytes are then used.
pub fn begin(edit page: [u8], width: Width, cell: Cell) -> Size {
  require page.size == size

  page.store_le64(first_at, cell.key)
  page.store_le64(last_at, cell.key)
  page[width_at] = u8(width)
  page.store_le64(header_size, cell.members)
  header_size + width
}

// Adds as many of the ascending cells as fit, and returns how many that is.
pub simd fn extend(edit page: [u8], edit used: Size, cells: [Cell]) -> Size {
  require page.size == size

  width = Width(Int(page[width_at]))
  var at = used, key = last_key(page), count: Size = 0
  while count < cells.size and at <= size - max_cell_bytes {
    cell = cells[count]
    difference = cell.key - key
    if difference < 0x80 {
      page[at] = u8(difference)
      page.store_le64(at + 1, cell.members)
      at += 1 + width
    } else {
      end = put_long_difference(edit page, at, difference)
      page.store_le64(end, cell.members)
      at = end + width
    }

    key = cell.key
    count += 1
  }

  page.store_le64(last_at, key)
  used = at
  count
}

// Returns where the difference ends.
inline fn put_long_difference(edit page: [u8], start: Size, difference: u64) -> Size {
  var at = start, rest = difference
  while rest >= 0x80 {
    page[at] = u8.wrap(rest) | 0x80
    rest >>= 7
    at += 1
  }

  page[at] = u8(rest)
  at + 1
}

// The `salt` goes into the checksum, so that a page isn't accepted in another's place.
pub fn seal(edit page: [u8], salt: u32) {
  require page.size == size

  page.store_le32(0, crc.crc32(salt, page[first_at..]))
}

// A page from a file has to pass this before it's read.
pub fn is_intact(page: [u8], salt: u32) -> Bool {
  page.size == size and page.load_le32(0) == crc.crc32(salt, page[first_at..])
}

pub fn start(page: [u8]) -> Place { Place { key: page.load_le64(first_at), at: header_size } }

pub fn last_key(page: [u8]) -> u64 { page.load_le64(last_at) }

// Visits the cells from `place` through the key `limit`. Returns the place of the next cell, or
// none if the page has no more.
//
// A caller that waits for files keeps its variables in memory, so it shouldn't inline this loop.
pub simd fn visit_through(page: [u8], place: Place, limit: u64, visit: fn(Cell)) -> Place? {
  decode(page, place, limit, visit)
}

// The same, but it puts the cells in `out` from `count` on, and adds them to `count`.
pub simd fn read_through(
  page: [u8],
  place: Place,
  limit: u64,
  edit out: [Cell],
  edit count: Size,
) -> Place? {
  var next = count
  rest = decode(page, place, limit, cell => {
    out[next] = cell
    next += 1
  })

  count = next
  rest
}

inline fn decode(page: [u8], place: Place, limit: u64, visit: fn(Cell)) -> Place? {
  require page.size == size

  last = last_key(page)
  width = Width(Int(page[width_at]))
  mask = u64.max_value() >> (64 - 8 * width)
  var key = place.key, at = place.at
  end = if limit < last { limit + 1 } else { last }
  while key < end {
    if at > size - 9 { panic("another cell follows this one") }
    visit(Cell { key, members: page.load_le64(at) & mask })
    at += width
    key += read_difference(page, edit at)
  }

  if key > limit { return Place { key, at } }
  visit(Cell { key, members: page.load_le64(at) & mask })
  none
}

// Visits the words of a page that the first version wrote. It has no width and no members, and each
// key is a whole position.
pub fn each_old_word<E>(page: [u8], visit: fn(u64) fails E) {
  var word = page.load_le64(first_at), at: Size = width_at
  visit(word)
  while word != last_key(page) {
    word += read_difference(page, edit at)
    visit(word)
  }
}

inline fn read_difference(page: [u8], edit at: Size) -> u64 {
  var byte = page[at]
  at += 1
  if byte < 0x80 { return u64(byte) }
  var difference = u64(byte & 0x7f), shift = 0
  while byte >= 0x80 {
    byte = page[at]
    at += 1
    shift += 7
    difference |= u64(byte & 0x7f) << shift
  }

  difference
}
