// A page stores ascending words as the differences between them, which mostly take one byte each.
//
//     checksum (4 bytes) | first word (8) | last word (8) | differences (LEB128) | zeros
//
// Every page has the same size and stands alone, so a file of them can be searched with no index.
import crc

pub const size = 1024

const first_at = 4
const last_at = 12
const header_size = 20
const max_difference_size = 10

pub const max_words = size - header_size + 1

// A word of a page, and where the difference to the next one starts.
pub type Place { pub readonly word: u64, at: Size }

// Writes as many of the ascending words as fit, and returns how many that is. The `salt` goes into
// the checksum, so that a page isn't accepted in another's place.
pub fn fill(edit page: [u8], words: [u64], salt: u32) -> Size {
  require page.size == size, words.size > 0

  var at = header_size, count: Size = 1
  while count < words.size and at <= size - max_difference_size {
    var difference = words[count] - words[count - 1]
    while difference >= 0x80 {
      page[at] = u8.wrap(difference) | 0x80
      difference >>= 7
      at += 1
    }

    page[at] = u8(difference)
    at += 1
    count += 1
  }

  page[at..].fill(0)
  page.store_le64(first_at, words[0])
  page.store_le64(last_at, words[count - 1])
  page.store_le32(0, crc.crc32(salt, page[first_at..]))
  count
}

// The functions after this one are only for a page that has passed it.
pub fn is_intact(page: [u8], salt: u32) -> Bool {
  page.size == size and page.load_le32(0) == crc.crc32(salt, page[first_at..])
}

pub fn start(page: [u8]) -> Place { Place { word: page.load_le64(first_at), at: header_size } }

pub fn last_word(page: [u8]) -> u64 { page.load_le64(last_at) }

// Visits the words from `place` through `limit`. Returns the place of the next word, or none if the
// page has no more.
pub inline fn visit_through(page: [u8], place: Place, limit: u64, visit: fn(u64)) -> Place? {
  last = last_word(page)
  var word = place.word, at = place.at
  while word <= limit {
    visit(word)
    if word == last { return none }
    word += read_difference(page, edit at)
  }

  Place { word, at }
}

inline fn read_difference(page: [u8], edit at: Size) -> u64 {
  var byte = page[at], difference = u64(byte & 0x7f), shift = 0
  at += 1
  while byte >= 0x80 {
    byte = page[at]
    at += 1
    shift += 7
    difference |= u64(byte & 0x7f) << shift
  }

  difference
}
