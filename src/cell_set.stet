// A set of positions whose memory goes by how many cells they're in, and not by how many windows.
//
// Each range of keys has a hash table, which is split in two when it fills. The tables are kept in
// the bitmaps that stretches use, so that neither has to free memory for the other.
import ./bitmaps { Bitmap, bytes_per_bitmap }
import ./layout { Cell, max_window_cells }
import ./radix
import ./window_set { WindowSet }

// A slot is two words of a bitmap: a key, and its members. It's free if it has none.
const slot_bits = 11
const slots = 1 << slot_bits
const max_entries = slots / 4 * 3

claim 2 * slots == max_window_cells

pub const bytes_per_table = bytes_per_bitmap + 64

// It has the keys from `first` up to the next table's.
type Table { first: u64, words: Bitmap, entries: Size = 0 }

// Cells that have few members share an entry with their neighbors, up to 2^`shared_bits` of them.
pub type CellSet {
  shared_bits: Int where 0 <= it <= 6,
  pub readonly max_tables: Size,
  tables: List<Table>,
  spare: List<Bitmap>,
  recent: Size = 0,  // the table that was last used
}
  claim @tables.size + @spare.size <= @max_tables

// It has at most `max_tables` bitmaps, and uses the `spare` ones before it makes any.
pub fn CellSet.new(cell_size: Size, max_tables: Size, take spare: List<Bitmap>) -> CellSet {
  require 1 <= cell_size <= 64, max_tables >= 1

  spare.truncate(max_tables)
  table = Table { first: 0, words: bitmaps.recycle(spare.pop()) }
  CellSet { shared_bits: 6 - u64(cell_size - 1).bit_width(), max_tables, tables: [table], spare }
}

// Returns about how many cells it can have, if they come in clusters.
pub fn CellSet.capacity(self) -> Int { (@max_tables * slots / 2) << @shared_bits }

// Adds a cell's positions, and returns those that are new. If it's full, it adds none.
pub inline fn CellSet.add(edit self, cell: Cell) -> u64? {
  key = cell.key >> @shared_bits
  shift = @shift_of(cell.key)
  @find_table(key)
  if @tables[@recent].entries == max_entries {
    if @tables.size == @max_tables { return none }
    @split()
    @find_table(key)
  }

  @tables[@recent].add(Cell { key, members: cell.members << shift }) >> shift
}

// Returns where a cell's members are in its entry.
inline fn CellSet.shift_of(self, key: u64) -> Int { Int((key <<% (6 - @shared_bits)) & 63) }

inline fn CellSet.find_table(edit self, key: u64) {
  is_later = @tables.get(@recent + 1) is some(next) and next.first <= key
  if is_later or key < @tables[@recent].first {
    @recent = @tables.partition_point(table => table.first <= key) - 1
  }
}

inline fn Table.add(edit self, entry: Cell) -> u64 {
  var slot = Int((entry.key *% 0x9e37_79b9_7f4a_7c15) >> (64 - slot_bits))
  while @words[2 * slot + 1] != 0 and @words[2 * slot] != entry.key { slot = (slot + 1) % slots }
  had = @words[2 * slot + 1]
  @words[2 * slot] = entry.key
  @words[2 * slot + 1] = had | entry.members
  @entries += Int(had == 0 and entry.members != 0)
  entry.members & ~had
}

fn Table.sorted_entries(self) -> List<Cell> {
  var entries =
    List.filled_by(slots, slot => Cell { key: @words[2 * slot], members: @words[2 * slot + 1] })
  entries.retain(entry => entry.members != 0)
  var spare = copy entries, set = WindowSet.new(max_window_cells - 1)
  _ = radix.sort_distinct(edit entries, edit spare, edit set)
  entries
}

fn CellSet.split(edit self) {
  require @tables.size < @max_tables

  edit lower = @tables[@recent]
  entries = lower.sorted_entries()
  half = entries.size / 2
  lower.words[..].fill(0)
  lower.entries = 0
  var upper = Table { first: entries[half].key, words: bitmaps.recycle(@spare.pop()) }
  for entry in entries[..half] { _ = lower.add(entry) }
  for entry in entries[half..] { _ = upper.add(entry) }
  @tables.insert(@recent + 1, upper)
}

// Visits its cells in ascending order.
pub inline fn CellSet.each_cell<E>(self, visit: fn(Cell) fails E) {
  width = 64 >> @shared_bits
  mask = u64.max_value() >> (64 - width)
  for table in @tables {
    for entry in table.sorted_entries() {
      var rest = entry.members
      while rest != 0 {
        place = rest.trailing_zeros() >> (6 - @shared_bits)
        members = (rest >> (place * width)) & mask
        visit(Cell { key: (entry.key << @shared_bits) | u64(place), members })
        rest -= members << (place * width)
      }
    }
  }
}

pub fn CellSet.into_bitmaps(take self) -> List<Bitmap> {
  var bitmaps = @spare.take()
  for table in take @tables { bitmaps.push(take table.words) }
  bitmaps
}
