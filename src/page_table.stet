// All that a touch has to know about a page, in four bits.
//
// Touches land all over a guest, so their speed depends on how much of this table is in the cache.
// It therefore doesn't say which frame a page has, which only a miss needs to know.
import masks
import ./pages { Page, Pages }

const entry_bits = 4
const entries_per_word = 8
pub const entries_per_line = 128  // In a line of the processor's cache.
const entry_mask: u32 = 0b1111

const touched_bit: u32 = 0b0001     // The workload has touched the page in this tick.
const referenced_bit: u32 = 0b0010  // For a page with no frame, this says that it's in swap.
const place_bits: u32 = 0b1100

// The places that a page can be in.
const no_frame: u32 = 0b0000
const in_host_swap: u32 = 0b0100
const watched: u32 = 0b1000  // A window has the page's real entry. See window.stet.
const in_memory: u32 = 0b1100

pub type Entry = distinct u32

inline fn Entry.bits(self) -> u32 { u32(self) }

pub const unused = Entry(no_frame)
pub const just_touched = Entry(in_memory | referenced_bit | touched_bit)

pub fn Entry.has_frame(self) -> Bool { @bits() & place_bits != no_frame }
pub fn Entry.is_in_host_swap(self) -> Bool { @bits() & place_bits == in_host_swap }
pub fn Entry.is_in_guest_swap(self) -> Bool { @bits() & ~touched_bit == no_frame | referenced_bit }
pub fn Entry.is_watched(self) -> Bool { @bits() & place_bits == watched }
pub fn Entry.is_in_memory(self) -> Bool { @bits() & place_bits == in_memory }
pub fn Entry.is_touched(self) -> Bool { @bits() & touched_bit != 0 }

// Only for a page that has a frame.
pub fn Entry.is_referenced(self) -> Bool { @bits() & referenced_bit != 0 }

pub fn Entry.unreferenced(self) -> Entry { Entry(@bits() & ~referenced_bit) }
pub fn Entry.freed(self) -> Entry { Entry(@bits() & touched_bit) }

// The clock's hand clears a page's reference, or swaps the page out if it has none.
pub fn Entry.passed_by_hand(self) -> Entry {
  kept = touched_bit | ((@bits() & referenced_bit) * (place_bits / referenced_bit))
  Entry((@bits() & kept) | (~@bits() & referenced_bit))
}

pub fn Entry.swapped_by_guest(self) -> Entry { Entry((@bits() & touched_bit) | referenced_bit) }

// The host also swaps free frames, and then these two change nothing.
pub fn Entry.swapped_by_host(self) -> Entry { Entry(@bits() & ~(in_memory ^ in_host_swap)) }

pub fn Entry.read_back_by_host(self) -> Entry {
  if @is_in_host_swap() { Entry(@bits() | in_memory) } else { self }
}

pub type PageTable { words: List<u32> }

pub fn PageTable.new(page_count: Pages) -> PageTable {
  PageTable { words: List.filled(page_count.ceil_div(entries_per_word), u32(0)) }
}

inline fn word_of(page: Page) -> Int { Int(u32(page) / entries_per_word) }
inline fn shift_of(page: Page) -> Int { Int(u32(page) % entries_per_word) * entry_bits }

pub inline fn PageTable.get(self, page: Page) -> Entry {
  Entry((@words[word_of(page)] >> shift_of(page)) & entry_mask)
}

pub inline fn PageTable.set(edit self, page: Page, entry: Entry) { @update(page, _ => entry) }

// Returns the entry that the page had.
pub inline fn PageTable.update(
  edit self,
  page: Page,
  change: fn(Entry) -> Entry,
) -> ignorable Entry {
  before = @get(page)
  @words[word_of(page)] ^= (before.bits() ^ change(before).bits()) << shift_of(page)
  before
}

// Records a touch that leaves the page in memory, and returns the entry that it had.
pub inline fn PageTable.mark_touched(edit self, page: Page) -> Entry {
  before = @get(page)
  @words[word_of(page)] |= just_touched.bits() << shift_of(page)
  before
}

// Makes every touch of the page a miss, and returns its real entry for the caller to keep.
pub inline fn PageTable.watch(edit self, page: Page) -> Entry { @update(page, _ => Entry(watched)) }

pub fn PageTable.prefetch_range(self, from: Pages, to: Pages) {
  for page in from..to by entries_per_line { @prefetch(Page(page)) }
}

pub const max_watched = 256

// Reads the entries of the first `count` pages, and maybe of a few more.
pub inline fn PageTable.get_all(
  self,
  pages: [Page; max_watched],
  count: Int,
  edit entries: [Entry; max_watched],
) {
  for at in 0..min(count, max_watched) by lanes {
    var row = [u32(0); lanes], words = [u32(0); lanes]
    for k in 0..lanes { row[k] = u32(pages[at + k]) }
    for k in 0..lanes { words[k] = @words[Int(row[k] / entries_per_word)] }
    for k in 0..lanes {
      words[k] = (words[k] >> Int(row[k] % entries_per_word * entry_bits)) & entry_mask
    }

    for k in 0..lanes { entries[at + k] = Entry(words[k]) }
  }
}

// Changes each of the first `count` pages from having its entry to being watched, or back.
pub inline fn PageTable.toggle_watch(
  edit self,
  pages: [Page; max_watched],
  entries: [Entry; max_watched],
  count: Int,
) {
  var indexes = [u32(0); max_watched], flips = [u32(0); max_watched]
  for at in 0..min(count, max_watched) by lanes {
    var row = [u32(0); lanes], bits = [u32(0); lanes]
    for k in 0..lanes { row[k] = u32(pages[at + k]) }
    for k in 0..lanes { bits[k] = entries[at + k].bits() }
    for k in 0..lanes {
      bits[k] = (bits[k] ^ watched) << Int(row[k] % entries_per_word * entry_bits)
    }

    for k in 0..lanes { indexes[at + k] = row[k] / entries_per_word }
    for k in 0..lanes { flips[at + k] = bits[k] }
  }

  for at in 0..min(count, max_watched) { @words[indexes[at]] ^= flips[at] }
}

pub inline fn PageTable.prefetch(self, page: Page) { @words.prefetch(word_of(page)) }

const lanes = 16
const rows = 4
pub const group_size = rows * lanes

type Rows = [[u32; lanes]; rows]

// What the table said about a group of touches.
pub type Lookup {
  indexes: Rows,
  words: Rows,
  places: Rows,
  marks: Rows,               // What each touch adds to its word, which for a miss is nothing.
  pub readonly misses: u64,  // A bit for each touch whose page isn't plainly in memory.
}

pub inline fn PageTable.look_up(self, group: [Page]) -> Lookup {
  require group.size == group_size

  var indexes = [[u32(0); lanes]; rows]
  var words = indexes
  var places = indexes
  var marks = indexes
  var misses: u64 = 0
  for row in 0..rows {
    var pages = [u32(0); lanes]
    for k in 0..lanes { pages[k] = u32(group[row * lanes + k]) }
    for k in 0..lanes { indexes[row][k] = pages[k] / entries_per_word }
    for k in 0..lanes { words[row][k] = @words[Int(indexes[row][k])] }
    for k in 0..lanes {
      shift = Int(pages[k] % entries_per_word * entry_bits)
      places[row][k] = (words[row][k] >> shift) & place_bits
      marks[row][k] = if places[row][k] == in_memory {
        (referenced_bit | touched_bit) << shift
      } else {
        0
      }
    }

    misses |= u64(masks.bitmask_x16(k => marks[row][k] == 0)) << (row * lanes)
  }

  Lookup { indexes, words, places, marks, misses }
}

// A bit for each touch whose page is watched.
pub inline fn Lookup.watched(self) -> u64 {
  var found: u64 = 0
  for row in 0..rows {
    found |= u64(masks.bitmask_x16(k => @places[row][k] == watched)) << (row * lanes)
  }

  found
}

// Forgets the touches from `end` on.
pub inline fn Lookup.truncate(edit self, end: Int) {
  require 0 <= end < group_size

  @misses &= (u64(1) << end) - 1
  for row in 0..rows {
    for k in 0..lanes {
      @marks[row][k] = if u32(row * lanes + k) < u32(end) { @marks[row][k] } else { 0 }
    }
  }
}

// Does all of the group's touches but its misses. The table mustn't have changed since the lookup.
pub inline fn PageTable.mark_hits(edit self, group: [Page], lookup: Lookup) {
  require group.size == group_size

  for row in 0..rows {
    var marked = [u32(0); lanes]
    for k in 0..lanes { marked[k] = lookup.words[row][k] | lookup.marks[row][k] }
    for k in 0..lanes { @words[Int(lookup.indexes[row][k])] = marked[k] }
  }

  // Where several touches share a word, only the last one's mark has been kept.
  // In this order and form, the compiler reads them back with gathers.
  var lost: u64 = 0
  for row in reverse 0..rows {
    var missing = [u32(0); lanes]
    for k in 0..lanes { missing[k] = @words[word_of(group[row * lanes + k])] }
    for k in 0..lanes { missing[k] = lookup.marks[row][k] & ~missing[k] }
    lost |= u64(masks.bitmask_x16(k => missing[k] != 0)) << (row * lanes)
  }

  while lost != 0 {
    page = group[masks.first_set_bit(lost)]
    @words[word_of(page)] |= (referenced_bit | touched_bit) << shift_of(page)
    lost = masks.clear_first_set_bit(lost)
  }
}

// These two forget which pages were touched, and return how many. They work in whole words, so
// they may cover some neighbors as well.
pub simd fn PageTable.clear_touched_range(edit self, from: Pages, to: Pages) -> Int {
  var count: u32 = 0
  for edit word in @words[from / entries_per_word..to.ceil_div(entries_per_word)] {
    count += clear_touched(edit word)
  }

  count
}

pub fn PageTable.clear_touched_pages(edit self, pages: [Page]) -> Int {
  var count = 0
  for page in pages { count += clear_touched(edit @words[word_of(page)]) }
  count
}

inline fn clear_touched(edit word: u32) -> u32 {
  every_entry: u32 = 0x1111_1111
  touched = word & (every_entry * touched_bit)
  word ^= touched
  (touched *% every_entry) >> 28  // The product adds up all eight entries in its top one.
}
