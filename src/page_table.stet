// All that a touch has to know about a page, in four bits.
//
// Touches land all over a guest, so their speed depends on how much of this table is in the cache.
// It therefore doesn't say which frame a page has, which only a miss needs to know.
import ./pages { Page, Pages }

const entry_bits = 4
const entries_per_word = 8
const entry_mask: u32 = 0b1111

const touched_bit: u32 = 0b0001     // The workload has touched the page in this tick.
const referenced_bit: u32 = 0b0010  // For a page with no frame, this says that it's in swap.
const place_bits: u32 = 0b1100

// The places that a page can be in.
const no_frame: u32 = 0b0000
const in_host_swap: u32 = 0b0100
const in_memory: u32 = 0b1100

pub type Entry { bits: u32 } where bits <= entry_mask

pub const just_touched = Entry { bits: in_memory | referenced_bit | touched_bit }

pub fn Entry.has_frame(self) -> Bool { @bits & place_bits != no_frame }
pub fn Entry.is_in_host_swap(self) -> Bool { @bits & place_bits == in_host_swap }
pub fn Entry.is_in_guest_swap(self) -> Bool { @bits & ~touched_bit == no_frame | referenced_bit }
pub fn Entry.is_touched(self) -> Bool { @bits & touched_bit != 0 }

// Only for a page that has a frame.
pub fn Entry.is_referenced(self) -> Bool { @bits & referenced_bit != 0 }

pub fn Entry.unreferenced(self) -> Entry { Entry { bits: @bits & ~referenced_bit } }
pub fn Entry.freed(self) -> Entry { Entry { bits: @bits & touched_bit } }

pub fn Entry.swapped_by_guest(self) -> Entry {
  Entry { bits: (@bits & touched_bit) | referenced_bit }
}

// The host also swaps free frames, and then these two change nothing.
pub fn Entry.swapped_by_host(self) -> Entry { Entry { bits: @bits & ~(in_memory ^ in_host_swap) } }

pub fn Entry.read_back_by_host(self) -> Entry {
  if @is_in_host_swap() { Entry { bits: @bits | in_memory } } else { self }
}

pub type PageTable { words: List<u32> }

pub fn PageTable.new(page_count: Pages) -> PageTable {
  PageTable { words: List.filled(page_count.ceil_div(entries_per_word), u32(0)) }
}

inline fn word_of(page: Page) -> Int { Int(u32(page) / entries_per_word) }
inline fn shift_of(page: Page) -> Int { Int(u32(page) % entries_per_word) * entry_bits }

pub inline fn PageTable.get(self, page: Page) -> Entry {
  Entry { bits: (@words[word_of(page)] >> shift_of(page)) & entry_mask }
}

pub inline fn PageTable.set(edit self, page: Page, entry: Entry) { @update(page, _ => entry) }

// Returns the entry that the page had.
pub inline fn PageTable.update(
  edit self,
  page: Page,
  change: fn(Entry) -> Entry,
) -> ignorable Entry {
  before = @get(page)
  @words[word_of(page)] ^= (before.bits ^ change(before).bits) << shift_of(page)
  before
}

pub inline fn PageTable.prefetch(self, page: Page) { @words.prefetch(word_of(page)) }

// These two forget which pages were touched, and return how many. They work in whole words, so
// they may cover some neighbors as well.
pub simd fn PageTable.clear_touched_range(edit self, from: Pages, to: Pages) -> Int {
  var count: u32 = 0
  for edit word in @words[from / entries_per_word..to.ceil_div(entries_per_word)] {
    count += clear_touched(edit word)
  }

  count
}

pub fn PageTable.clear_touched_pages(edit self, pages: [Page]) -> Int {
  var count = 0
  for page in pages { count += clear_touched(edit @words[word_of(page)]) }
  count
}

inline fn clear_touched(edit word: u32) -> u32 {
  every_entry: u32 = 0x1111_1111
  touched = word & (every_entry * touched_bit)
  word ^= touched
  (touched *% every_entry) >> 28  // The product adds up all eight entries in its top one.
}
