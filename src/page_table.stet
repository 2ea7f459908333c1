// All that a touch has to know about a page, in four bits.
//
// Touches land all over a guest, so their speed depends on how much of this table is in the cache.
// It therefore doesn't say which frame a page has, which only a miss needs to know.
part proofs/page_table

import masks
import ./pages { Page, Pages }
import ./range { Range }

const entry_bits = 4
const entries_per_word = 8
pub const entries_per_line = 128  // In a line of the processor's cache.
const entry_mask: u32 = 0b1111

const touched_bit: u32 = 0b0001     // The workload has touched the page in this tick.
const referenced_bit: u32 = 0b0010  // For a page with no frame, this says that it's in swap.
const place_bits: u32 = 0b1100

// The places that a page can be in.
const no_frame: u32 = 0b0000
const in_host_swap: u32 = 0b0100
const watched: u32 = 0b1000  // A window has the page's real entry. See window.stet.
const in_memory: u32 = 0b1100

pub type Entry = distinct u32

inline fn Entry.bits(self) -> u32 { u32(self) }

// What an entry means, apart from how recently the page was used. Other modules' claims use this.
pub type Place = nowhere | guest_swap | host_swap | window | memory

pub spec fn Entry.place(self) -> Place {
  opaque
  place = @bits() & place_bits
  if place == in_memory { return :memory }
  if place == watched { return :window }
  if place == in_host_swap { return :host_swap }
  if @bits() & referenced_bit != 0 { :guest_swap } else { :nowhere }
}

pub spec fn Entry.fits(self) -> Bool { @bits() <= entry_mask }

pub const unused = Entry(no_frame)
pub const while_watched = Entry(watched)
pub const just_touched = Entry(in_memory | referenced_bit | touched_bit)

pub fn Entry.has_frame(self) -> Bool {
  claim result == (@place() is not :nowhere | :guest_swap)

  @bits() & place_bits != no_frame
}

pub fn Entry.is_in_host_swap(self) -> Bool {
  claim result == (@place() is :host_swap)

  @bits() & place_bits == in_host_swap
}

pub fn Entry.is_in_guest_swap(self) -> Bool {
  claim if @fits() { result == (@place() is :guest_swap) }

  @bits() & ~touched_bit == no_frame | referenced_bit
}

pub fn Entry.is_watched(self) -> Bool {
  claim result == (@place() is :window)

  @bits() & place_bits == watched
}

pub fn Entry.is_in_memory(self) -> Bool {
  claim result == (@place() is :memory)

  @bits() & place_bits == in_memory
}

pub fn Entry.is_touched(self) -> Bool { @bits() & touched_bit != 0 }

// Only for a page that has a frame.
pub fn Entry.is_referenced(self) -> Bool { @bits() & referenced_bit != 0 }

pub fn Entry.unreferenced(self) -> Entry {
  claim if @fits() and @has_frame() { result.fits() and result.place() == @place() }

  Entry(@bits() & ~referenced_bit)
}

pub fn Entry.freed(self) -> Entry {
  claim result.fits() and result.place() is :nowhere

  Entry(@bits() & touched_bit)
}

// The clock's hand clears a page's reference, or swaps the page out if it has none.
pub fn Entry.passed_by_hand(self) -> Entry {
  claim result.fits()
  claim if @has_frame() {
    result.place() == if @is_referenced() { @place() } else { :guest_swap }
  }

  kept = touched_bit | ((@bits() & referenced_bit) * (place_bits / referenced_bit))
  Entry((@bits() & kept) | (~@bits() & referenced_bit))
}

pub fn Entry.swapped_by_guest(self) -> Entry {
  claim result.fits() and result.place() is :guest_swap

  Entry((@bits() & touched_bit) | referenced_bit)
}

// The host also swaps free frames, and then these two change nothing.
pub fn Entry.swapped_by_host(self) -> Entry {
  claim if @fits() { result.fits() }
  claim if @place() is not :window {
    result.place() == if @place() is :memory { :host_swap } else { @place() }
  }

  Entry(@bits() & ~(in_memory ^ in_host_swap))
}

pub fn Entry.read_back_by_host(self) -> Entry {
  claim if @fits() { result.fits() }
  claim result.place() == if @place() is :host_swap { :memory } else { @place() }

  if @is_in_host_swap() { Entry(@bits() | in_memory) } else { self }
}

pub type PageTable { words: List<u32> }

// A table has whole words, so it may have entries for a few more pages than it was asked for.
pub fn size_for(page_count: Pages) -> Int { page_count.round_up(entries_per_word) }

pub fn PageTable.new(page_count: Pages) -> PageTable {
  claim result.size() == size_for(page_count)
  claim every page: Page { result.place(page) is :nowhere }

  PageTable { words: List.filled(page_count.ceil_div(entries_per_word), u32(0)) }
}

inline fn word_of(page: Page) -> Int { Int(u32(page) / entries_per_word) }
inline fn shift_of(page: Page) -> Int { Int(u32(page) % entries_per_word) * entry_bits }

// How many pages it has entries for.
pub inline fn PageTable.size(self) -> Int { @words.size * entries_per_word }

pub spec fn PageTable.covers(self, page: Page) -> Bool { Int(page) < @size() }

spec fn entry_in(word: u32, page: Page) -> Entry { Entry((word >> shift_of(page)) & entry_mask) }

pub spec fn PageTable.entry(self, page: Page) -> Entry {
  opaque

  claim result.fits()
  claim @covers(page) or result.place() is :nowhere
  claim result != while_watched or result.place() is :window

  entry_in(@words.get(word_of(page)) else 0, page)
}

pub spec fn PageTable.place(self, page: Page) -> Place { @entry(page).place() }

pub spec fn PageTable.has_places_of(self, other: PageTable) -> Bool {
  @size() == other.size() and every page: Page { @place(page) == other.place(page) }
}

pub inline fn PageTable.get(self, page: Page) -> Entry {
  claim @covers(page) and result == @entry(page)

  Entry((@words[word_of(page)] >> shift_of(page)) & entry_mask)
}

pub inline fn PageTable.set(edit self, page: Page, entry: Entry) {
  proved require entry.fits()

  @update(page, _ => entry)
}

// Returns the entry that the page had.
pub inline fn PageTable.update(
  edit self,
  page: Page,
  change: fn(Entry) -> Entry,
) -> ignorable Entry {
  proved require change(@entry(page)).fits()

  before = @get(page)
  @flip(page, before, change(before))
  before
}

inline fn PageTable.flip(edit self, page: Page, before: Entry, after: Entry) {
  proved require @entry(page) == before and after.fits()
  claim @size() == old @size() and @covers(page)
  claim every other: Page {
    @entry(other) == if other == page { after } else { old @entry(other) }
  }

  @words[word_of(page)] ^= (before.bits() ^ after.bits()) << shift_of(page)
  proof flipped(old self, self, page, before.bits() ^ after.bits())
}

// Records a touch that leaves the page in memory, and returns the entry that it had.
pub inline fn PageTable.mark_touched(edit self, page: Page) -> Entry {
  claim result == old @entry(page) and @size() == old @size() and @covers(page)
  claim @place(page) is :memory
  claim every other: Page { other == page or @entry(other) == old @entry(other) }

  before = @get(page)
  proof touching_is_a_flip(@words[word_of(page)], page)
  @words[word_of(page)] |= just_touched.bits() << shift_of(page)
  proof flipped(old self, self, page, before.bits() ^ just_touched.bits())
  before
}

// Makes every touch of the page a miss, and returns its real entry for the caller to keep.
pub inline fn PageTable.watch(edit self, page: Page) -> Entry {
  claim result == old @entry(page) and @size() == old @size() and @entry(page) == while_watched
  claim every other: Page { other == page or @entry(other) == old @entry(other) }

  @update(page, _ => while_watched)
}

pub fn PageTable.prefetch_range(self, range: Range) {
  for page in range.from..range.to by entries_per_line { @prefetch(Page(page)) }
}

pub const max_watched = 256

// Reads the entries of the first `count` pages, and maybe of a few more.
pub inline fn PageTable.get_all(
  self,
  pages: [Page; max_watched],
  count: Int,
  edit entries: [Entry; max_watched],
) {
  claim every at in 0..min(count, max_watched) { entries[at] == @entry(pages[at]) }

  for at in 0..min(count, max_watched) by lanes {
    var row = [u32(0); lanes], words = [u32(0); lanes]
    for k in 0..lanes { row[k] = u32(pages[at + k]) }
    for k in 0..lanes { words[k] = @words[Int(row[k] / entries_per_word)] }
    for k in 0..lanes {
      words[k] = (words[k] >> Int(row[k] % entries_per_word * entry_bits)) & entry_mask
    }

    for k in 0..lanes { entries[at + k] = Entry(words[k]) }
  }
}

pub spec fn toggled(stored: Entry, real: Entry) -> Entry {
  opaque

  claim if stored == real { result == while_watched }
  claim if stored == while_watched { result == real }

  Entry(stored.bits() ^ real.bits() ^ watched)
}

spec fn flip_of(page: Page, entry: Entry) -> u32 { (entry.bits() ^ watched) <<% shift_of(page) }

// Changes each of the first `count` pages from having its entry to being watched, or back.
pub inline fn PageTable.toggle_watch(
  edit self,
  pages: [Page; max_watched],
  entries: [Entry; max_watched],
  count: Int,
) {
  proved require 0 <= count <= max_watched
  proved require every at in 0..count {
    entries[at].fits() and every earlier in 0..at { pages[earlier] != pages[at] }
  }

  claim @size() == old @size()
  claim every at in 0..count {
    @entry(pages[at]) == toggled(old @entry(pages[at]), entries[at])
  }

  claim every page: Page {
    @entry(page) == old @entry(page) or any at in 0..count { pages[at] == page }
  }

  var indexes = [u32(0); max_watched], flips = [u32(0); max_watched]
  for at in 0..min(count, max_watched) by lanes {
    invariant every k in 0..min(at, count) {
      indexes[k] == word_of(pages[k]) and flips[k] == flip_of(pages[k], entries[k])
    }

    var row = [u32(0); lanes], bits = [u32(0); lanes]
    for k in 0..lanes { row[k] = u32(pages[at + k]) }
    for k in 0..lanes { bits[k] = entries[at + k].bits() }
    for k in 0..lanes {
      bits[k] = (bits[k] ^ watched) << Int(row[k] % entries_per_word * entry_bits)
    }

    for k in 0..lanes { indexes[at + k] = row[k] / entries_per_word }
    for k in 0..lanes { flips[at + k] = bits[k] }
  }

  for at in 0..min(count, max_watched) {
    invariant every k in 0..at {
      @entry(pages[k]) == toggled(old @entry(pages[k]), entries[k])
    }

    invariant every page: Page {
      @entry(page) == old @entry(page) or any k in 0..at { pages[k] == page }
    }

    @toggle(indexes[at], flips[at], proof_only(pages[at]), proof_only(entries[at]))
  }
}

inline fn PageTable.toggle(
  edit self,
  index: u32,
  flip: u32,
  page: ProofOnly<Page>,
  entry: ProofOnly<Entry>,
) {
  proved require entry.fits() and index == word_of(page) and flip == flip_of(page, entry)
  claim @size() == old @size() and @entry(page) == toggled(old @entry(page), entry)
  claim every other: Page { other == page or @entry(other) == old @entry(other) }

  @words[index] ^= flip
  proof flipped(old self, self, page, entry.bits() ^ watched)
}

pub inline fn PageTable.prefetch(self, page: Page) { @words.prefetch(word_of(page)) }

const lanes = 16
const rows = 4
pub const group_size = rows * lanes

type Rows = [[u32; lanes]; rows]

// What the table said about a group of touches.
pub type Lookup {
  indexes: Rows,
  words: Rows,
  places: Rows,
  marks: Rows,               // What each touch adds to its word, which for a miss is nothing.
  pub readonly misses: u64,  // A bit for each touch whose page isn't plainly in memory.
}

// Whether one touch's parts of a lookup are right. A hit's mark may have been dropped.
spec fn PageTable.has_read(self, page: Page, index: u32, word: u32, mark: u32) -> Bool {
  @covers(page)
    and index == word_of(page)
    and word == @words[word_of(page)]
    and (mark == 0 or (@place(page) is :memory and mark == hit_mark(page)))
}

pub spec fn Lookup.is_of(self, group: [Page], table: PageTable) -> Bool {
  group.size == group_size and every row in 0..rows {
    every k in 0..lanes {
      table.has_read(group[row * lanes + k], @indexes[row][k], @words[row][k], @marks[row][k])
    }
  }
}

pub inline fn PageTable.look_up(self, group: [Page]) -> Lookup {
  require group.size == group_size
  claim result.is_of(group, self)
  claim every at in 0..group_size {
    has_bit(result.misses, at) == (@place(group[at]) is not :memory)
  }

  claim every at in 0..group_size { result.is_watched(at) == (@place(group[at]) is :window) }

  var indexes = [[u32(0); lanes]; rows]
  var words = indexes
  var places = indexes
  var marks = indexes
  var misses: u64 = 0
  for row in 0..rows {
    invariant every done in 0..row {
      every k in 0..lanes {
        page = group[done * lanes + k]
        @has_read(page, indexes[done][k], words[done][k], marks[done][k])
          and (places[done][k] == watched) == (@place(page) is :window)
      }
    }

    invariant every at in 0..group_size {
      has_bit(misses, at) == (at < row * lanes and @place(group[at]) is not :memory)
    }

    var pages = [u32(0); lanes]
    for k in 0..lanes { pages[k] = u32(group[row * lanes + k]) }
    for k in 0..lanes { indexes[row][k] = pages[k] / entries_per_word }
    for k in 0..lanes { words[row][k] = @words[Int(indexes[row][k])] }
    prove every k in 0..lanes { pages[k] == u32(group[row * lanes + k]) }
    prove every k in 0..lanes { indexes[row][k] == word_of(group[row * lanes + k]) }
    prove every k in 0..lanes {
      @covers(group[row * lanes + k]) and words[row][k] == @words[word_of(group[row * lanes + k])]
    }

    for k in 0..lanes {
      invariant every j in 0..k {
        page = group[row * lanes + j]
        (places[row][j] == watched) == (@place(page) is :window)
          and marks[row][j] == (if @place(page) is :memory { hit_mark(page) } else { 0 })
          and hit_mark(page) != 0
      }

      shift = Int(pages[k] % entries_per_word * entry_bits)
      places[row][k] = (words[row][k] >> shift) & place_bits
      marks[row][k] = if places[row][k] == in_memory {
        (referenced_bit | touched_bit) << shift
      } else {
        0
      }
    }

    misses = with_row(misses, row, masks.bitmask_x16(k => marks[row][k] == 0))
  }

  Lookup { indexes, words, places, marks, misses }
}

// Adds one row's bits to a mask of the whole group.
inline fn with_row(mask: u64, row: Int, bits: u16) -> u64 {
  require 0 <= row < rows
  claim every at in 0..group_size {
    has_bit(result, at) == (has_bit(mask, at) or has_bit(bits, at - row * lanes))
  } by bits

  mask | (u64(bits) << (row * lanes))
}

pub spec fn Lookup.is_watched(self, at: Int) -> Bool {
  0 <= at < group_size and @places[at / lanes][at % lanes] == watched
}

// A bit for each touch whose page is watched.
pub inline fn Lookup.watched(self) -> u64 {
  claim every at in 0..group_size { has_bit(result, at) == @is_watched(at) }

  var found: u64 = 0
  for row in 0..rows {
    invariant every at in 0..group_size {
      has_bit(found, at) == (at < row * lanes and @is_watched(at))
    }

    found = with_row(found, row, masks.bitmask_x16(k => @places[row][k] == watched))
  }

  found
}

// Forgets the touches from `end` on.
pub inline fn Lookup.truncate(edit self, end: Int) {
  require 0 <= end < group_size
  claim every at in 0..group_size {
    has_bit(@misses, at) == (at < end and has_bit(old @misses, at))
  }

  claim every row in 0..rows {
    every k in 0..lanes { @marks[row][k] == 0 or @marks[row][k] == old @marks[row][k] }
  }

  @misses &= (u64(1) << end) - 1
  for row in 0..rows {
    for k in 0..lanes {
      @marks[row][k] = if u32(row * lanes + k) < u32(end) { @marks[row][k] } else { 0 }
    }
  }
}

// Does all of the group's touches but its misses. The table mustn't have changed since the lookup.
pub inline fn PageTable.mark_hits(edit self, group: [Page], lookup: Lookup) {
  require group.size == group_size
  proved require lookup.is_of(group, self)
  claim @has_places_of(old self)
  claim every page: Page { @place(page) is :memory or @entry(page) == old @entry(page) }

  for row in 0..rows {
    var marked = [u32(0); lanes]
    for k in 0..lanes { marked[k] = lookup.words[row][k] | lookup.marks[row][k] }
    for k in 0..lanes { @words[Int(lookup.indexes[row][k])] = marked[k] }
  }

  // Where several touches share a word, only the last one's mark has been kept.
  // In this order and form, the compiler reads them back with gathers.
  var lost: u64 = 0
  for row in reverse 0..rows {
    invariant every at in 0..group_size {
      if has_bit(lost, at) { (old self).place(group[at]) is :memory }
    }

    var missing = [u32(0); lanes]
    for k in 0..lanes { missing[k] = @words[word_of(group[row * lanes + k])] }
    for k in 0..lanes { missing[k] = lookup.marks[row][k] & ~missing[k] }

    lost = with_row(lost, row, masks.bitmask_x16(k => missing[k] != 0))
  }

  while lost != 0 {
    // Only hits are marked, so no page moves.
    invariant @differs_by_hits(old self)
    invariant every at in 0..group_size {
      if has_bit(lost, at) { (old self).place(group[at]) is :memory }
    }

    page = group[masks.first_set_bit(lost)]
    proof hits_move_nothing(self, old self)
    proof a_hit_moves_nothing(self, page)
    @words[word_of(page)] |= (referenced_bit | touched_bit) << shift_of(page)
    lost = masks.clear_first_set_bit(lost)
  }

  proof hits_move_nothing(self, old self)
}

// These two forget which pages were touched, and return how many. They work in whole words, so
// they may cover some neighbors as well.
pub simd fn PageTable.clear_touched_range(edit self, range: Range) -> Int {
  claim @has_places_of(old self)

  var count: u32 = 0
  for edit word in @words[range.from / entries_per_word..range.to.ceil_div(entries_per_word)] {
    count += clear_touched(edit word)
  }

  proof like_words_have_same_places(self, old self)
  count
}

pub fn PageTable.clear_touched_pages(edit self, pages: [Page]) -> Int {
  claim @has_places_of(old self)

  var count = 0
  for page in pages { count += clear_touched(edit @words[word_of(page)]) }
  proof like_words_have_same_places(self, old self)
  count
}

inline fn clear_touched(edit word: u32) -> u32 {
  claim places_in(word) == places_in(old word)

  every_entry: u32 = 0x1111_1111
  touched = word & (every_entry * touched_bit)
  word ^= touched
  (touched *% every_entry) >> 28  // The product adds up all eight entries in its top one.
}
