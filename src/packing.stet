// Closes the gaps between the pages that a workload names, so that a trace of real addresses needs
// a page table only about as large as the memory that it covers. No result depends on a page's
// number, as long as each range stays in one piece.
import ./pages { lookahead, max_pages }
import ./range { Range }
import ./trace { Chunk }
import ./workload { Step }

pub data TooManyPages {}

// A trace that lies within this many pages for each of its touches is packed as one range. Its gaps
// then cost half a byte a page, which is less than numbering its pages would.
const max_pages_per_touch = 2

// Renumbers the pages from 0, and gives each `:replay` step a range that covers its pages.
pub fn pack(edit steps: [Step], edit chunks: [Chunk]) {
  var ranges = List<Range>()
  for step in steps {
    if step.action is not :replay(_) { ranges.push(step.pages) }
  }

  if dense_range(chunks) is some(range) {
    layout = Layout.of(ranges + [range])
    if layout.size <= max_pages {
      packed = layout.packed(range)
      for edit chunk in chunks { chunk.shift(packed.from - range.from) }
      layout.renumber(edit steps, packed)
      return
    }
  }

  layout = Layout.of(ranges)
  if layout.size > max_pages { fail TooManyPages {} }
  size = layout.size + number_singly(edit chunks, layout)
  if size > max_pages { fail TooManyPages {} }
  if size > 0 { layout.renumber(edit steps, Range { from: 0, to: size }) }
}

fn dense_range(chunks: [Chunk]) -> Range? {
  from = (try chunks.min_by(chunk => chunk.lowest)).lowest
  to = (try chunks.max_by(Chunk.highest)).highest() + 1
  if to - from > max_pages_per_touch * chunks.sum(chunk => chunk.size) { return none }
  Range { from, to }
}

// The ranges' pages, numbered in order.
data Layout { stretches: List<Stretch> = [], size: Int = 0 }

data Stretch { pages: Range, first_number: Int }

fn Layout.of(take ranges: List<Range>) -> Layout {
  ranges.sort_by_int(range => range.from)
  var layout = Layout {}
  for range in ranges {
    if edit layout.stretches.last() is some(last) and range.from <= last.pages.to {
      layout.size += max(range.to - last.pages.to, 0)
      last.pages = last.pages.joined(range)
    } else {
      layout.stretches.push(Stretch { pages: range, first_number: layout.size })
      layout.size += range.size()
    }
  }

  layout
}

inline fn Layout.number_of(self, page: Int) -> Int? {
  stretch = try @stretches.get(@stretches.partition_point(stretch => stretch.pages.to <= page))
  if page < stretch.pages.from { none } else { stretch.first_number + (page - stretch.pages.from) }
}

fn Layout.packed(self, range: Range) -> Range {
  from = @number_of(range.from) else panic("the layout was made from this range")
  Range { from, to: from + range.size() }
}

fn Layout.renumber(self, edit steps: [Step], traced: Range) {
  for edit step in steps {
    step.pages = if step.action is :replay(_) { traced } else { @packed(step.pages) }
  }
}

// The pages outside the layout get the numbers after it. Returns how many of them there are.
simd fn number_singly(edit chunks: [Chunk], layout: Layout) -> Int {
  var others = Numbering {}
  for edit chunk in chunks {
    var pages = chunk.list()
    for at in 0..pages.size {
      if at + lookahead < pages.size {
        others.prefetch(pages[at + lookahead])
        others.prefetch_occupant(pages[at + lookahead / 2])
      }

      pages[at] = layout.number_of(pages[at]) else layout.size + others.number_of(pages[at])
    }

    chunk.assign(pages)
  }

  others.pages.size
}

// Numbers pages in the order that they're first seen. It's a hash table with linear probing, which
// unlike a Map can be prefetched.
data Numbering {
  pages: List<Int> = [],
  slots: List<u32> = [0, 0],  // One more than a page's number, or 0. At most half are in use.
}

inline fn Numbering.first_slot(self, page: Int) -> Int {
  mixed = u64(page) *% 0x9e37_79b9_7f4a_7c15
  Int(((mixed ^ (mixed >> 32)) *% 0xbf58_476d_1ce4_e5b9).mul_high(u64(@slots.size)))
}

inline fn Numbering.prefetch(self, page: Int) { @slots.prefetch(@first_slot(page)) }

inline fn Numbering.prefetch_occupant(self, page: Int) {
  @pages.prefetch(Int(@slots[@first_slot(page)]) - 1)
}

// Returns the page's slot, or the empty one where it belongs.
inline fn Numbering.slot_of(self, page: Int) -> Int {
  var slot = @first_slot(page)
  while @slots[slot] != 0 and @pages[@slots[slot] - 1] != page {
    slot = (slot + 1) & (@slots.size - 1)
  }

  slot
}

inline fn Numbering.number_of(edit self, page: Int) -> Int {
  slot = @slot_of(page)
  if @slots[slot] != 0 { return @slots[slot] - 1 }
  @pages.push(page)
  @slots[slot] = u32(@pages.size)
  if 2 * @pages.size > @slots.size { @grow() }
  @pages.size - 1
}

fn Numbering.grow(edit self) {
  @slots = List.filled(2 * @slots.size, u32(0))
  for number, page in @pages {
    if number + lookahead < @pages.size { @prefetch(@pages[number + lookahead]) }
    @slots[@slot_of(page)] = u32(number + 1)
  }
}
