// The operating system inside a guest: its page table, its clock replacement and its balloon
// driver. Like a real one, it can't tell which of its frames the host has swapped.
import ./lineup { Lineup }
import ./pages { Frame, Page, Pages, lookahead }

type Entry = unused | swapped | present(frame: Frame, is_referenced: Bool)

// The lineup has three runs: the frames in use, the free ones from `in_use`, and the balloon from
// `usable`. The clock's hand goes round the first.
pub type Kernel {
  page_table: List<Entry>,
  page_in: List<Page>,  // For each frame in use, the page that it holds.
  pub readonly lineup: Lineup,
  pub readonly in_use: Pages = 0,
  pub readonly usable: Pages,
  hand: Pages = 0,
  pub readonly faults: Int = 0,  // Pages read back from the guest's swap.
  pub readonly swap_outs: Int = 0,
}

// The workload may use the pages from 0 up to `page_count`.
pub fn Kernel.new(memory: Pages, page_count: Pages) -> Kernel {
  Kernel {
    page_table: List.filled(page_count, Entry.unused),
    page_in: List.filled(memory, Page(0)),
    lineup: Lineup.new(memory),
    usable: memory,
  }
}

pub fn Kernel.balloon(self) -> Int { @lineup.frames.size - @usable }

pub fn Kernel.is_full(self) -> Bool { @in_use == @usable }

// Returns the page's frame and marks the page as referenced, or returns none if it has no frame.
pub fn Kernel.reference(edit self, page: Page) -> Frame? {
  :present(frame, _) = @page_table[Int(page)] else return none
  @page_table[Int(page)] = :present(frame, true)
  frame
}

pub fn Kernel.frame_of(self, page: Page) -> Frame? {
  if @page_table[Int(page)] is :present(frame, _) { frame } else { none }
}

pub fn Kernel.prefetch(self, page: Page) { @page_table.prefetch(Int(page)) }

// Gives a free frame to a page that has none.
pub fn Kernel.load(edit self, page: Page) -> Frame {
  require not @is_full()

  frame = @lineup.frames[@in_use]
  @in_use += 1
  @map(page, frame)
  frame
}

// Swaps a page out, and gives its frame to a page that has none.
pub fn Kernel.replace(edit self, page: Page) -> Frame {
  frame = @choose_victim()
  @swap_out(frame)
  @map(page, frame)
  @hand += 1
  frame
}

// Swaps a page out, and returns the frame that this frees.
pub fn Kernel.evict(edit self) -> Frame {
  frame = @choose_victim()
  @swap_out(frame)
  @release(frame)
  frame
}

// Forgets a page, wherever it is. The host isn't told, and goes on backing the frame.
pub fn Kernel.free(edit self, page: Page) {
  if @page_table[Int(page)] is :present(frame, _) { @release(frame) }
  @page_table[Int(page)] = :unused
}

// Moves a free frame into the balloon, and returns it.
pub fn Kernel.inflate(edit self) -> Frame {
  require not @is_full()

  @usable -= 1
  @lineup.frames[@usable]
}

pub fn Kernel.deflate(edit self, count: Pages) {
  require count <= @balloon()

  @usable += count
}

// Moves the hand to the first page that hasn't been referenced since the hand last passed it.
fn Kernel.choose_victim(edit self) -> Frame {
  require @in_use > 0

  loop {
    if @hand >= @in_use { @hand = 0 }
    @prefetch_ahead_of_hand()
    frame = @lineup.frames[@hand]
    edit entry = @page_table[Int(@page_in[Int(frame)])]
    if entry is not :present(_, true) { return frame }
    entry = :present(frame, false)
    @hand += 1
  }
}

inline fn Kernel.prefetch_ahead_of_hand(self) {
  if @hand + 2 * lookahead >= @in_use { return }
  @page_in.prefetch(Int(@lineup.frames[@hand + 2 * lookahead]))
  @prefetch(@page_in[Int(@lineup.frames[@hand + lookahead])])
}

fn Kernel.swap_out(edit self, frame: Frame) {
  @page_table[Int(@page_in[Int(frame)])] = :swapped
  @swap_outs += 1
}

fn Kernel.map(edit self, page: Page, frame: Frame) {
  if @page_table[Int(page)] is :swapped { @faults += 1 }
  @page_table[Int(page)] = :present(frame, true)
  @page_in[Int(frame)] = page
}

fn Kernel.release(edit self, frame: Frame) {
  @in_use -= 1
  @lineup.move(frame, @in_use)
}
