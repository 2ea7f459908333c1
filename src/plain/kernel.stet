// The operating system inside a guest: its page table, its clock replacement and its balloon
// driver. Like a real one, it can't tell which of its frames the host has swapped.
import ./lineup { Lineup }
import ../pages { Frame, Page, Pages }

type Entry = unused | swapped | present(frame: Frame, is_referenced: Bool)

// The lineup has three runs: the frames in use, the free ones from `in_use`, and the balloon from
// `usable`. The clock's hand goes round the first.
pub type Kernel {
  page_table: List<Entry>,
  page_in: List<Page>,  // For each frame in use, the page that it holds.
  pub readonly lineup: Lineup,
  pub readonly in_use: Pages = 0,
  pub readonly usable: Pages,
  hand: Pages = 0,
  pub readonly faults: Int = 0,  // Pages read back from the guest's swap.
  pub readonly swap_outs: Int = 0,
}
  claim @in_use <= @usable <= @lineup.frames.size and @page_in.size == @lineup.frames.size

  // The page table only leads to frames that are in use, and no two pages share one.
  claim every number, entry in @page_table {
    if entry is :present(frame, _) {
      @lineup.is_before(frame, @in_use) and Int(@page_in[Int(frame)]) == number
    }
  }

pub spec fn Kernel.is_ballooned(self, frame: Frame) -> Bool {
  @lineup.has(frame) and not @lineup.is_before(frame, @usable)
}

spec fn Kernel.is_unmapped(self, frame: Frame) -> Bool {
  every entry in @page_table { not (entry is :present(mapped, _) and mapped == frame) }
}

pub spec fn Kernel.has_balloon_of(self, other: Kernel) -> Bool {
  @usable == other.usable
    and @lineup.frames.size == other.lineup.frames.size
    and every frame: Frame { @is_ballooned(frame) == other.is_ballooned(frame) }
}

// The workload may use the pages from 0 up to `page_count`.
pub fn Kernel.new(memory: Pages, page_count: Pages) -> Kernel {
  Kernel {
    page_table: List.filled(page_count, Entry.unused),
    page_in: List.filled(memory, Page(0)),
    lineup: Lineup.new(memory),
    usable: memory,
  }
}

pub fn Kernel.balloon(self) -> Int { @lineup.frames.size - @usable }

pub fn Kernel.is_full(self) -> Bool { @in_use == @usable }

// Returns the page's frame and marks the page as referenced, or returns none if it has no frame.
pub fn Kernel.reference(edit self, page: Page) -> Frame? {
  claim if result is some(frame) { not @is_ballooned(frame) }

  :present(frame, _) = @page_table[Int(page)] else return none
  @page_table[Int(page)] = :present(frame, true)
  frame
}

// Gives a free frame to a page that has none.
pub fn Kernel.load(edit self, page: Page) -> Frame {
  require not @is_full()
  claim not @is_ballooned(result)

  frame = @lineup.frames[@in_use]
  @in_use += 1
  @map(page, frame)
  frame
}

// Swaps a page out, and gives its frame to a page that has none.
pub fn Kernel.replace(edit self, page: Page) -> Frame {
  claim not @is_ballooned(result)

  frame = @choose_victim()
  @swap_out(frame)
  @map(page, frame)
  @hand += 1
  frame
}

// Swaps a page out, and returns the frame that this frees.
pub fn Kernel.evict(edit self) -> Frame {
  claim not @is_ballooned(result) and @has_balloon_of(old self)

  frame = @choose_victim()
  @swap_out(frame)
  @release(frame)
  frame
}

// Forgets a page, wherever it is. The host isn't told, and goes on backing the frame.
pub fn Kernel.free(edit self, page: Page) {
  claim @has_balloon_of(old self)

  if replace(edit @page_table[Int(page)], :unused) is :present(frame, _) { @release(frame) }
}

// Moves a free frame into the balloon, and returns it.
pub fn Kernel.inflate(edit self) -> Frame {
  require not @is_full()

  @usable -= 1
  @lineup.frames[@usable]
}

pub fn Kernel.deflate(edit self, count: Pages) {
  require count <= @balloon()

  @usable += count
}

// Moves the hand to the first page that hasn't been referenced since the hand last passed it.
fn Kernel.choose_victim(edit self) -> Frame {
  require @in_use > 0
  claim @lineup.is_before(result, @in_use)

  loop {
    if @hand >= @in_use { @hand = 0 }
    frame = @lineup.frames[@hand]
    edit entry = @page_table[Int(@page_in[Int(frame)])]
    if entry is not :present(_, true) { return frame }
    entry = :present(frame, false)
    @hand += 1
  }
}

// Every write to the guest's swap is made here.
fn Kernel.swap_out(edit self, frame: Frame) {
  proved require not @is_ballooned(frame)
  claim @is_unmapped(frame)

  @page_table[Int(@page_in[Int(frame)])] = :swapped
  @swap_outs += 1
}

fn Kernel.map(edit self, page: Page, frame: Frame) {
  proved require @lineup.is_before(frame, @in_use) and @is_unmapped(frame)

  if @page_table[Int(page)] is :swapped { @faults += 1 }
  @page_table[Int(page)] = :present(frame, true)
  @page_in[Int(frame)] = page
}

fn Kernel.release(edit self, frame: Frame) {
  proved require @lineup.is_before(frame, @in_use) and @is_unmapped(frame)
  claim @has_balloon_of(old self)

  @in_use -= 1
  @lineup.move(frame, @in_use)
}
