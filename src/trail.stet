// Where a tick's touches went, so that their marks in the page table can be found when it ends.
//
// Touches that lie close together are found by sweeping their range, and the others are listed. So
// the work goes by how many touches there were, however far apart they lie.
import ./pages { Page }
import ./range { Range }

// Sweeping this many pages takes about as long as listing one touch and finding it again.
const pages_per_listed_touch = 128

// How some touches will be found. Those that go by the list have to be passed to `Trail.list`.
pub type Search = by_sweep | by_list

pub type Trail {
  pub readonly ranges: List<Range> = [],  // They may overlap each other, and the listed pages.
  pub readonly pages: List<Page> = [],
  extent: Range? = none,  // The least range that has all of the touches.
  cost: Size = 0,         // Of finding them, in pages swept.
}
  claim @ranges.sum(range => range.size()) <= @cost

pub fn Trail.new() -> Trail { Trail {} }

// Notes that there will be this many touches within a range, and says how they will be found.
pub fn Trail.add(edit self, touches: Int, range: Range) -> Search {
  require touches >= 0

  // The work goes by the number of touches, and not by where they are.
  claim @cost <= old @cost + touches * pages_per_listed_touch

  if touches == 0 { return :by_sweep }
  extent = range.joined(@extent else range)
  @extent = extent
  is_sparse = touches < range.size().ceil_div(pages_per_listed_touch)
  @cost += if is_sparse { touches * pages_per_listed_touch } else { range.size() }

  // Ranges that overlap, or sparse touches that add up, are quicker to find in one sweep.
  if @cost >= extent.size() {
    @clear()
    (@extent, @cost) = (extent, extent.size())
    @ranges.push(extent)
    return :by_sweep
  }

  if is_sparse { return :by_list }
  @ranges.push(range)
  :by_sweep
}

pub fn Trail.list(edit self, batch: [Page]) { @pages.extend(batch) }

// Keeps the lists' memory for the next tick.
pub fn Trail.clear(edit self) {
  @ranges.clear()
  @pages.clear()
  (@extent, @cost) = (none, 0)
}
