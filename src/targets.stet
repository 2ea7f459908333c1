// Decides how much of the host's memory each guest should have.
//
// Every guest gets a budget in proportion to its shares, and spends it on pages. A page within
// its credit costs 1, and any other counts as idle, and costs 1 / (1 - tax). The budgets are raised
// together, as far as the host's memory allows.
import ./pages { Pages, max_pages }

pub const max_shares = 1_000_000

pub type Shares = Int where 1 <= it <= max_shares

// The tax on idle memory, in percent. At 100, no budget could pay for an idle page.
pub type Tax = Int where 0 <= it <= 99

// What a guest was promised. It can't run with no memory at all, so the minimum is at least a page.
// `limit` is the most that the host may give it, which is its memory if it has no lower one.
pub data Contract { memory: Pages, minimum: Pages, limit: Pages, shares: Shares }
  where 1 <= minimum <= limit <= memory

// Twins may have different limits, since a guest's credit doesn't go by its limit.
pub fn Contract.is_twin_of(self, other: Contract) -> Bool {
  @memory == other.memory and @minimum == other.minimum and @shares == other.shares
}

// What a guest's target is worked out from. `credit` is how many of its pages are let off the tax,
// and the target has to lie from `floor` to `ceiling`.
pub data Demand { shares: Shares, credit: Pages, floor: Pages, ceiling: Pages }
  where floor <= ceiling

pub fn Contract.demand(self, credit: Pages) -> Demand {
  Demand { shares: @shares, credit, floor: @minimum, ceiling: @limit }
}

// A level is the budget of a guest with the most shares possible, so raising it by one adds at most
// a page to any target. At the top level, a single share pays for the largest guest, all idle.
const top_level = max_pages * 100 * max_shares

type Level = Int where 0 <= it <= top_level

fn budget(shares: Shares, level: Level) -> Int { Int(i128(level) * shares / max_shares) }

fn affordable_pages(budget: Int, credit: Pages, tax: Tax) -> Int {
  if budget <= credit { budget } else { credit + Int(i128(budget - credit) * (100 - tax) / 100) }
}

fn Demand.target_at(self, level: Level, tax: Tax) -> Pages {
  affordable_pages(budget(@shares, level), @credit, tax).clamp(@floor, @ceiling)
}

spec fn total_at(demands: [Demand], level: Level, tax: Tax) -> Int {
  demands.sum(demand => demand.target_at(level, tax))
}

fn fits_at(host: Pages, demands: [Demand], level: Level, tax: Tax) -> Bool {
  claim result == (total_at(demands, level, tax) <= host)

  demands.sum(demand => demand.target_at(level, tax)) <= host
}

// Returns a target for each guest, in the same order.
pub fn divide(host: Pages, demands: [Demand], tax: Tax) -> List<Pages> {
  proved require demands.sum(demand => demand.floor) <= host
  claim result.size == demands.size
  claim result.sum() <= host
  claim every i, demand in demands { demand.floor <= result[i] <= demand.ceiling }

  // Of two guests with the same shares, the idler never gets the larger target, unless it has a
  // higher floor, or the busier one is at its ceiling.
  claim every i, idler in demands {
    every j, busier in demands {
      if idler.shares == busier.shares
          and idler.floor <= busier.floor
          and idler.credit <= busier.credit {
        min(result[i], busier.ceiling) <= result[j]
      }
    }
  }

  // Nobody goes short while memory is left over, apart from less than a page for each guest.
  claim host - result.sum() < demands.size
    or every i, demand in demands { result[i] == demand.ceiling }

  level = highest_level(host, demands, tax)

  // The next level doesn't fit, and adds at most a page to each target, so little is left over.
  proof if level < top_level { next_level_adds_a_page_each(demands, level, tax) }
  demands.map(demand => demand.target_at(level, tax))
}

// Whether this is `other` with no higher a ceiling, and nothing else changed.
pub spec fn Demand.is_capped(self, other: Demand) -> Bool {
  @credit == other.credit
    and @shares == other.shares
    and @floor == other.floor
    and @ceiling <= other.ceiling
}

// Capping guests only leaves more for the others, so a guest loses nothing that's below its own
// ceiling.
pub proof fn caps_only_free_memory(host: Pages, demands: [Demand], capped: [Demand], tax: Tax) {
  require demands.sum(demand => demand.floor) <= host
  require capped.sum(demand => demand.floor) <= host
  require capped.size == demands.size and every i, demand in capped { demand.is_capped(demands[i]) }
  claim every i, demand in capped {
    divide(host, capped, tax)[i] >= min(divide(host, demands, tax)[i], demand.ceiling)
  }

  level = highest_level(host, demands, tax)
  capped_level = highest_level(host, capped, tax)
  if capped_level < level {
    total_is_no_more(capped, capped_level + 1, demands, level, tax)
  }
}

proof fn total_is_no_more(capped: [Demand], low: Level, demands: [Demand], high: Level, tax: Tax) {
  require low <= high
  require capped.size == demands.size and every i, demand in capped { demand.is_capped(demands[i]) }
  claim total_at(capped, low, tax) <= total_at(demands, high, tax)

  if capped.size > 0 {
    total_is_no_more(capped[..capped.size - 1], low, demands[..demands.size - 1], high, tax)
  }
}

// Finds the highest level whose targets fit in the host, by bisection.
fn highest_level(host: Pages, demands: [Demand], tax: Tax) -> Level {
  proved require total_at(demands, 0, tax) <= host
  claim total_at(demands, result, tax) <= host
  claim result == top_level or total_at(demands, result + 1, tax) > host

  if fits_at(host, demands, top_level, tax) { return top_level }
  var fits: Level = 0, too_high: Level = top_level
  while too_high - fits > 1 {
    // The answer stays between a level that fits and one that doesn't.
    invariant total_at(demands, fits, tax) <= host < total_at(demands, too_high, tax)

    middle = (fits + too_high) / 2
    if fits_at(host, demands, middle, tax) { fits = middle } else { too_high = middle }
  }

  fits
}

proof fn next_level_adds_a_page_each(demands: [Demand], level: Level, tax: Tax) {
  require level < top_level
  claim total_at(demands, level + 1, tax) <= total_at(demands, level, tax) + demands.size

  if demands.last() is some(last) {
    next_level_adds_a_page_each(demands[..demands.size - 1], level, tax)
  }
}
