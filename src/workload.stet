// Replays what a guest's programs do with their pages, a tick at a time.
import bitset { BitSet }
import random
import ./draws
import ./plain/machine { Machine }
import ./pages { Page, Pages }

// A range of ticks or pages, which leaves out `to`.
pub data Span { from: Int, to: Int } where 0 <= from < to

pub type Action =
  | touch        // Touches each page once, in order.
  | random(Int)  // Touches this many pages, each drawn at random.
  | free

// A step is taken once in each of its ticks.
pub data Step { ticks: Span, action: Action, pages: Span }

pub type Workload {
  steps: List<Step>,
  waiting: List<Int>,       // The steps that haven't begun, with the earliest last.
  running: List<Int> = [],  // Those that have begun and not ended, in the order they were given.
  rng: random.Rng,
  touched: BitSet = BitSet.new(),
  pub readonly page_count: Pages,
  pub readonly end: Int,  // The first tick after the last step.
}

// The steps have to be packed, so that every page's number fits in a Page.
pub fn Workload.new(take steps: List<Step>, take rng: random.Rng) -> Workload {
  var waiting = List.filled_by(steps.size, at => at)
  waiting.sort_by_int(at => steps[at].ticks.from)
  waiting.reverse()
  page_count = steps.max_by(step => step.pages.to)?.pages.to else 0
  end = steps.max_by(step => step.ticks.to)?.ticks.to else 0
  Workload { steps, waiting, rng, page_count, end }
}

// How many different pages the latest tick touched. It's the truth that the sampler estimates, and
// is only for reports.
pub fn Workload.used(self) -> Int { @touched.count() }

// Has to be called for every tick, in order.
pub fn Workload.play(edit self, tick: Int, edit machine: Machine) {
  @advance_to(tick)
  @touched.clear()
  for at in @running {
    take_step(@steps[at], edit @rng, edit @touched, edit machine)
  }
}

fn Workload.advance_to(edit self, tick: Int) {
  @running.retain(at => @steps[at].ticks.to > tick)
  while @waiting.last() is some(next) and @steps[next].ticks.from <= tick {
    @running.push(next)
    _ = @waiting.pop()
  }

  if not @running.is_sorted() { @running.sort() }
}

fn take_step(step: Step, edit rng: random.Rng, edit touched: BitSet, edit machine: Machine) {
  Span { from, to } = step.pages
  match step.action {
    :touch => {
      _ = touched.add_range(from, to)
      for number in from..to { machine.touch(Page(number)) }
    }
    :random(count) => {
      var batch = List.filled(min(count, draws.block_size), Page(0)), left = count
      while left > 0 {
        size = min(left, batch.size)
        draws.fill(edit batch[..size], from, to - from, edit rng)
        for page in batch[..size] { touched.add(Int(page)) }
        machine.touch_all(batch[..size])
        left -= size
      }
    }
    :free => for number in from..to { machine.free(Page(number)) }
  }
}
