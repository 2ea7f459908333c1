// Replays what a guest's programs do with their pages, a tick at a time.
import random
import ./draws
import ./machine { Footprint, Machine }
import ./pages { Page, Pages }
import ./range { Range }
import ./trace { Chunk }
import ./trail { Trail }

// A miss takes about as long as this many hits.
pub const effort_of_miss = 8.0

// Some of the pages in one of the workload's chunks.
pub data Excerpt { chunk: Size, start: Size, size: Size }

pub type Action =
  | touch            // Touches each page once, in order.
  | random(Int)      // Touches this many pages, each drawn at random.
  | replay(Excerpt)  // Touches the pages of a trace, in order.
  | free

// A step is taken once in each of its ticks.
pub data Step { ticks: Range, action: Action, pages: Range }

pub type Workload {
  steps: List<Step>,
  chunks: List<Chunk>,
  waiting: List<Int>,       // The steps that haven't begun, with the earliest last.
  running: List<Int> = [],  // Those that have begun and not ended, in the order they were given.
  first_rng: random.Rng,
  rng: random.Rng,
  trail: Trail = Trail.new(),  // Of the latest tick.
  pub readonly footprint: Footprint,
  pub readonly end: Int,  // The first tick after the last step.
}

// The steps have to be packed, so that every page's number fits in a Page.
pub fn Workload.new(
  take steps: List<Step>,
  take chunks: List<Chunk>,
  take rng: random.Rng,
) -> Workload {
  waiting = latest_first(steps)
  page_count = steps.max_by(step => step.pages.to)?.pages.to else 0
  end = steps.max_by(step => step.ticks.to)?.ticks.to else 0
  footprint = Footprint { page_count, has_frees: steps.any(step => step.action is :free) }
  Workload { steps, chunks, waiting, first_rng: rng, rng, footprint, end }
}

fn latest_first(steps: [Step]) -> List<Int> {
  var order = List.filled_by(steps.size, at => at)
  order.sort_by_int(at => steps[at].ticks.from)
  order.reverse()
  order
}

// Goes back to before the first tick.
pub fn Workload.rewind(edit self) {
  (@waiting, @running, @rng) = (latest_first(@steps), [], @first_rng)
}

// Takes the current tick's steps, while the machine is sampled.
pub fn Workload.play(edit self, edit machine: Machine) {
  proved require machine.has_target() and machine.is_between_ticks()
  claim machine.is_between_ticks()
  claim machine.sampler.traps - old machine.sampler.traps <= machine.sampler.size
  claim if machine.has_reached_target() {
    machine.backing.swap_outs == old machine.backing.swap_outs
  }

  machine.begin_tick()
  @trail.clear()
  for at in @running {
    take_step(@steps[at], @chunks, edit @rng, edit @trail, edit machine)
  }

  machine.end_tick(@trail)
}

// Guesses how long `play` will take in a guest that holds this much memory, in touches that hit.
pub fn Workload.effort(self, memory: Pages) -> F64 { @running.sum(at => @steps[at].effort(memory)) }

fn Step.effort(self, memory: Pages) -> F64 {
  touches = match @action {
    :random(count) => count
    :replay(excerpt) => excerpt.size
    :touch | :free => @pages.size()
  }

  F64(touches) * (1.0 + effort_of_miss * max(0.0, 1.0 - F64(memory) / F64(@pages.size())))
}

// Has to be called for every tick, in order.
pub fn Workload.advance_to(edit self, tick: Int) {
  @running.retain(at => @steps[at].ticks.to > tick)
  while @waiting.last() is some(next) and @steps[next].ticks.from <= tick {
    @running.push(next)
    _ = @waiting.pop()
  }

  if not @running.is_sorted() { @running.sort() }
}

simd fn take_step(
  step: Step,
  chunks: [Chunk],
  edit rng: random.Rng,
  edit trail: Trail,
  edit machine: Machine,
) {
  proved require machine.has_target() and machine.is_settled()
  claim machine.is_settled()
  claim if machine.has_reached_target() {
    machine.backing.swap_outs == old machine.backing.swap_outs
  }

  range = step.pages
  match step.action {
    :touch => touch_in_batches(
      range.size(),
      range,
      edit trail,
      edit machine,
      (done, edit batch) => {
        for at in 0..batch.size { batch[at] = Page(range.from + done + at) }
      },
    )
    :random(count) => {
      machine.prepare_for(count, range)
      touch_in_batches(count, range, edit trail, edit machine, (_, edit batch) => {
        draws.fill(edit batch, range.from, range.size(), edit rng, number => Page(number))
      })
    }
    :replay(excerpt) => touch_in_batches(
      excerpt.size,
      range,
      edit trail,
      edit machine,
      (done, edit batch) => {
        chunks[excerpt.chunk].read(excerpt.start + done, edit batch, number => Page(number))
      },
    )
    // Converting the ends saves checking each page's number.
    :free => for number in u32(range.from)..u32(range.to) { machine.free(Page(number)) }
  }
}

// `fill` is told how many pages have been touched so far, and chooses the next ones from `range`.
fn touch_in_batches(
  count: Int,
  range: Range,
  edit trail: Trail,
  edit machine: Machine,
  fill: fn(Int, edit [Page]),
) {
  proved require machine.has_target() and machine.is_settled()
  claim machine.is_settled()
  claim if machine.has_reached_target() {
    machine.backing.swap_outs == old machine.backing.swap_outs
  }

  search = trail.add(count, range)
  var batch = List.filled(min(count, draws.block_size), Page(0)), done = 0
  while done < count {
    size = min(count - done, batch.size)
    fill(done, edit batch[..size])
    machine.touch_all(batch[..size])
    if search is :by_list { trail.list(batch[..size]) }
    done += size
  }
}
