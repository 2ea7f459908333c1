// Shares uneven jobs among the cores.
//
// A tick lasts until its last guest is done, and one guest can take as long as all of a core's
// share. So the longest jobs have to start first, which a plain parallel loop doesn't see to.
import parallel

// Below this much effort in all, waking the other cores takes longer than the work does.
const min_shared_effort = 20_000.0

// With more jobs than this, the order matters less than the cost of handing them out singly.
const max_ordered_jobs = 256

data Job<T> { index: Int, item: T }

data Agenda<T> { waiting: List<Job<T>>, done: List<Job<T>> }

// Calls `run` once for each item. An effort is a guess at how long that takes, in touches.
pub fn run_each<T: Owned>(edit items: List<T>, efforts: [F64], run: pure fn(Int, edit T)) {
  require efforts.size == items.size

  if items.size == 1 or efforts.sum() < min_shared_effort {
    for index in 0..items.size { run(index, edit items[index]) }
  } else if items.size > max_ordered_jobs {
    items.parallel_each((index, edit item) => run(index, edit item))
  } else {
    items = longest_first(replace(edit items, []), efforts, run)
  }
}

fn longest_first<T: Owned>(
  take items: List<T>,
  efforts: [F64],
  run: pure fn(Int, edit T),
) -> List<T> {
  var waiting = List<Job<T>>()
  for index, item in take items { waiting.push(Job { index, item }) }
  waiting.sort_by(job => efforts[job.index])
  var agenda = parallel.work_through(
    Agenda { waiting, done: [] },
    at_once: max_ordered_jobs,
    next: (edit jobs) => jobs.waiting.pop(),
    run: (take job) => {
      run(job.index, edit job.item)
      job
    },
    finish: (edit jobs, take job) => jobs.done.push(job),
  )

  agenda.done.sort_by(job => job.index)
  var finished = List<T>()
  for job in take agenda.done { finished.push(take job.item) }
  finished
}

test "every item is run once, and keeps its place" (drawn: List<u16>) {
  efforts = List.filled_by(each(1, 5, max_ordered_jobs + 1), at => F64(drawn.get(at) else 0))
  var items = List.filled_by(efforts.size, index => "{index}")
  run_each(edit items, efforts, (index, edit item) => item.add("={index}"))
  expect items == List.filled_by(efforts.size, index => "{index}={index}")
}
