// Shares uneven jobs among the cores.
//
// A tick lasts until its last guest is done, and one guest can take as long as all of a core's
// share. So the longest jobs have to start first, and are moved to the front of the parallel loop.

// Below this much effort in all, waking the other cores takes longer than the work does.
const min_shared_effort = 20_000.0

// This many can all start at once. `parallel.parts` gets a short tick going about 0.1 ms sooner
// than `parallel_each` does, but shares more jobs less evenly.
pub const few_jobs = 4

// With more jobs than this, the order matters less than the cost of moving them.
const max_ordered_jobs = 256

// An effort is a guess at how long a job takes, in touches.
pub fn is_worth_sharing(efforts: [F64]) -> Bool {
  efforts.size > 1 and efforts.sum() >= min_shared_effort
}

// Returns each job's place in the order that they should start in.
pub fn places(efforts: [F64]) -> List<Int> {
  var order = List.filled_by(efforts.size, job => job)
  if efforts.size > max_ordered_jobs { return order }
  order.sort_by(job => -efforts[job])
  var place_of = List.filled(efforts.size, 0)
  for place, job in order { place_of[job] = place }
  place_of
}

// Moves every item to its place. No two may have the same one.
pub fn arrange<T>(edit items: [T], place_of: pure fn(T) -> Int) {
  claim every item in items { (old items).any(earlier => identical(earlier, item)) }
  claim every at, item in items { place_of(item) == at }

  for at in 0..items.size {
    while place_of(items[at]) != at { items.swap(at, place_of(items[at])) }
  }
}

test "the longest jobs come first, and can be put back" (efforts: List<u8>) {
  var jobs = List.filled_by(efforts.size, job => job)
  place_of = places(efforts.map(effort => F64(effort)))
  arrange(edit jobs, job => place_of[job])
  expected = if efforts.size > max_ordered_jobs { efforts } else { efforts.sorted().reversed() }
  expect jobs.map(job => efforts[job]) == expected
  arrange(edit jobs, job => job)
  expect jobs == List.filled_by(efforts.size, job => job)
}
