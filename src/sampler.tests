// Runs one tick, in which the guest touches each frame that `is_busy` picks.
fn Sampler.run_tick(edit self, is_busy: fn(Int) -> Bool, balloon: Pages = 0) {
  @begin_tick(@memory - balloon, @memory)
  @end_tick(slot => is_busy(slot))
}

test "the estimate falls slowly and rises at once" {
  var sampler = Sampler.new(1600, 100, random.new(1)), estimates = List<Int>()
  for busy in [0, 0, 0, 1200, 400] {
    sampler.run_tick(number => number < busy)
    estimates.push(sampler.estimate)
  }

  expect estimates == [1200, 900, 675, 1200, 1000]
}

test "a guest that's smaller than the sample is measured exactly" (is_busy: [Bool; 7]) {
  var sampler = Sampler.new(7, 100, random.new(1))
  for _ in 0..7 { sampler.run_tick(number => is_busy[number]) }
  expect sampler.estimate == is_busy.count(busy => busy)
}

test "scattered use is estimated to within a tenth of the guest's memory" {
  percent = each(5, 30, 70)
  var sampler = Sampler.new(10_000, 100, random.new(1)), rng = random.new(2), total = 0
  is_busy = List.filled_by(10_000, _ => rng.below(100) < percent)
  for tick in 0..40 {
    sampler.run_tick(number => is_busy[number])
    if tick >= 20 { total += sampler.estimate }
  }

  expect (total / 20 - percent * 100).abs() < 1000
}

test "a tick costs one trap for each sample, however large and busy the guest is" {
  memory = each(100, 101, 199, 100_000)
  var sampler = Sampler.new(memory, 100, random.new(1))
  for _ in 0..3 { sampler.run_tick(_ => true) }
  expect (sampler.traps, sampler.estimate) == (300, memory)
}

test "a frame from an earlier sample no longer traps" {
  var sampler = Sampler.new(10_000, 10, random.new(1))
  sampler.run_tick(_ => false)
  sampler.run_tick(_ => true)
  expect sampler.traps == 10
}

test "a guest that uses all that the balloon leaves it is credited with twice that" {
  (busy, expected) = each((200, 400), (198, 198))
  var sampler = Sampler.new(1000, 100, random.new(1))
  for _ in 0..30 { sampler.run_tick(number => number < busy, balloon: 800) }
  expect (sampler.estimate, sampler.credit) == (busy, expected)
}
