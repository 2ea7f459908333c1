const hot = Range { from: 0, to: 1000 }
const distant = Range { from: 900_000, to: 900_001 }
const wide = Range { from: 0, to: 1_000_000 }

test "the gap between two ranges isn't swept" {
  var trail = Trail.new()
  expect trail.add(500, hot) is :by_sweep and trail.add(1, distant) is :by_sweep
  expect trail.ranges == [hot, distant]
}

test "a few touches over a wide range are listed" {
  var trail = Trail.new()
  expect trail.add(500, hot) is :by_sweep and trail.add(3, wide) is :by_list
  expect trail.ranges == [hot]
}

test "sparse touches that add up to many are found in one sweep" {
  var trail = Trail.new()
  for _ in 0..100 {
    if trail.add(100, wide) is :by_list { trail.list(List.filled(100, Page(7))) }
  }

  expect trail.ranges == [wide] and trail.pages.is_empty()
}

test "the most touches that a line can have are swept" {
  var trail = Trail.new()
  expect trail.add(Int.max_value(), wide) is :by_sweep and trail.ranges == [wide]
}
