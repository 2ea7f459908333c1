import ./pages { Page }

fn expect_plain_draws(size: Int, first: Pages, count: Pages, start: Rng) {
  var pages = List.filled(size, Page(0)), rng = start, plain = start
  fill(edit pages, first, count, edit rng, number => Page(number))
  expect pages == List.filled_by(size, _ => Page(first + plain.below(count)))
  expect rng.next() == plain.next()
}

test "it draws what the generator would" (seed: u64, first: u16, count: u16) {
  expect_plain_draws(each(0, 100, block_size), first, 1 + Int(count), random.new(seed))
}

test "the count can be as large as a workload" {
  expect_plain_draws(block_size, 0, each(1, 1 << 31, 0xffff_ffff), random.new(1))
}

// Returns the state that comes before this one.
fn stepped_back(state: (u64, u64, u64, u64)) -> (u64, u64, u64, u64) {
  (a, b, c, d) = state
  b_xor_d = d.rotate_right(45)
  mixed = b ^ c
  old_a = a ^ b_xor_d
  old_b = mixed ^ (mixed <<% 17) ^ (mixed <<% 34) ^ (mixed <<% 51)
  (old_a, old_b, b ^ old_a ^ old_b, b_xor_d ^ old_b)
}

test "a draw that the generator rejects is replaced, wherever it is in a block" {
  // A state whose second word is 0 draws 0, which is rejected unless the count is a power of two.
  var state: (u64, u64, u64, u64) = (0x1234_5678_9abc, 0, 0xdef0_1234_5678, 0x9abc_def0_1234)
  for _ in 0..each(0, 1, stretch + 7, block_size - 1) { state = stepped_back(state) }
  var rng = Rng.from_stand_in(state) else panic("the state isn't all zeros")
  expect_plain_draws(block_size, 5, 1000, rng)
  var pages = List.filled(block_size, Page(0))
  expect not fill_block(edit pages, 5, 1000, edit rng, number => Page(number))
}
