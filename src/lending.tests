import ./targets { Contract }

const usual = Contract { memory: 100, minimum: 10, shares: 1000 }

fn guest(held: Pages, estimate: Pages = 0, contract: Contract = usual) -> Standing {
  usage = Usage { contract, estimate, credit: estimate }
  Standing { usage, headroom: 5, held, last_target: contract.memory }
}

test "a guest needs what it holds and its headroom, within its minimum and its memory" {
  expect [4, 6, 94, 96].map(held => guest(held).own_need()) == [10, 11, 99, 100]
  expect Standing { ..guest(50), headroom: max_pages }.own_need() == 100
}

test "a guest that has run out, or hasn't run yet, needs all of its memory" {
  expect Standing { ..guest(49), last_target: 50 }.own_need() == 54
  expect Standing { ..guest(each(50, 51)), last_target: 50 }.own_need() == 100
  expect Standing { ..guest(0), last_target: none }.own_need() == 100
}

test "a need is raised to that of a twin that's no busier, whatever its headroom" {
  expect needs([guest(20, estimate: 9), guest(60, estimate: 8), guest(30, estimate: 7)])
    == [65, 65, 35]
  expect needs([guest(20), guest(60), guest(30)]) == [65, 65, 65]
  expect needs([guest(20, estimate: 1), Standing { ..guest(20), headroom: 50 }]) == [70, 70]
}

test "a busier twin, or an idler guest with another contract, doesn't raise it" {
  expect needs([guest(20), guest(60, estimate: 1)]) == [25, 65]
  other = each(
    Contract { ..usual, memory: 99 },
    Contract { ..usual, minimum: 9 },
    Contract { ..usual, shares: 999 },
  )

  expect needs([guest(20, estimate: 1), guest(60, contract: other)]) == [25, 65]
}
