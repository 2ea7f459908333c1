fn usage(estimate: Pages, credit: Pages, memory: Pages = 1000, limit: Pages? = none) -> Usage {
  Usage {
    contract: Contract { memory, minimum: 1, limit: limit else memory, shares: 1 },
    estimate,
    credit,
  }
}

fn credits(usages: [Usage]) -> List<Pages> { demands(usages).map(demand => demand.credit) }

test "a starved guest's credit stops at that of a busier twin" {
  expect credits([usage(425, 850), usage(600, 600), usage(100, 100)]) == [600, 600, 100]
  expect credits([usage(425, 850), usage(425, 425)]) == [425, 425]
}

test "an idler twin, or a busier guest with another contract, doesn't hold it back" {
  expect credits([usage(425, 850), usage(424, 424)]) == [850, 424]
  expect credits([usage(425, 850), usage(600, 600, memory: 999)]) == [850, 600]
}

test "guests with different limits are still twins" {
  expect credits([usage(425, 850, limit: 900), usage(600, 600)]) == [600, 600]
  expect credits([usage(425, 850), usage(600, 600, limit: 900)]) == [600, 600]
}
