fn demand(memory: Pages, credit: Pages, minimum: Pages = 1, shares: Shares = 1000) -> Demand {
  Contract { memory, minimum, limit: memory, shares }.demand(credit)
}

fn Demand.limited(self, limit: Pages) -> Demand { Demand { ..self, ceiling: limit } }

test "everyone gets all of their memory if the host has enough" {
  expect divide(300, [demand(100, 0), demand(200, 200)], 99) == [100, 200]
  expect divide(300, [], 75) == []
}

test "busy guests divide the host by their shares" {
  expect divide(900, [demand(1000, 1000, shares: 2000), demand(1000, 1000)], 75) == [600, 300]
}

test "at a tax of 75%, an idle page costs as much as four that are in use" {
  expect divide(1000, [demand(1000, 0), demand(1000, 1000)], 75) == [200, 800]
  expect divide(1000, [demand(1000, 100), demand(1000, 1000)], 75) == [260, 740]
}

test "with no tax, idleness makes no difference" {
  expect divide(1000, [demand(1000, 0), demand(1000, 1000)], 0) == [500, 500]
}

test "a minimum outranks both shares and the tax" {
  idler = demand(1000, 0, minimum: 700, shares: 1)
  expect divide(1000, [idler, demand(1000, 1000, shares: max_shares)], 99) == [700, 300]
  expect divide(701, [idler, demand(1000, 1000)], 99) == [700, 1]
}

test "what a limit keeps from a guest goes to the others by their shares" {
  others = [demand(1000, 1000, shares: 2000), demand(1000, 1000)]
  expect divide(1000, [demand(1000, 1000).limited(100)] + others, 75) == [100, 600, 300]
  expect divide(1000, [demand(1000, 1000).limited(251)] + others, 75) == [250, 500, 250]
}

test "what no guest can take stays unassigned" {
  expect divide(1000, [demand(1000, 1000).limited(100), demand(200, 0)], 75) == [100, 200]
}

test "a page that equal guests can't split goes to neither" {
  expect divide(101, [demand(100, 100), demand(100, 100)], 75) == [50, 50]
}

test "the largest guests and the most uneven shares don't overflow" {
  demands = [demand(max_pages, 0, shares: 1), demand(max_pages, max_pages, shares: max_shares)]

  // The first has a millionth of the budget, and pays a hundred times as much for a page.
  expect divide(max_pages, demands, 99) == [42, max_pages - 42]
  expect divide(max_pages, demands[..1], 99) == [max_pages]
}

type Few = Int where 0 <= it <= 12
type FewShares = Int where 1 <= it <= 4
data SmallGuest { minimum: Few, extra: Few, credit: Few, shares: FewShares, above_limit: Few }
type SmallGuests = List<SmallGuest> where it.size <= 5

// Buys a page at a time until the money runs out. Amounts are in units of 1 / (100 - tax).
fn plain_target(guest: Demand, whole_budget: Int, tax: Int) -> Int {
  var money = whole_budget * (100 - tax), bought = 0
  while bought < guest.ceiling {
    money -= if bought < guest.credit { 100 - tax } else { 100 }
    if money < 0 { break }
    bought += 1
  }

  max(bought, guest.floor)
}

// Raises the budget of a share by a twelfth at a time, which misses no step for up to four shares.
fn plain_divide(host: Int, demands: [Demand], tax: Int) -> List<Int> {
  var best = List<Int>(), twelfths = 0
  loop {
    next = demands.map(guest => plain_target(guest, twelfths * guest.shares / 12, tax))
    if next.sum() > host { return best }
    if next.sum() == demands.sum(guest => guest.ceiling) { return next }
    best = next
    twelfths += 1
  }
}

test "it agrees with buying a page at a time" (guests: SmallGuests, spare: Few, tax: Tax) {
  demands = guests.map(guest => {
    limit = 1 + guest.minimum + guest.extra
    memory = limit + guest.above_limit
    Contract { memory, minimum: 1 + guest.minimum, limit, shares: guest.shares }.demand(
      guest.credit
    )
  })

  host = demands.sum(guest => guest.floor) + 2 * spare
  expect divide(host, demands, tax).map(target => Int(target)) == plain_divide(host, demands, tax)
}
