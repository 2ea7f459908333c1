import random
import ./plain/lending as plain

const usual = Contract { memory: 100, minimum: 10, limit: 100, shares: 1000 }

fn guest(held: Pages, estimate: Pages = 0, contract: Contract = usual) -> Standing {
  usage = Usage { contract, estimate, credit: estimate }
  Standing { usage, headroom: 5, held, last_target: contract.memory }
}

test "a guest needs what it holds and its headroom, within its minimum and its memory" {
  expect [4, 6, 94, 96].map(held => guest(held).own_need()) == [10, 11, 99, 100]
  expect Standing { ..guest(50), headroom: max_pages }.own_need() == 100
}

test "a guest that has run out, or hasn't run yet, needs all of its memory" {
  expect Standing { ..guest(49), last_target: 50 }.own_need() == 54
  expect Standing { ..guest(each(50, 51)), last_target: 50 }.own_need() == 100
  expect Standing { ..guest(0), last_target: none }.own_need() == 100
}

test "a need is raised to that of a twin that's no busier, whatever its headroom" {
  expect needs([guest(20, estimate: 9), guest(60, estimate: 8), guest(30, estimate: 7)])
    == [65, 65, 35]
  expect needs([guest(20), guest(60), guest(30)]) == [65, 65, 65]
  expect needs([guest(20, estimate: 1), Standing { ..guest(20), headroom: 50 }]) == [70, 70]
}

test "a busier twin, or an idler guest with another contract, doesn't raise it" {
  expect needs([guest(20), guest(60, estimate: 1)]) == [25, 65]
  other = each(
    Contract { ..usual, memory: 99, limit: 99 },
    Contract { ..usual, minimum: 9 },
    Contract { ..usual, shares: 999 },
  )

  expect needs([guest(20, estimate: 1), guest(60, contract: other)]) == [25, 65]
}

const limited = Contract { ..usual, limit: 40 }

test "a guest needs its limit where it would need more" {
  expect [34, 36, 90].map(held => guest(held, contract: limited).own_need()) == [39, 40, 40]
  expect Standing { ..guest(20, contract: limited), last_target: each(20, none) }.own_need() == 40
}

test "a twin's need is raised only to its own limit, but is passed on in full" {
  expect needs([guest(60), guest(20, 1, limited), guest(20, 2)]) == [65, 40, 65]
  expect needs([guest(90, 0, limited), guest(20, 1)]) == [40, 40]
}

test "what a limit keeps from a guest isn't lent" {
  expect divide(120, [guest(40, 100, limited), guest(100, 100)], 75)
    == [Grant { due: 40, need: 40, target: 40 }, Grant { due: 80, need: 100, target: 80 }]
}

// Two busy guests that aren't twins. Each is due half of the host, and the second has run out.
fn lender_and_borrower(host: Pages, held: Pages) -> List<Grant> {
  lender = guest(held, estimate: 100, contract: Contract { ..usual, memory: 99, limit: 99 })
  divide(host, [lender, guest(100, estimate: 100)], 75)
}

test "if the needs don't fit in the host, nobody gets more than its need" {
  expect lender_and_borrower(100, held: 15)
    == [Grant { due: 50, need: 20, target: 20 }, Grant { due: 50, need: 100, target: 80 }]
}

test "if the needs fit, nobody gets less than its need" {
  expect lender_and_borrower(120, held: 15).map(grant => grant.target) == [20, 100]
  expect lender_and_borrower(150, held: 15).map(grant => grant.target) == [50, 100]
}

test "a guest that needs its due lends nothing" {
  expect lender_and_borrower(100, held: each(45, 70)).map(grant => grant.target) == [50, 50]
}

test "only a guest that has lent is recalled, once it holds its target" {
  lender = Grant { due: 50, need: 20, target: 20 }
  borrower = Grant { due: 50, need: 100, target: 80 }
  expect (lender.lent(), lender.borrowed(), borrower.lent(), borrower.borrowed()) == (30, 0, 0, 30)
  expect [19, 20, 21].map(held => lender.is_recalled(held)) == [false, true, true]
  expect not borrower.is_recalled(80) and not Grant { ..lender, due: 20 }.is_recalled(20)
}

test "the largest guests don't overflow" {
  contract = Contract { memory: max_pages, minimum: 1, limit: max_pages, shares: 1 }
  guests = [guest(0, 0, contract), guest(max_pages, 1, contract), guest(max_pages, 1, contract)]
  expect divide(max_pages, guests, 99).map(grant => grant.target)
    == [5, (max_pages - 5) / 2, (max_pages - 5) / 2]
}

// There are only three contracts and a few estimates, so that twins and ties are common. Some
// guests have a limit of their own.
fn random_guests(edit rng: random.Rng) -> List<Standing> {
  contracts = List.filled_by(3, _ => {
    memory = rng.between(1, 16)
    minimum = rng.between(1, memory.ceil_div(2))
    Contract { memory, minimum, limit: memory, shares: rng.between(1, 4) }
  })

  List.filled_by(rng.between(1, 6), _ => {
    var contract = contracts[rng.below(3)]
    memory = contract.memory
    if rng.chance(0.3) {
      contract = Contract { ..contract, limit: rng.between(contract.minimum, memory) }
    }

    estimate = memory * rng.below(4) / 3
    Standing {
      usage: Usage { contract, estimate, credit: rng.between(estimate, memory) },
      headroom: rng.between(1, 4),
      held: rng.between(0, rng.between(0, memory)),
      last_target: if rng.chance(0.9) {
        rng.between(contract.minimum, contract.limit)
      } else {
        none
      },
    }
  })
}

test "it agrees with the plain model" (seed: u64, tax: Tax) {
  var rng = random.new(seed)
  guests = random_guests(edit rng)
  least = guests.sum(guest => guest.usage.contract.minimum)
  host = rng.between(least, guests.sum(guest => guest.usage.contract.memory) + 1)
  expect divide(host, guests, tax) == plain.divide(host, guests, tax)
}
