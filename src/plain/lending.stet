// Lending as README.md words it. It compares every pair of guests, and buys a page at a time.
import ../lending { Grant, Standing }
import ../pages { Pages }

pub fn divide(host: Int, guests: [Standing], tax: Int) -> List<Grant> {
  minimums = guests.map(guest => guest.usage.contract.minimum)
  limits = guests.map(guest => guest.usage.contract.limit)
  needs = guests.map(guest => raised_need(guest, guests))
  dues = divide_between(host, guests, tax, minimums, limits)
  targets = if needs.sum() > host {
    divide_between(host, guests, tax, minimums, needs)
  } else {
    divide_between(host, guests, tax, needs, limits)
  }

  List.filled_by(guests.size, at => Grant { due: dues[at], need: needs[at], target: targets[at] })
}

fn need(guest: Standing) -> Pages {
  limit = guest.usage.contract.limit
  last_target = guest.last_target else return limit
  if guest.held >= last_target { return limit }
  min(max(guest.held + guest.headroom, guest.usage.contract.minimum), limit)
}

fn are_twins(guest: Standing, other: Standing) -> Bool {
  (a, b) = (guest.usage.contract, other.usage.contract)
  (a.memory, a.minimum, a.shares) == (b.memory, b.minimum, b.shares)
}

fn raised_need(guest: Standing, guests: [Standing]) -> Pages {
  var most = need(guest)
  for other in guests {
    if are_twins(guest, other) and other.usage.estimate <= guest.usage.estimate {
      most = max(most, need(other))
    }
  }

  min(most, guest.usage.contract.limit)
}

fn capped_credit(guest: Standing, guests: [Standing]) -> Pages {
  var least = guest.usage.credit
  for other in guests {
    if are_twins(guest, other) and other.usage.estimate >= guest.usage.estimate {
      least = min(least, other.usage.credit)
    }
  }

  least
}

// Raises the budgets in steps that are too small to add more than a page to any of them.
fn divide_between(
  host: Int,
  guests: [Standing],
  tax: Int,
  lowest: [Pages],
  highest: [Pages],
) -> List<Pages> {
  var steps_per_share = 1
  for guest in guests {
    shares = guest.usage.contract.shares
    steps_per_share *= shares / steps_per_share.gcd(shares)
  }

  credits = guests.map(guest => capped_credit(guest, guests))
  var best = copy lowest, steps = 0
  while best != highest {
    next: List<Pages> = List.filled_by(guests.size, at => {
      budget = steps * guests[at].usage.contract.shares / steps_per_share
      max(bought(budget, credits[at], tax, highest[at]), lowest[at])
    })

    if next.sum() > host { break }
    best = next
    steps += 1
  }

  best
}

// Money is in units of 1 / (100 - tax).
fn bought(budget: Int, credit: Pages, tax: Int, most: Pages) -> Pages {
  var money = budget * (100 - tax)
  for page in 0..most {
    money -= if page < credit { 100 - tax } else { 100 }
    if money < 0 { return page }
  }

  most
}
