// Lends the memory that a guest is due, but doesn't hold, to the guests that need it.
import ./credit { Usage }
import ./pages { Pages, max_pages }
import ./targets { Contract, Demand, Tax }

// The room to grow that a guest keeps when it lends. With none, it would run out in every tick.
pub type Headroom = Int where 1 <= it <= max_pages

pub fn default_headroom(memory: Pages) -> Headroom {
  require memory >= 1

  memory.ceil_div(32)
}

// How a guest stood at the end of the tick before. It has no `last_target` in the run's first tick.
pub data Standing { usage: Usage, headroom: Headroom, held: Pages, last_target: Pages? }

// What a guest needs, leaving its twins aside.
pub fn Standing.own_need(self) -> Pages {
  contract = @usage.contract
  if @last_target is some(target) and @held < target {
    (@held + @headroom).clamp(contract.minimum, contract.memory)
  } else {
    contract.memory
  }
}

// A guest's target for one tick, and what it came from. `due` is its target if nothing is lent.
pub data Grant { due: Pages, need: Pages, target: Pages }

pub fn Grant.lent(self) -> Pages { max(@due - @target, 0) }

pub fn Grant.borrowed(self) -> Pages { max(@target - @due, 0) }

// `held` is what the guest holds at the end of the tick.
pub fn Grant.is_recalled(self, held: Pages) -> Bool { @lent() > 0 and held >= @target }

// Returns a grant for each guest, in the same order.
pub fn divide(host: Pages, guests: [Standing], tax: Tax) -> List<Grant> {
  proved require guests.sum(guest => guest.usage.contract.minimum) <= host
  claim result.size == guests.size
  claim result.sum(grant => grant.target) <= host
  claim every i, guest in guests {
    guest.usage.contract.minimum <= result[i].target <= guest.usage.contract.memory
  }

  // A target is never below both the guest's due and its need.
  claim every i, guest in guests {
    result[i].target >= min(result[i].due, result[i].need) and result[i].need >= guest.own_need()
  }

  // Of two guests with the same contract, the idler never gets the larger target.
  claim every i, idler in guests {
    every j, busier in guests {
      if idler.usage.is_idler_twin_of(busier.usage) { result[i].target <= result[j].target }
    }
  }

  // Nobody goes short while memory is left over, apart from less than a page for each guest.
  claim host - result.sum(grant => grant.target) < guests.size
    or every i, guest in guests { result[i].target == guest.usage.contract.memory }

  demands = credit.demands(guests.map(guest => guest.usage))
  dues = targets.divide(host, demands, tax)
  needed = needs(guests)
  is_scarce = needed.sum() > host
  bounded = List.filled_by(guests.size, at => bound(demands[at], needed[at], is_scarce))
  given = targets.divide(host, bounded, tax)
  List.filled_by(guests.size, at => Grant { due: dues[at], need: needed[at], target: given[at] })
}

// A need is the most that a guest gets if the needs don't all fit in the host, or else the least.
fn bound(demand: Demand, need: Pages, is_scarce: Bool) -> Demand {
  contract = if is_scarce {
    Contract { ..demand.contract, memory: need }
  } else {
    Contract { ..demand.contract, minimum: need }
  }

  Demand { ..demand, contract }
}

// Gives each guest the greatest need among itself and the twins that are at least as idle.
// Otherwise an idler twin that holds more would get the larger target.
fn needs(guests: [Standing]) -> List<Pages> {
  claim result.size == guests.size
  claim every i, idler in guests {
    every j, busier in guests {
      if idler.usage.is_idler_twin_of(busier.usage) { result[i] <= result[j] }
    }
  }

  // A guest's need is only raised for the sake of such a twin, and never cut.
  claim every i, guest in guests {
    result[i] >= guest.own_need()
      and guests.any(
        twin => twin.usage.is_idler_twin_of(guest.usage) and result[i] == twin.own_need()
      )
  }

  var order = List.filled_by(guests.size, at => at)
  order.sort_by(at => guests[at].rank())
  var all = guests.map(guest => guest.own_need())
  for place in 1..order.size {
    (idler, busier) = (order[place - 1], order[place])
    if guests[idler].usage.contract == guests[busier].usage.contract {
      all[busier] = max(all[busier], all[idler])
    }
  }

  all
}

// Puts twins together, with the idlest first. Of equally idle ones, the greatest need comes first.
fn Standing.rank(self) -> (Int, Int, Int, Int, Int) {
  contract = @usage.contract
  (contract.memory, contract.minimum, contract.shares, @usage.estimate, -@own_need())
}
