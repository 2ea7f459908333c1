// Lends the memory that a guest is due, but doesn't hold, to the guests that need it.
import ./credit { Usage }
import ./pages { Pages, max_pages }
import ./targets { Contract, Demand, Tax }

// The room to grow that a guest keeps when it lends. With none, it would run out in every tick.
pub type Headroom = Int where 1 <= it <= max_pages

pub fn default_headroom(memory: Pages) -> Headroom {
  require memory >= 1

  memory.ceil_div(32)
}

// How a guest stood at the end of the tick before. It has no `last_target` in the run's first tick.
pub data Standing { usage: Usage, headroom: Headroom, held: Pages, last_target: Pages? }

// What a guest needs, leaving its twins aside.
pub fn Standing.own_need(self) -> Pages {
  claim @usage.contract.minimum <= result <= @usage.contract.limit

  contract = @usage.contract
  if @last_target is some(target) and @held < target {
    (@held + @headroom).clamp(contract.minimum, contract.limit)
  } else {
    contract.limit
  }
}

// A guest's target for one tick, and what it came from. `due` is its target if nothing is lent.
pub data Grant { due: Pages, need: Pages, target: Pages }

pub fn Grant.lent(self) -> Pages { max(@due - @target, 0) }

pub fn Grant.borrowed(self) -> Pages { max(@target - @due, 0) }

// `held` is what the guest holds at the end of the tick.
pub fn Grant.is_recalled(self, held: Pages) -> Bool { @lent() > 0 and held >= @target }

// Returns a grant for each guest, in the same order.
pub fn divide(host: Pages, guests: [Standing], tax: Tax) -> List<Grant> {
  proved require guests.sum(guest => guest.usage.contract.minimum) <= host
  claim result.size == guests.size
  claim result.sum(grant => grant.target) <= host
  claim every i, guest in guests {
    guest.usage.contract.minimum <= result[i].target <= guest.usage.contract.limit
      and result[i].due <= guest.usage.contract.limit
  }

  // A guest's due is its target if nothing is lent.
  claim every i, due in targets.divide(
    host,
    credit.demands(guests.map(guest => guest.usage)),
    tax,
  ) {
    result[i].due == due
  }

  // A target is never below both the guest's due and its need.
  claim every grant in result { grant.target >= min(grant.due, grant.need) }
  claim every i, guest in guests {
    guest.own_need() <= result[i].need <= guest.usage.contract.limit
  }

  // Nobody gets more than its need while another gets less.
  claim if result.sum(grant => grant.need) > host {
    every grant in result { grant.target <= grant.need }
  } else {
    every grant in result { grant.target >= grant.need }
  }

  // Of two twins, the idler never gets the larger target, unless the busier one is at its limit.
  claim every i, idler in guests {
    every j, busier in guests {
      if idler.usage.is_idler_twin_of(busier.usage) {
        min(result[i].target, busier.usage.contract.limit) <= result[j].target
      }
    }
  }

  // Nobody goes short while memory is left over, apart from less than a page for each guest.
  claim host - result.sum(grant => grant.target) < guests.size
    or every i, guest in guests { result[i].target == guest.usage.contract.limit }

  demands = credit.demands(guests.map(guest => guest.usage))
  dues = targets.divide(host, demands, tax)
  needed = needs(guests)
  is_scarce = needed.sum() > host
  bounded = bound_all(demands, needed, is_scarce)
  prove if is_scarce {
    bounded.sum(demand => demand.floor) == demands.sum(demand => demand.floor)
  }

  prove if is_scarce { bounded.sum(demand => demand.ceiling) == needed.sum() }

  prove if not is_scarce { bounded.sum(demand => demand.floor) == needed.sum() }

  given = targets.divide(host, bounded, tax)
  proof if is_scarce { targets.caps_only_free_memory(host, demands, bounded, tax) }
  List.filled_by(guests.size, at => Grant { due: dues[at], need: needed[at], target: given[at] })
}

// A need is the most that a guest gets if the needs don't all fit in the host, or else the least.
fn bound_all(demands: [Demand], needed: [Pages], is_scarce: Bool) -> List<Demand> {
  proved require needed.size == demands.size
  proved require every i, demand in demands { demand.floor <= needed[i] <= demand.ceiling }

  claim result.size == demands.size
  claim every i, demand in demands {
    result[i].credit == demand.credit
      and result[i].shares == demand.shares
      and result[i].floor == (if is_scarce { demand.floor } else { needed[i] })
      and result[i].ceiling == (if is_scarce { needed[i] } else { demand.ceiling })
  }

  List.filled_by(demands.size, at => {
    if is_scarce {
      Demand { ..demands[at], ceiling: needed[at] }
    } else {
      Demand { ..demands[at], floor: needed[at] }
    }
  })
}

// Gives each guest the greatest need among itself and the twins that are at least as idle, up to
// its limit. Otherwise an idler twin that holds more would get the larger target.
fn needs(guests: [Standing]) -> List<Pages> {
  claim result.size == guests.size
  claim every i, idler in guests {
    every j, busier in guests {
      if idler.usage.is_idler_twin_of(busier.usage) {
        min(result[i], busier.usage.contract.limit) <= result[j]
      }
    }
  }

  // A guest's need is only raised for the sake of such a twin, and never cut.
  claim every i, guest in guests {
    result[i] >= guest.own_need()
      and guests.any(
        twin => twin.usage.is_idler_twin_of(guest.usage)
          and result[i] == min(twin.own_need(), guest.usage.contract.limit)
      )
  }

  var order = List.filled_by(guests.size, at => at)
  order.sort_by(at => guests[at].rank())
  var all = guests.map(guest => guest.own_need())
  for place in 1..order.size {
    invariant every later in place..order.size {
      all[order[later]] == guests[order[later]].own_need()
    }

    invariant every i, guest in guests { all[i] >= guest.own_need() }

    // The guests that are done are in the right order among themselves.
    invariant every a in 0..min(place, order.size) {
      every b in 0..min(place, order.size) {
        if guests[order[a]].usage.is_idler_twin_of(guests[order[b]].usage) {
          all[order[a]] <= all[order[b]]
        }
      }
    }

    (idler, busier) = (order[place - 1], order[place])
    if guests[idler].usage.contract.is_twin_of(guests[busier].usage.contract) {
      all[busier] = max(all[busier], all[idler])
    }
  }

  // This comes last, since a guest with a low limit still passes a need on to its busier twins.
  spec raised = all
  prove every i, guest in guests {
    guests.any(twin => twin.usage.is_idler_twin_of(guest.usage) and raised[i] == twin.own_need())
  }

  for at, edit need in all {
    invariant every i in 0..at { all[i] == min(raised[i], guests[i].usage.contract.limit) }

    need = min(need, guests[at].usage.contract.limit)
  }

  all
}

// Puts twins together, with the idlest first. Of equally idle ones, the greatest need comes first.
fn Standing.rank(self) -> (Int, Int, Int, Int, Int) {
  contract = @usage.contract
  (contract.memory, contract.minimum, contract.shares, @usage.estimate, -@own_need())
}
