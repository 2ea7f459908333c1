// Lends the memory that a guest is due, but doesn't hold, to the guests that need it.
import ./credit { Usage }
import ./pages { Pages, max_pages }

// The room to grow that a guest keeps when it lends. With none, it would run out in every tick.
pub type Headroom = Int where 1 <= it <= max_pages

pub fn default_headroom(memory: Pages) -> Headroom {
  require memory >= 1

  memory.ceil_div(32)
}

// How a guest stood at the end of the tick before. It has no `last_target` in the run's first tick.
pub data Standing { usage: Usage, headroom: Headroom, held: Pages, last_target: Pages? }

// What a guest needs, leaving its twins aside.
pub fn Standing.own_need(self) -> Pages {
  contract = @usage.contract
  if @last_target is some(target) and @held < target {
    (@held + @headroom).clamp(contract.minimum, contract.memory)
  } else {
    contract.memory
  }
}

// Gives each guest the greatest need among itself and the twins that are at least as idle.
// Otherwise an idler twin that holds more would get the larger target.
fn needs(guests: [Standing]) -> List<Pages> {
  claim result.size == guests.size
  claim every i, idler in guests {
    every j, busier in guests {
      if idler.usage.is_idler_twin_of(busier.usage) { result[i] <= result[j] }
    }
  }

  // A guest's need is only raised for the sake of such a twin, and never cut.
  claim every i, guest in guests {
    result[i] >= guest.own_need()
      and guests.any(
        twin => twin.usage.is_idler_twin_of(guest.usage) and result[i] == twin.own_need()
      )
  }

  var order = List.filled_by(guests.size, at => at)
  order.sort_by(at => guests[at].rank())
  var all = guests.map(guest => guest.own_need())
  for place in 1..order.size {
    (idler, busier) = (order[place - 1], order[place])
    if guests[idler].usage.contract == guests[busier].usage.contract {
      all[busier] = max(all[busier], all[idler])
    }
  }

  all
}

// Puts twins together, with the idlest first. Of equally idle ones, the greatest need comes first.
fn Standing.rank(self) -> (Int, Int, Int, Int, Int) {
  contract = @usage.contract
  (contract.memory, contract.minimum, contract.shares, @usage.estimate, -@own_need())
}
