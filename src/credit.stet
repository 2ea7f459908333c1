// Decides how many of each guest's pages are let off the tax on idle memory.
//
// A guest that may be starved asks for more credit than its samples showed. That's only a guess, so
// it mustn't put the guest ahead of a twin that was seen to use more.
import ./pages { Pages }
import ./targets { Contract, Demand }

// What the sampler has found of a guest.
pub data Usage { contract: Contract, estimate: Pages, credit: Pages }

pub spec fn Usage.is_idler_twin_of(self, other: Usage) -> Bool {
  @contract.is_twin_of(other.contract) and @estimate <= other.estimate
}

// Gives each guest the least credit among itself and the twins that are at least as busy.
pub fn demands(usages: [Usage]) -> List<Demand> {
  claim result.size == usages.size
  claim every i, usage in usages {
    result[i].shares == usage.contract.shares
      and result[i].floor == usage.contract.minimum
      and result[i].ceiling == usage.contract.limit
  }

  claim every i, idler in usages {
    every j, busier in usages {
      if idler.is_idler_twin_of(busier) { result[i].credit <= result[j].credit }
    }
  }

  // A guest's credit is only cut for the sake of such a twin, and never raised.
  claim every i, usage in usages {
    result[i].credit <= usage.credit
      and usages.any(twin => usage.is_idler_twin_of(twin) and result[i].credit == twin.credit)
  }

  var order = List.filled_by(usages.size, at => at)
  order.sort_by(at => usages[at].rank())
  var all = usages.map(usage => usage.contract.demand(usage.credit))
  for place in 1..order.size {
    invariant every later in place..order.size {
      all[order[later]].credit == usages[order[later]].credit
    }

    invariant every i, usage in usages { all[i].credit <= usage.credit }

    // The guests that are done are in the right order among themselves.
    invariant every a in 0..min(place, order.size) {
      every b in 0..min(place, order.size) {
        if usages[order[a]].is_idler_twin_of(usages[order[b]]) {
          all[order[a]].credit <= all[order[b]].credit
        }
      }
    }

    (busier, idler) = (order[place - 1], order[place])
    if usages[busier].contract.is_twin_of(usages[idler].contract) {
      all[idler].credit = min(all[idler].credit, all[busier].credit)
    }
  }

  all
}

// Puts twins together, with the busiest first. Of equally busy ones, the least credit comes first.
fn Usage.rank(self) -> (Int, Int, Int, Int, Int) {
  (@contract.memory, @contract.minimum, @contract.shares, -@estimate, @credit)
}
