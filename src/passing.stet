// The swaps that a shuttle has made so far, on its way to the front of its next cell's queue.
part proofs/passing

import ./plan { Plan, VisitId }
import ./stretches { Swap }
import ./turns { Places, Turns, swap_reverses_its_pairs }

pub type Passing {
  pub readonly swaps: List<Swap> = [],  // in the order that they were made, so the nearest first

  // The leader's visits from `entry` up to `exit` have been put ahead of others.
  pub readonly entry: VisitId,
  pub readonly exit: VisitId,

  // None of the visits that they have passed has a rank below this.
  pub readonly rank: u32,

  // For proofs: the order of the turns before each swap, and after the last.
  pub readonly orders: ProofOnly<List<Places>>,
}
  claim @entry <= @exit and @orders.size == @swaps.size + 1
  claim every swap in @swaps { swap.leader == @entry and swap.leader + swap.length <= @exit }

pub fn Passing.new(turns: Turns, entry: VisitId) -> Passing {
  Passing { entry, exit: entry, rank: turns.ranks[entry], orders: proof_only([turns.places]) }
}

// Records a swap that `turns` now has. A yielder's ranks rise along its route.
pub fn Passing.add(edit self, turns: Turns, swap: Swap) {
  proved require swap.leader == @entry
  claim @entry == old @entry and @exit == max(old @exit, swap.leader + swap.length)
  claim @swaps == old @swaps + [swap] and @orders == old @orders + [turns.places]
  claim if swap.length > 0 { @rank == min(old @rank, turns.ranks[swap.their_entry()]) }

  @swaps.push(swap)
  @exit = max(@exit, swap.leader_exit())
  @rank = min(@rank, turns.ranks[swap.yielder_entry()])
  @orders = proof_only(@orders + [turns.places])
}

pub fn Passing.into_swaps(take self) -> List<Swap> { take @swaps }

// Each swap led from one of the orders to the next.
pub spec fn Passing.is_recorded(self, plan: Plan) -> Bool {
  every index, swap in @swaps { @orders[index + 1].come_from(@orders[index], plan, swap) }
}

// Each swap was allowed. Its yielder enters the stretch at `rank` or above, and doesn't park in it.
pub spec fn Passing.is_allowed(self, plan: Plan, progress: [VisitId], ranks: [u32]) -> Bool {
  opaque

  ranks.size == plan.visits.size and every swap in @swaps {
    swap.is_allowed(plan, progress)
      and ranks[swap.their_entry()] >= @rank
      and swap.their_entry() + swap.length <= plan.routes[plan.owner(swap.yielder)].last
  }
}
