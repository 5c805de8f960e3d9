// The stretch of cells that two shuttles share, over which a swap changes their order.
part sharing

import ./plan { Plan, VisitId }
import ./refusals { Refusal }

// Two shuttles change places over all the consecutive cells that they share. Over any less, one
// would have to get past the other inside the stretch.
pub data Swap {
  leader: VisitId,   // where the shuttle that now goes first enters the stretch
  yielder: VisitId,  // the other shuttle's visit to that same cell
  length: u32 = 1,
  is_head_on: Bool = false,
}

// Returns the leader's and the yielder's visits to the cell that's `offset` into the stretch.
pub fn Swap.visits(self, offset: u32) -> (VisitId, VisitId) {
  (@leader + offset, if @is_head_on { @yielder - offset } else { @yielder + offset })
}

// The first visits that each shuttle makes in the stretch, and after it.
pub fn Swap.yielder_entry(self) -> VisitId {
  if @is_head_on { @yielder - (@length - 1) } else { @yielder }
}

pub fn Swap.leader_exit(self) -> VisitId { @leader + @length }
pub fn Swap.yielder_exit(self) -> VisitId { @yielder_entry() + @length }

// The stretch begins at `leader`. Had its shuttle come through the same cell as the other's, that
// one would be in the stretch already, and the swap is refused anyway.
pub fn shared_stretch(plan: Plan, leader: VisitId, yielder: VisitId) -> Swap {
  claim if succeeds { result.leader == leader and result.yielder == yielder }

  // It goes on until the routes part, and they part at once the other way.
  claim if succeeds and result.shares(plan, 0) {
    result.is_shared(plan)
      and not result.shares(plan, result.length)
      and not result.reversed().shares(plan, 1)
  }

  along = extended(plan, Swap { leader, yielder })
  against = extended(plan, Swap { leader, yielder, is_head_on: true })

  // If the yielder turns back, its route meets the leader's both ways. To swap over only one of
  // them would make a circle.
  if min(along.length, against.length) > 1 { fail Refusal(along, :circular_wait) }
  if against.length > 1 { against } else { along }
}

fn extended(plan: Plan, take swap: Swap) -> Swap {
  claim result == Swap { ..swap, length: result.length }
  claim if swap.is_shared(plan) {
    result.is_shared(plan) and not result.shares(plan, result.length)
  }

  leader_end = plan.ends[plan.shuttle_of(swap.leader)]
  route = plan.route_of(swap.yielder)
  yielder_end = if swap.is_head_on { route.first } else { route.last }
  loop {
    (leader, yielder) = swap.visits(swap.length - 1)
    if leader == leader_end or yielder == yielder_end { return swap }
    (next_leader, next_yielder) = swap.visits(swap.length)
    if plan.visits[next_leader] != plan.visits[next_yielder] { return swap }
    swap.length += 1
  }
}
