// Changes the links of the turns, to make a swap or to undo it.
part of turns

// Takes back all of a shuttle's swaps.
fn Turns.undo(edit self, plan: Plan, passing: Passing) {
  proved require @are_linked(plan) and passing.is_recorded(plan)
  proved require @places == passing.orders[passing.swaps.size]
  claim @are_linked(plan) and @places == passing.orders[0]
  claim @timetable == old @timetable and @ranks == old @ranks

  for left, swap in reverse passing.swaps {
    invariant @are_linked(plan) and @places == passing.orders[left]

    @exchange(plan, swap)
  }
}

// Reverses the two shuttles' neighboring turns in each cell. Doing it again undoes it.
fn Turns.exchange(edit self, plan: Plan, swap: Swap) {
  proved require @are_linked(plan) and @places.can_exchange(plan, swap)
  claim @are_linked(plan)
    and @places == (old @places).exchanged(swap)
    and @timetable == old @timetable
    and @ranks == old @ranks

  leading = plan.shuttle_of(swap.leader)
  yielding = plan.shuttle_of(swap.yielder)
  for offset in 0..swap.length {
    invariant @are_linked(plan) and @timetable == old @timetable
    invariant every visit, place in @places.of {
      place == ((old @places).of.get(Swap { ..swap, length: offset }.partner(visit)) else 0)
    }

    prove swap.shares(plan, offset)
    (leader, yielder) = swap.visits(offset)
    if @ahead_of(leader) == yielder {
      @put_before(plan, leader, leading)
    } else {
      @put_before(plan, yielder, yielding)
    }
  }
}

// Moves one of a shuttle's visits ahead of the turn before it.
fn Turns.put_before(edit self, plan: Plan, visit: VisitId, shuttle: ShuttleId) {
  spec ahead = (old @waits)[visit].needs - 1
  proved require @are_linked(plan) and visit < plan.visits.size and shuttle == plan.owner(visit)
  proved require ahead >= 0 and ahead > plan.routes[plan.owner(ahead)].first
  claim @are_linked(plan) and @timetable == old @timetable
  claim @places.of == (old @places).of
    .with_item_at(visit, (old @places).of[ahead])
    .with_item_at(ahead, (old @places).of[visit])

  passed = @waits[visit]
  (before, after) = (@waits[passed.needs - 1], @behind[visit])
  @link(before, visit)
  @link(Wait { giver: shuttle, needs: visit + 1 }, passed.needs - 1)
  @link(passed, after)
  @places = proof_only(
    Places {
      of: @places.of.with_item_at(visit, @places.of[ahead]).with_item_at(ahead, @places.of[visit]),
    }
  )
}

// Gives `visit` the turn after the one whose end `wait` is for. It can be 0, for no visit.
fn Turns.link(edit self, wait: Wait, visit: VisitId) {
  if wait.needs != 0 { @behind[wait.needs - 1] = visit }
  if visit != 0 { @waits[visit] = wait }
}
