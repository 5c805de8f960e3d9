// How the order of the turns changes from one of a shuttle's swaps to a later one.
part of passing

pub proof fn passing_is_safe(passing: Passing, plan: Plan) {
  require passing.is_recorded(plan), every order in passing.orders { order.have_no_circle(plan) }
  claim passing.orders[passing.swaps.size].are_safely_reached(
    passing.orders[0],
    plan,
    passing.swaps,
  )

  prove every count in 0..passing.swaps.size + 1 {
    passing.orders[0].after(passing.swaps, count) == passing.orders[count]
  }
}

// One turn stays before another, unless a later swap has the leader pass it.
pub proof fn only_leader_overtakes(
  passing: Passing,
  plan: Plan,
  from: Int,
  to: Int,
  first: Int,
  second: Int,
) {
  require passing.is_recorded(plan), 0 <= from <= to <= passing.swaps.size
  require 0 <= first < plan.visits.size, 0 <= second < plan.visits.size
  require passing.orders[from].of.size == plan.visits.size,
    passing.orders[from].is_before(plan, first, second)
  decreases to
  claim passing.orders[to].of.size == plan.visits.size
  claim passing.orders[to].is_before(plan, first, second)
    or (plan.owner(second) == plan.owner(passing.entry)
      and any index in from..to { passing.swaps[index].pairs(second, first) })

  if from < to {
    only_leader_overtakes(passing, plan, from, to - 1, first, second)
    swap = passing.swaps[to - 1]
    swap_reverses_its_pairs(swap, plan, passing.orders[to - 1], passing.orders[to])
  }
}

// From its swap on, a yielder stays behind the leader.
pub proof fn yielder_stays_behind(passing: Passing, plan: Plan, index: Int, to: Int, offset: Int) {
  require passing.is_recorded(plan), 0 <= index < to <= passing.swaps.size

  spec swap = passing.swaps[index]

  require 0 <= offset < swap.length

  claim passing.orders[to].of.size == plan.visits.size and swap.shares(plan, offset)
  claim passing.orders[to].is_before(plan, passing.entry + offset, swap.theirs(offset))

  swap_reverses_its_pairs(swap, plan, passing.orders[index], passing.orders[index + 1])
  only_leader_overtakes(passing, plan, index + 1, to, passing.entry + offset, swap.theirs(offset))
}

// In a cell that they share, the yielder of a later swap is in front of an earlier one's.
pub proof fn later_yielder_is_in_front(
  passing: Passing,
  plan: Plan,
  index: Int,
  later: Int,
  offset: Int,
) {
  require passing.is_recorded(plan), 0 <= index < later < passing.swaps.size

  spec behind = passing.swaps[index]
  spec in_front = passing.swaps[later]
  spec last = passing.orders[passing.swaps.size]

  require 0 <= offset < min(behind.length, in_front.length)

  claim last.of.size == plan.visits.size
    and behind.shares(plan, offset)
    and in_front.shares(plan, offset)
  claim last.is_before(plan, in_front.theirs(offset), behind.theirs(offset))

  yielder_stays_behind(passing, plan, index, later, offset)
  swap_reverses_its_pairs(behind, plan, passing.orders[index], passing.orders[index + 1])
  swap_reverses_its_pairs(in_front, plan, passing.orders[later], passing.orders[later + 1])
  only_leader_overtakes(
    passing,
    plan,
    later,
    passing.swaps.size,
    in_front.theirs(offset),
    behind.theirs(offset),
  )
}
