// Why there's no circle partway through a shuttle's swaps, if each cell of each stretch is clear.
//
// The timetable from before a swap keeps every turn after it, but for the leader's in the stretch.
// Those are mended a cell at a time, by putting first all that the leader needs to leave the cell.
part of yielders

proof fn no_circle_partway(yielders: Yielders) {
  spec passing = yielders.passing

  require yielders.are_as_swapped()
  require passing.orders[0].have_no_circle(yielders.plan),
    yielders.turns.places.have_no_circle(yielders.plan)
  require every index, swap in passing.swaps { yielders.are_clear(index, 0, swap.length) }

  claim every order in passing.orders { order.have_no_circle(yielders.plan) }

  prove every count in 0..passing.orders.size {
    passing.orders[count].have_no_circle(yielders.plan)
  } by {
    no_circle_after(yielders, count)
  }
}

proof fn no_circle_after(yielders: Yielders, count: Int) {
  spec plan = yielders.plan
  spec passing = yielders.passing

  require yielders.are_as_swapped(), 0 <= count <= passing.swaps.size
  require passing.orders[0].have_no_circle(plan), yielders.turns.places.have_no_circle(plan)
  require every index, swap in passing.swaps { yielders.are_clear(index, 0, swap.length) }
  decreases count

  claim passing.orders[count].have_no_circle(plan)

  if count > 0 {
    no_circle_after(yielders, count - 1)
    swap_reverses_its_pairs(
      passing.swaps[count - 1],
      plan,
      passing.orders[count - 1],
      passing.orders[count],
    )
    prove every before: Timetable {
      every last: Timetable {
        if before.keeps_turns(plan, passing.orders[count - 1])
            and last.keeps_turns(plan, yielders.turns.places) {
          passing.orders[count].have_no_circle(plan)
        }
      }
    } by {
      cells_can_be_mended(yielders, count - 1, 0, before, last)
    }
  }
}

// The timetable keeps the turns just after a swap, but for the stretch's cells from `offset` on.
spec fn Yielders.is_mended(self, timetable: Timetable, index: Int, offset: Int) -> Bool {
  require 0 <= index < @passing.swaps.size

  order = @passing.orders[index + 1]
  order.of.size == @plan.visits.size
    and timetable.follows_routes(@plan)
    and every first in 0..order.of.size {
      every second in 0..order.of.size {
        if order.is_before(@plan, first, second) {
          timetable.ends_before(@plan, first, second)
            or (@passing.swaps[index].pairs(first, second) and first >= @passing.entry + offset)
        }
      }
    }
}

// `last` is a timetable for the order after all the swaps.
proof fn cells_can_be_mended(
  yielders: Yielders,
  index: Int,
  offset: Int,
  timetable: Timetable,
  last: Timetable,
) {
  require yielders.are_as_swapped(), 0 <= index < yielders.passing.swaps.size

  spec length = yielders.passing.swaps[index].length
  spec order = yielders.passing.orders[index + 1]

  require 0 <= offset <= length, yielders.are_clear(index, 0, length)
  require yielders.is_mended(timetable, index, offset),
    last.keeps_turns(yielders.plan, yielders.turns.places)
  decreases length - offset

  claim order.have_no_circle(yielders.plan)

  if offset < length {
    prove yielders.is_clear(index, offset)
    prove every search: Search {
      if yielders.is_cleared_by(search, index, offset) { order.have_no_circle(yielders.plan) }
    } by {
      cell_can_be_mended(yielders, index, offset, timetable, last, search)
      needs = yielders.needs(timetable, last, search, yielders.passing.entry + offset + 1)
      cells_can_be_mended(yielders, index, offset + 1, timetable.putting_first(needs), last)
    }
  }
}

// For each visit, whether the leader's `goal` may need it. That's only so if it comes no later in
// the timetable. It's then needed after all the swaps too, or to let the yielders in front through.
spec fn Yielders.needs(
  self,
  timetable: Timetable,
  last: Timetable,
  search: Search,
  goal: Int,
) -> [Bool] {
  opaque

  require 0 <= goal < timetable.of.size, last.of.size == timetable.of.size
  claim result.size == timetable.of.size
  claim every visit, is_needed in result {
    is_needed
      == (timetable.of[visit] <= timetable.of[goal]
        and (last.of[visit] <= last.of[goal] or @is_early(search, visit)))
  }

  range_list(0, timetable.of.size).map(visit => {
    timetable.of[visit] <= timetable.of[goal]
      and (last.of[visit] <= last.of[goal] or @is_early(search, visit))
  })
}

proof fn cell_can_be_mended(
  yielders: Yielders,
  index: Int,
  offset: Int,
  timetable: Timetable,
  last: Timetable,
  search: Search,
) {
  require yielders.are_as_swapped(), yielders.is_cleared_by(search, index, offset)

  spec plan = yielders.plan
  spec swap = yielders.passing.swaps[index]
  spec order = yielders.passing.orders[index + 1]
  spec goal = yielders.passing.entry + offset + 1

  require 0 <= offset < swap.length
  require yielders.is_mended(timetable, index, offset),
    last.keeps_turns(plan, yielders.turns.places)

  claim yielders.is_mended(
    timetable.putting_first(yielders.needs(timetable, last, search, goal)),
    index,
    offset + 1,
  )

  prove yielders.gives_way(swap)
    and plan.owner(goal) == plan.owner(yielders.passing.entry)
    and plan.owner(goal - 1) == plan.owner(goal)
  needs = yielders.needs(timetable, last, search, goal)
  yielder_stays_behind(yielders.passing, plan, index, yielders.passing.swaps.size, offset)
  prove needs[goal] and not needs[swap.theirs(offset)]
  prove every second in 0..needs.size {
    every first in 0..second {
      if needs[second] and plan.owner(first) == plan.owner(second) { needs[first] }
    }
  } by {
    if yielders.is_early(search, second) { earlier_visit_is_early(yielders, search, first, second) }
  }

  prove every first in 0..needs.size {
    every second in 0..needs.size {
      if needs[second]
          and order.is_before(plan, first, second)
          and timetable.ends_before(plan, first, second) {
        needs[first + 1]
      }
    }
  } by {
    turn_ahead_is_needed(yielders, index, offset, timetable, last, search, first, second)
  }

  prove timetable.putting_first(needs).follows_routes(plan)
}

proof fn turn_ahead_is_needed(
  yielders: Yielders,
  index: Int,
  offset: Int,
  timetable: Timetable,
  last: Timetable,
  search: Search,
  first: Int,
  second: Int,
) {
  require yielders.are_as_swapped(), yielders.is_cleared_by(search, index, offset)

  spec plan = yielders.plan
  spec passing = yielders.passing
  spec order = passing.orders[index + 1]
  spec goal = passing.entry + offset + 1

  require offset >= 0, goal < plan.visits.size, plan.owner(goal) == plan.owner(passing.entry)
  require timetable.follows_routes(plan), last.keeps_turns(plan, yielders.turns.places)
  require 0 <= first < plan.visits.size,
    0 <= second < plan.visits.size,
    order.of.size == plan.visits.size
  require order.is_before(plan, first, second), timetable.ends_before(plan, first, second)
  require yielders.needs(timetable, last, search, goal)[second]

  claim yielders.needs(timetable, last, search, goal)[first + 1]

  prove plan.owner(first + 1) == plan.owner(first) and timetable.of[first + 1] < timetable.of[goal]
  only_leader_overtakes(passing, plan, index + 1, passing.swaps.size, first, second)
  if plan.owner(first) == plan.owner(goal) {
    // The search left out the leader, but its own moves are in one order in every timetable.
    prove first + 1 < goal
  } else if not yielders.turns.places.is_before(plan, first, second) {
    // The leader has yet to pass that turn.
    prove second <= goal
    prove every later in index + 1..passing.swaps.size {
      if passing.swaps[later].pairs(second, first) { yielders.is_early(search, first + 1) }
    } by {
      prove yielders.gives_way(passing.swaps[later])
        and yielders.has_left(search, passing.swaps[later], offset + 1)
    }
  } else if yielders.is_early(search, second) {
    turn_ahead_ends_early(yielders, search, first, second)
  }
}
