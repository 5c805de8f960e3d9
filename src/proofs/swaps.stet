// Why a swap leaves the turns in queues, with no circular wait.
part of turns

// Two shuttles share the stretch, neither starts in it, and no turn comes between theirs.
spec fn Swap.can_exchange(self, plan: Plan, places: Places) -> Bool {
  @is_shared(plan)
    and places.of.size == plan.visits.size
    and plan.owner(@leader) != plan.owner(@yielder)
    and @leader > plan.routes[plan.owner(@leader)].first
    and min(@theirs(0), @theirs(@length - 1)) > plan.routes[plan.owner(@yielder)].first
    and every offset in 0..Int(@length) {
      places.is_just_before(plan, @leader + offset, @theirs(offset))
        or places.is_just_before(plan, @theirs(offset), @leader + offset)
    }
}

spec fn Places.exchanged(self, swap: Swap) -> Places {
  opaque

  claim result.of.size == @of.size
  claim every visit, place in result.of { place == (@of.get(swap.partner(visit)) else 0) }

  Places { of: range_list(0, @of.size).map(visit => @of.get(swap.partner(visit)) else 0) }
}

proof fn partners_are_neighbors(swap: Swap, plan: Plan, places: Places) {
  require swap.can_exchange(plan, places)
  claim every visit in 0..plan.visits.size {
    partner = swap.partner(visit)
    0 <= partner < plan.visits.size
      and swap.partner(partner) == visit
      and plan.visits[partner] == plan.visits[visit]
      and (places.of[partner] - places.of[visit]).abs() <= 1
  }
}

proof fn exchange_can_be_undone(swap: Swap, plan: Plan, places: Places) {
  require swap.can_exchange(plan, places)
  claim swap.can_exchange(plan, places.exchanged(swap))
  claim places.exchanged(swap).exchanged(swap) == places

  partners_are_neighbors(swap, plan, places)
}

// Only partners change their order.
proof fn exchange_keeps_other_turns(swap: Swap, plan: Plan, places: Places) {
  require swap.can_exchange(plan, places), places.are_queues(plan)
  claim every first in 0..plan.visits.size {
    every second in 0..plan.visits.size {
      places.exchanged(swap).is_before(plan, first, second)
        == if swap.partner(first) == second {
          places.is_before(plan, second, first)
        } else {
          places.is_before(plan, first, second)
        }
    }
  }

  partners_are_neighbors(swap, plan, places)
}

// The timetable keeps every turn, except that the leader may still be late in the cells from
// `offset` on.
spec fn Timetable.keeps_turns_up_to(
  self,
  plan: Plan,
  places: Places,
  swap: Swap,
  offset: Int,
) -> Bool {
  places.of.size == plan.visits.size and @follows_routes(plan) and every first in 0..@of.size {
    every second in 0..@of.size {
      if places.is_before(plan, first, second) {
        @ends_before(plan, first, second)
          or (swap.leader + offset <= first < swap.leader + swap.length
            and second == swap.partner(first))
      }
    }
  }
}

// The visits up to these counters come first, and all the others after them.
spec fn Timetable.putting_first(self, plan: Plan, reach: [VisitId]) -> Timetable {
  opaque

  require @of.size == plan.visits.size, reach.size == plan.routes.size
  claim result.top == 2 * @top and result.of.size == @of.size
  claim every visit, time in result.of {
    time == @of[visit] + if plan.has_begun(reach, visit) { 0 } else { @top }
  }

  Timetable {
    of: range_list(0, @of.size)
      .map(visit => @of[visit] + if plan.has_begun(reach, visit) { 0 } else { @top }),
    top: 2 * @top,
  }
}

// If the leader can leave a cell before the yielder has entered it, a timetable has it do so.
proof fn leader_can_go_first(
  timetable: Timetable,
  plan: Plan,
  places: Places,
  swap: Swap,
  offset: Int,
  reach: [VisitId],
) {
  require timetable.keeps_turns_up_to(plan, places, swap, offset), places.are_kept(plan, reach)
  require swap.shares(plan, offset),
    0 <= offset < swap.length,
    swap.leader + offset < plan.routes[plan.owner(swap.leader)].last
  require reach[plan.owner(swap.leader)] > swap.leader + offset,
    reach[plan.owner(swap.yielder)] < swap.theirs(offset)
  claim timetable.putting_first(plan, reach).keeps_turns_up_to(plan, places, swap, offset + 1)

  prove every first in 0..plan.visits.size {
    if first < plan.routes[plan.owner(first)].last { plan.owner(first + 1) == plan.owner(first) }
  }
}

// The leader is in the cell before the stretch. Had the yielder a turn there next to this one, it
// would have been through already, or the two would be waiting for each other.
proof fn stretch_begins_at_leader(swap: Swap, plan: Plan, turns: Turns, progress: [VisitId]) {
  require turns.are_sound(plan, progress), swap.shares(plan, 0)
  require turns.places.is_before(plan, swap.yielder, swap.leader),
    plan.owner(swap.leader) != plan.owner(swap.yielder)
  require progress[plan.owner(swap.leader)] + 1 == swap.leader,
    progress[plan.owner(swap.yielder)] < swap.yielder
  claim not swap.shares(plan, -1) and not swap.reversed().shares(plan, -1)

  prove turns.timetable.ends_before(plan, swap.yielder, swap.leader)
  prove every theirs in swap.yielder - 1..swap.yielder + 2 {
    if plan.routes[plan.owner(swap.yielder)].has(theirs) {
      plan.owner(theirs) == plan.owner(swap.yielder)
        and not turns.places.is_before(plan, theirs, swap.leader - 1)
        and not turns.places.is_before(plan, swap.leader - 1, theirs)
    }
  }
}

// If the yielder turns back, its route meets the leader's both ways. To swap over only one of them
// would make a circle.
proof fn stretch_has_one_direction(swap: Swap, plan: Plan, before: Turns, after: Turns) {
  require swap.can_exchange(plan, before.places),
    after.places == before.places.exchanged(swap),
    before.places.are_queues(plan)
  require before.timetable.keeps_turns(plan, before.places),
    after.timetable.keeps_turns(plan, after.places)
  require every offset in 0..Int(swap.length) {
    before.places.is_just_before(plan, swap.theirs(offset), swap.leader + offset)
  }

  claim swap.length == 1 or not swap.reversed().shares(plan, 1)

  exchange_keeps_other_turns(swap, plan, before.places)
  if swap.length > 1 and swap.reversed().shares(plan, 1) {
    (leader, yielder) = (Int(swap.leader), Int(swap.yielder))
    prove swap.shares(plan, 1) and before.places.is_just_before(plan, swap.theirs(1), leader + 1)
    prove before.places.is_just_before(plan, swap.theirs(0), leader)
    prove not before.places.is_before(plan, yielder + 1, yielder - 1)
    if swap.is_head_on {
      prove before.places.is_before(plan, leader + 1, yielder + 1)
      prove before.timetable.ends_before(plan, yielder, leader)
    }
  }
}

proof fn places_decide_waits(plan: Plan, places: Places, a: [Wait], b: [Wait]) {
  require follow_queues(a, plan, places), follow_queues(b, plan, places)
  claim a == b
}

proof fn exchange_keeps_other_waits(swap: Swap, plan: Plan, before: Turns, after: Turns) {
  require before.are_linked(plan), after.are_linked(plan)
  require swap.can_exchange(plan, before.places), after.places == before.places.exchanged(swap)
  require every offset in 0..Int(swap.length) {
    before.places.is_just_before(plan, swap.theirs(offset), swap.leader + offset)
  }

  claim change_only_near(after.waits, before.waits, plan, [swap])

  prove every visit, wait in after.waits {
    if swap.is_yielders(visit) {
      after.places.is_just_before(plan, swap.partner(visit), visit)
        and wait.needs - 1 == swap.partner(visit)
    }
  }

  prove every visit, wait in after.waits {
    if swap.partner(visit) == visit and swap.partner(wait.needs - 1) == wait.needs - 1 {
      wait == before.waits[visit]
    }
  }
}
