// Why a swap leaves the turns in queues, with no circular wait.
part of turns

// Two shuttles share the stretch, neither starts in it, and no turn comes between theirs.
spec fn Swap.can_exchange(self, plan: Plan, places: Places) -> Bool {
  @is_shared(plan)
    and places.of.size == plan.visits.size
    and plan.owner(@leader) != plan.owner(@yielder)
    and @leader > plan.routes[plan.owner(@leader)].first
    and min(@theirs(0), @theirs(@length - 1)) > plan.routes[plan.owner(@yielder)].first
    and every offset in 0..Int(@length) {
      places.is_just_before(plan, @leader + offset, @theirs(offset))
        or places.is_just_before(plan, @theirs(offset), @leader + offset)
    }
}

spec fn Places.exchanged(self, swap: Swap) -> Places {
  opaque

  claim result.of.size == @of.size
  claim every visit, place in result.of { place == (@of.get(swap.partner(visit)) else 0) }

  Places { of: range_list(0, @of.size).map(visit => @of.get(swap.partner(visit)) else 0) }
}

proof fn partners_are_neighbors(swap: Swap, plan: Plan, places: Places) {
  require swap.can_exchange(plan, places)
  claim every visit in 0..plan.visits.size {
    partner = swap.partner(visit)
    0 <= partner < plan.visits.size
      and swap.partner(partner) == visit
      and plan.visits[partner] == plan.visits[visit]
      and (places.of[partner] - places.of[visit]).abs() <= 1
  }
}

proof fn exchange_can_be_undone(swap: Swap, plan: Plan, places: Places) {
  require swap.can_exchange(plan, places)
  claim swap.can_exchange(plan, places.exchanged(swap))
  claim places.exchanged(swap).exchanged(swap) == places

  partners_are_neighbors(swap, plan, places)
}

// Only partners change their order.
proof fn exchange_keeps_other_turns(swap: Swap, plan: Plan, places: Places) {
  require swap.can_exchange(plan, places), places.are_queues(plan)
  claim every first in 0..plan.visits.size {
    every second in 0..plan.visits.size {
      places.exchanged(swap).is_before(plan, first, second)
        == if swap.partner(first) == second {
          places.is_before(plan, second, first)
        } else {
          places.is_before(plan, first, second)
        }
    }
  }

  partners_are_neighbors(swap, plan, places)
}

// The timetable keeps every turn, except that the leader's from `entry` up to `exit` may still end
// too late for another shuttle's.
spec fn Timetable.keeps_turns_but_for(
  self,
  plan: Plan,
  places: Places,
  entry: Int,
  exit: Int,
) -> Bool {
  places.of.size == plan.visits.size and @follows_routes(plan) and every first in 0..@of.size {
    every second in 0..@of.size {
      if places.is_before(plan, first, second) {
        @ends_before(plan, first, second)
          or (entry <= first < exit and plan.owner(first) != plan.owner(second))
      }
    }
  }
}

// Any circular wait goes through one of those turns.
spec fn Turns.are_sound_but_for(
  self,
  plan: Plan,
  progress: [VisitId],
  entry: Int,
  exit: Int,
) -> Bool {
  @are_linked(plan)
    and @timetable.keeps_turns_but_for(plan, @places, entry, exit)
    and plan.is_on_routes(progress)
    and @places.are_kept(plan, progress)
}

// The visits up to these counters come first, and all the others after them.
spec fn Timetable.putting_first(self, plan: Plan, reach: [VisitId]) -> Timetable {
  opaque

  require @of.size == plan.visits.size, reach.size == plan.routes.size
  claim result.top == 2 * @top and result.of.size == @of.size
  claim every visit, time in result.of {
    time == @of[visit] + if plan.has_begun(reach, visit) { 0 } else { @top }
  }

  Timetable {
    of: range_list(0, @of.size)
      .map(visit => @of[visit] + if plan.has_begun(reach, visit) { 0 } else { @top }),
    top: 2 * @top,
  }
}

// If the leader can leave a cell before the turn behind has begun, a timetable has it do so.
proof fn leader_can_go_first(
  timetable: Timetable,
  plan: Plan,
  places: Places,
  visit: Int,
  behind: Int,
  exit: Int,
  reach: [VisitId],
) {
  require timetable.keeps_turns_but_for(plan, places, visit, exit), places.are_kept(plan, reach)
  require 0 <= visit < plan.visits.size, 0 <= behind < plan.visits.size
  require places.are_queues(plan), places.is_just_before(plan, visit, behind)
  require visit < plan.routes[plan.owner(visit)].last
  require reach[plan.owner(visit)] > visit, not plan.has_begun(reach, behind)
  claim timetable.putting_first(plan, reach).keeps_turns_but_for(plan, places, visit + 1, exit)

  prove every later in 0..plan.visits.size {
    if places.is_before(plan, visit, later) { not plan.has_begun(reach, later) }
  }

  prove every first in 0..plan.visits.size {
    if first < plan.routes[plan.owner(first)].last { plan.owner(first + 1) == plan.owner(first) }
  }
}

// The leader is in the cell before the stretch. Had the yielder a turn there next to this one, it
// would have been through already, or the two would be waiting for each other.
proof fn stretch_begins_at_leader(
  swap: Swap,
  plan: Plan,
  turns: Turns,
  progress: [VisitId],
  exit: Int,
) {
  require turns.are_sound_but_for(plan, progress, swap.leader, exit), swap.shares(plan, 0)
  require exit <= plan.routes[plan.owner(swap.leader)].last
  require turns.places.is_before(plan, swap.yielder, swap.leader),
    plan.owner(swap.leader) != plan.owner(swap.yielder)
  require progress[plan.owner(swap.leader)] + 1 == swap.leader,
    progress[plan.owner(swap.yielder)] < swap.yielder
  claim not swap.shares(plan, -1) and not swap.reversed().shares(plan, -1)

  prove turns.timetable.ends_before(plan, swap.yielder, swap.leader)
  prove every theirs in swap.yielder - 1..swap.yielder + 2 {
    if plan.routes[plan.owner(swap.yielder)].has(theirs) {
      plan.owner(theirs) == plan.owner(swap.yielder)
        and not turns.places.is_before(plan, theirs, swap.leader - 1)
        and not turns.places.is_before(plan, swap.leader - 1, theirs)
    }
  }
}

proof fn places_decide_waits(plan: Plan, places: Places, a: [Wait], b: [Wait]) {
  require follow_queues(a, plan, places), follow_queues(b, plan, places)
  claim a == b
}

proof fn exchange_keeps_other_waits(swap: Swap, plan: Plan, before: Turns, after: Turns) {
  require before.are_linked(plan), after.are_linked(plan)
  require swap.can_exchange(plan, before.places), after.places == before.places.exchanged(swap)
  require every offset in 0..Int(swap.length) {
    before.places.is_just_before(plan, swap.theirs(offset), swap.leader + offset)
  }

  claim change_only_near(after.waits, before.waits, plan, [swap])

  prove every visit, wait in after.waits {
    if swap.is_yielders(visit) {
      after.places.is_just_before(plan, swap.partner(visit), visit)
        and wait.needs - 1 == swap.partner(visit)
    }
  }

  prove every visit, wait in after.waits {
    if swap.partner(visit) == visit and swap.partner(wait.needs - 1) == wait.needs - 1 {
      wait == before.waits[visit]
    }
  }
}
