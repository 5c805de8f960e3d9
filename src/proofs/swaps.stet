// Why a swap leaves the turns in queues, with no circular wait.
part of turns

// Two shuttles share the stretch, neither starts in it, and no turn comes between theirs.
spec fn Places.can_exchange(self, plan: Plan, swap: Swap) -> Bool {
  swap.is_shared(plan)
    and @of.size == plan.visits.size
    and plan.owner(swap.leader) != plan.owner(swap.yielder)
    and swap.leader > plan.routes[plan.owner(swap.leader)].first
    and swap.their_entry() > plan.routes[plan.owner(swap.yielder)].first
    and every offset in 0..Int(swap.length) {
      @is_just_before(plan, swap.leader + offset, swap.theirs(offset))
        or @is_just_before(plan, swap.theirs(offset), swap.leader + offset)
    }
}

pub spec fn Places.exchanged(self, swap: Swap) -> Places {
  opaque

  claim result.of.size == @of.size
  claim every visit, place in result.of { place == (@of.get(swap.partner(visit)) else 0) }

  Places { of: range_list(0, @of.size).map(visit => @of.get(swap.partner(visit)) else 0) }
}

// The same, with the yielder's turn just ahead of the leader's in each cell.
spec fn Places.await_swap(self, plan: Plan, swap: Swap) -> Bool {
  @can_exchange(plan, swap) and every offset in 0..Int(swap.length) {
    @is_just_before(plan, swap.theirs(offset), swap.leader + offset)
  }
}

// The swap led from the earlier order to this one, and can be undone.
pub spec fn Places.come_from(self, earlier: Places, plan: Plan, swap: Swap) -> Bool {
  opaque

  earlier.are_queues(plan)
    and earlier.await_swap(plan, swap)
    and self == earlier.exchanged(swap)
    and @can_exchange(plan, swap)
    and @exchanged(swap) == earlier
}

proof fn partners_are_neighbors(swap: Swap, plan: Plan, places: Places) {
  require places.can_exchange(plan, swap)
  claim every visit in 0..plan.visits.size {
    partner = swap.partner(visit)
    0 <= partner < plan.visits.size
      and swap.partner(partner) == visit
      and plan.visits[partner] == plan.visits[visit]
      and (places.of[partner] - places.of[visit]).abs() <= 1
  }
}

proof fn exchange_can_be_undone(swap: Swap, plan: Plan, places: Places) {
  require places.can_exchange(plan, swap)
  claim places.exchanged(swap).can_exchange(plan, swap)
  claim places.exchanged(swap).exchanged(swap) == places
}

// Only partners change their order.
proof fn exchange_keeps_other_turns(swap: Swap, plan: Plan, places: Places) {
  require places.can_exchange(plan, swap), places.are_queues(plan)
  claim every first in 0..plan.visits.size {
    every second in 0..plan.visits.size {
      places.exchanged(swap).is_before(plan, first, second)
        == if swap.partner(first) == second {
          places.is_before(plan, second, first)
        } else {
          places.is_before(plan, first, second)
        }
    }
  }

  partners_are_neighbors(swap, plan, places)
}

pub proof fn swap_reverses_its_pairs(swap: Swap, plan: Plan, before: Places, after: Places) {
  require after.come_from(before, plan, swap)
  claim after.reverse_pairs_of(before, plan, swap)

  exchange_keeps_other_turns(swap, plan, before)
  prove every offset in 0..Int(swap.length) {
    plan.owner(swap.leader + offset) == plan.owner(swap.leader)
      and plan.owner(swap.theirs(offset)) == plan.owner(swap.yielder)
  }
}

// The leader's turn in each cell was behind another shuttle's, and is now before it. No other two
// have changed their order.
pub spec fn Places.reverse_pairs_of(self, earlier: Places, plan: Plan, swap: Swap) -> Bool {
  @of.size == plan.visits.size
    and earlier.of.size == plan.visits.size
    and swap.is_shared(plan)
    and plan.owner(swap.leader) != plan.owner(swap.yielder)
    and (every offset in 0..Int(swap.length) {
      earlier.is_before(plan, swap.theirs(offset), swap.leader + offset)
        and plan.owner(swap.leader + offset) == plan.owner(swap.leader)
        and plan.owner(swap.theirs(offset)) == plan.owner(swap.yielder)
    })
    and every first in 0..@of.size {
      every second in 0..@of.size {
        @is_before(plan, first, second)
          == (swap.pairs(first, second)
            or (earlier.is_before(plan, first, second) and not swap.pairs(second, first)))
      }
    }
}

// The leader has a later turn in each cell, so the yielder doesn't park in one.
proof fn yielder_goes_on(
  swap: Swap,
  plan: Plan,
  turns: Turns,
  progress: [VisitId],
  passing: Passing,
) {
  require turns.are_sound_but_for(plan, progress, passing), swap.leader == passing.entry
  require turns.places.await_swap(plan, swap)
  claim swap.their_entry() + swap.length <= plan.routes[plan.owner(swap.yielder)].last

  offset = if swap.is_head_on { 0 } else { swap.length - 1 }
  prove plan.owner(swap.theirs(offset)) == plan.owner(swap.yielder)
}

// Nobody has entered the stretch, so nobody has gone out of turn.
proof fn exchange_keeps_progress(
  swap: Swap,
  plan: Plan,
  before: Places,
  after: Places,
  progress: [VisitId],
) {
  require swap.is_allowed(plan, progress), before.are_kept(plan, progress)
  require after.differ_only_by(before, plan, [swap])
  claim after.are_kept(plan, progress)

  prove every offset in 0..Int(swap.length) {
    plan.owner(swap.theirs(offset)) == plan.owner(swap.yielder)
  }
}

// The timetable keeps every turn, except that the leader's in its stretches, from `from` on, may
// still end too late for another shuttle's that it has passed.
spec fn Timetable.keeps_turns_but_for(
  self,
  plan: Plan,
  turns: Turns,
  passing: Passing,
  from: Int,
) -> Bool {
  turns.places.of.size == plan.visits.size
    and turns.ranks.size == plan.visits.size
    and @follows_routes(plan)
    and every first in 0..@of.size {
      every second in 0..@of.size {
        if turns.places.is_before(plan, first, second) {
          @ends_before(plan, first, second)
            or (from <= first < passing.exit
              and plan.owner(first) != plan.owner(second)
              and turns.ranks[second] >= passing.rank)
        }
      }
    }
}

// Any circular wait goes through one of those turns.
pub spec fn Turns.are_sound_but_for(
  self,
  plan: Plan,
  progress: [VisitId],
  passing: Passing,
) -> Bool {
  @are_linked(plan)
    and passing.entry < plan.visits.size
    and passing.exit <= plan.routes[plan.owner(passing.entry)].last
    and @timetable.keeps_turns_but_for(plan, self, passing, passing.entry)
    and @timetable.follows_ranks(plan, progress, @ranks)
    and plan.is_on_routes(progress)
    and not plan.has_begun(progress, passing.entry)
    and @places.are_kept(plan, progress)
}

// The yielder's ranks rise along its stretch, so it has the lowest where it enters.
proof fn exchange_keeps_timetable(
  swap: Swap,
  plan: Plan,
  before: Turns,
  after: Turns,
  progress: [VisitId],
  earlier: Passing,
  passing: Passing,
) {
  spec entry = swap.their_entry()

  require before.are_sound_but_for(plan, progress, earlier), swap.leader == earlier.entry
  require passing.exit == max(earlier.exit, swap.leader + swap.length)
  require before.places.can_exchange(plan, swap), after.ranks == before.ranks
  require after.places.differ_only_by(before.places, plan, [swap])
  require progress[plan.owner(swap.yielder)] < entry
  require passing.rank == min(earlier.rank, before.ranks[entry])

  claim before.timetable.keeps_turns_but_for(plan, after, passing, swap.leader)

  prove plan.owner(entry) == plan.owner(swap.yielder)
  prove every visit in 0..plan.visits.size {
    (if swap.is_leaders(visit) { plan.owner(visit) == plan.owner(swap.leader) })
      and if swap.is_yielders(visit) { plan.owner(visit) == plan.owner(swap.yielder) }
  }

  prove every visit, own in before.ranks {
    if swap.is_yielders(visit) { own >= before.ranks[entry] }
  }
}

// The ranks, with none above `rank` from the counters up to `reach`.
spec fn Turns.lowered(self, plan: Plan, progress: [VisitId], reach: [VisitId], rank: u32) -> [u32] {
  opaque

  require @ranks.size == plan.visits.size,
    progress.size == plan.routes.size,
    reach.size == plan.routes.size
  claim result.size == @ranks.size
  claim every visit, now in result {
    now
      == if progress[plan.owner(visit)] < visit <= reach[plan.owner(visit)] {
        min(@ranks[visit], rank)
      } else {
        @ranks[visit]
      }
  }

  range_list(0, @ranks.size).map(visit => {
    if progress[plan.owner(visit)] < visit <= reach[plan.owner(visit)] {
      min(@ranks[visit], rank)
    } else {
      @ranks[visit]
    }
  })
}

// A search has reached the visit, or stopped above its rank.
pub spec fn Turns.is_early(self, plan: Plan, reach: [VisitId], rank: u32, visit: Int) -> Bool {
  require @ranks.size == plan.visits.size, reach.size == plan.routes.size

  0 <= visit < plan.visits.size and (plan.has_begun(reach, visit) or @ranks[visit] < rank)
}

// A shuttle only parks in a cell where it has the last turn.
pub spec fn Places.park_last(self, plan: Plan) -> Bool {
  @of.size == plan.visits.size and every first in 0..@of.size {
    every second in 0..@of.size {
      if @is_before(plan, first, second) {
        first + 1 < @of.size and plan.owner(first + 1) == plan.owner(first)
      }
    }
  }
}

// The early visits wait for no others.
pub spec fn Turns.can_go_early(self, plan: Plan, reach: [VisitId], rank: u32) -> Bool {
  require @ranks.size == plan.visits.size,
    reach.size == plan.routes.size,
    @places.of.size == plan.visits.size

  every first in 0..plan.visits.size {
    every second in 0..plan.visits.size {
      if @is_early(plan, reach, rank, second) {
        (if first < second and plan.owner(first) == plan.owner(second) {
          @is_early(plan, reach, rank, first)
        }) and if @places.is_before(plan, first, second) { @is_early(plan, reach, rank, first + 1) }
      }
    }
  }
}

spec fn Turns.early_visits(self, plan: Plan, reach: [VisitId], rank: u32) -> [Bool] {
  opaque

  require @ranks.size == plan.visits.size, reach.size == plan.routes.size
  claim result.size == plan.visits.size
  claim every visit, is_early in result { is_early == @is_early(plan, reach, rank, visit) }

  range_list(0, plan.visits.size).map(visit => @is_early(plan, reach, rank, visit))
}

// The chosen visits come first, and all the others after them.
pub spec fn Timetable.putting_first(self, chosen: [Bool]) -> Timetable {
  opaque

  require chosen.size == @of.size
  claim result.top == 2 * @top and result.of.size == @of.size
  claim every visit, time in result.of {
    time == @of[visit] + if chosen[visit] { 0 } else { @top }
  }

  Timetable {
    of: range_list(0, @of.size).map(visit => @of[visit] + if chosen[visit] { 0 } else { @top }),
    top: 2 * @top,
  }
}

// A visit below the lowest rank waits only for others that are. So the search loses nothing by
// stopping there.
pub proof fn low_ranks_can_go_early(
  turns: Turns,
  plan: Plan,
  progress: [VisitId],
  passing: Passing,
) {
  require turns.are_sound_but_for(plan, progress, passing)
  claim turns.can_go_early(plan, progress, passing.rank) and turns.places.park_last(plan)
}

// The search has gone from the counters to `reach`, and has followed up every wait on the way.
spec fn Turns.has_searched(
  self,
  plan: Plan,
  progress: [VisitId],
  reach: [VisitId],
  rank: u32,
) -> Bool {
  @are_linked(plan)
    and @ranks.size == plan.visits.size
    and progress.size == plan.routes.size
    and reach.size == plan.routes.size
    and @places.park_last(plan)
    and @can_go_early(plan, progress, rank)
    and (every shuttle, at in progress { at <= reach[shuttle] })
    and every visit, wait in @waits {
      if plan.has_begun(reach, visit) and not plan.has_begun(progress, visit) and wait.needs != 0 {
        @is_early(plan, reach, rank, wait.needs)
      }
    }
}

proof fn found_visits_can_go_early(
  turns: Turns,
  plan: Plan,
  progress: [VisitId],
  reach: [VisitId],
  rank: u32,
) {
  require turns.has_searched(plan, progress, reach, rank)
  claim turns.can_go_early(plan, reach, rank)

  prove every first in 0..plan.visits.size {
    every second in 0..plan.visits.size {
      if turns.places.is_before(plan, first, second) and turns.is_early(plan, reach, rank, second) {
        turns.is_early(plan, reach, rank, first + 1)
      }
    }
  } by {
    earlier_turn_ends_early(turns, plan, progress, reach, rank, first, second)
  }
}

proof fn earlier_turn_ends_early(
  turns: Turns,
  plan: Plan,
  progress: [VisitId],
  reach: [VisitId],
  rank: u32,
  first: Int,
  second: Int,
) {
  require turns.has_searched(plan, progress, reach, rank)
  require 0 <= first < plan.visits.size, 0 <= second < plan.visits.size
  require turns.places.is_before(plan, first, second), turns.is_early(plan, reach, rank, second)
  decreases turns.places.of[second]
  claim turns.is_early(plan, reach, rank, first + 1)

  ahead = turns.waits[second].needs - 1
  if not turns.is_early(plan, progress, rank, second) and ahead != first {
    earlier_turn_ends_early(turns, plan, progress, reach, rank, first, ahead)
  }
}

// If the leader can leave a cell before the turn behind has begun, a timetable has it do so.
proof fn leader_can_go_first(
  turns: Turns,
  timetable: Timetable,
  plan: Plan,
  passing: Passing,
  visit: Int,
  behind: Int,
  reach: [VisitId],
) {
  spec rank = passing.rank

  require timetable.keeps_turns_but_for(plan, turns, passing, visit)
  require reach.size == plan.routes.size, turns.can_go_early(plan, reach, rank)
  require 0 <= visit < plan.visits.size, 0 <= behind < plan.visits.size
  require turns.places.are_queues(plan), turns.places.is_just_before(plan, visit, behind)
  require turns.places.park_last(plan)
  require turns.is_early(plan, reach, rank, visit + 1),
    not turns.is_early(plan, reach, rank, behind)

  claim timetable.putting_first(turns.early_visits(plan, reach, rank))
    .keeps_turns_but_for(plan, turns, passing, visit + 1)

  prove every later in 0..plan.visits.size {
    if turns.places.is_before(plan, visit, later) { not turns.is_early(plan, reach, rank, later) }
  }
}

// That timetable follows the ranks, once those of the visits that have been found are lowered.
proof fn early_visits_keep_ranks(
  turns: Turns,
  timetable: Timetable,
  plan: Plan,
  progress: [VisitId],
  earlier: [VisitId],
  reach: [VisitId],
  rank: u32,
) {
  require turns.ranks.size == plan.visits.size, timetable.follows_routes(plan)
  require progress.size == plan.routes.size,
    earlier.size == progress.size,
    reach.size == progress.size
  require every shuttle, at in earlier { at <= reach[shuttle] }
  require timetable.follows_ranks(plan, progress, turns.lowered(plan, progress, earlier, rank))
  claim timetable.putting_first(turns.early_visits(plan, reach, rank))
    .follows_ranks(plan, progress, turns.lowered(plan, progress, reach, rank))
}

// The leader is in the cell before the stretch. Had the yielder a turn there next to this one, it
// would have been through already, or the two would be waiting for each other.
proof fn stretch_begins_at_leader(
  swap: Swap,
  plan: Plan,
  turns: Turns,
  progress: [VisitId],
  passing: Passing,
) {
  require turns.are_sound_but_for(plan, progress, passing)
  require swap.leader == passing.entry, swap.shares(plan, 0)
  require turns.places.is_before(plan, swap.yielder, swap.leader),
    plan.owner(swap.leader) != plan.owner(swap.yielder)
  require progress[plan.owner(swap.leader)] + 1 == swap.leader,
    progress[plan.owner(swap.yielder)] < swap.yielder
  claim not swap.shares(plan, -1) and not swap.reversed().shares(plan, -1)

  prove turns.timetable.ends_before(plan, swap.yielder, swap.leader)
  prove every theirs in swap.yielder - 1..swap.yielder + 2 {
    if plan.routes[plan.owner(swap.yielder)].has(theirs) {
      plan.owner(theirs) == plan.owner(swap.yielder)
        and not turns.places.is_before(plan, theirs, swap.leader - 1)
        and not turns.places.is_before(plan, swap.leader - 1, theirs)
    }
  }
}

proof fn places_decide_waits(plan: Plan, places: Places, a: [Wait], b: [Wait]) {
  require follow_queues(a, plan, places), follow_queues(b, plan, places)
  claim a == b
}

proof fn exchange_keeps_other_waits(swap: Swap, plan: Plan, before: Turns, after: Turns) {
  require before.are_linked(plan), after.are_linked(plan)
  require before.places.await_swap(plan, swap), after.places == before.places.exchanged(swap)
  claim change_only_near(after.waits, before.waits, plan, [swap])

  prove every visit, wait in after.waits {
    if swap.is_yielders(visit) {
      after.places.is_just_before(plan, swap.partner(visit), visit)
        and wait.needs - 1 == swap.partner(visit)
    }
  }

  prove every visit, wait in after.waits {
    if swap.partner(visit) == visit and swap.partner(wait.needs - 1) == wait.needs - 1 {
      wait == before.waits[visit]
    }
  }
}
