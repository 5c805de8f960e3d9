// What it means for the turns to be linked in order. Only proofs read this.
part of turns

// For each visit, how many turns come before it in its cell.
pub spec data Places { of: List<Int> }

// Both visits are to one cell, and `first` has an earlier turn there than `second`.
pub spec fn Places.is_before(self, plan: Plan, first: Int, second: Int) -> Bool {
  require @of.size == plan.visits.size, 0 <= first < @of.size, 0 <= second < @of.size

  plan.visits[first] == plan.visits[second] and @of[first] < @of[second]
}

// The same, with no turn between them.
pub spec fn Places.is_just_before(self, plan: Plan, first: Int, second: Int) -> Bool {
  require @of.size == plan.visits.size, 0 <= first < @of.size, 0 <= second < @of.size

  plan.visits[first] == plan.visits[second] and @of[first] + 1 == @of[second]
}

// Each visit has a place of its own in its cell, and a shuttle that starts there has the first.
pub spec fn Places.are_queues(self, plan: Plan) -> Bool {
  @of.size == plan.visits.size
    and (every place in @of { place >= 0 })
    and (every route in plan.routes { @of[route.first] == 0 })
    and every a in 0..@of.size {
      every b in 0..@of.size {
        if plan.visits[a] == plan.visits[b] and @of[a] == @of[b] { a == b }
      }
    }
}

// In each cell, the plan has a turn end no later than any that's behind it begins.
pub spec fn Places.follow_ticks(self, plan: Plan) -> Bool {
  @of.size == plan.visits.size and every first in 0..@of.size {
    every second in 0..@of.size {
      if @is_before(plan, first, second) { plan.due(first + 1) <= plan.due(second) }
    }
  }
}

// The wait is for the turn just ahead of `visit` in its cell, and on the counter of the shuttle
// that has that turn. Only a cell's first turn waits for nothing.
pub spec fn Wait.is_for_turn_ahead(self, plan: Plan, places: Places, visit: Int) -> Bool {
  require places.of.size == plan.visits.size, 0 <= visit < plan.visits.size

  if @needs == 0 { return places.of[visit] == 0 and @giver == 0 }
  @needs <= plan.visits.size
    and places.is_just_before(plan, @needs - 1, visit)
    and @giver == plan.owner(@needs - 1)
}

pub spec fn follow_queues(waits: [Wait], plan: Plan, places: Places) -> Bool {
  places.are_queues(plan)
    and waits.size == plan.visits.size
    and every visit, wait in waits { wait.is_for_turn_ahead(plan, places, visit) }
}

// `behind` has the links of `waits` the other way round, and no others.
pub spec fn links_back(behind: [VisitId], waits: [Wait]) -> Bool {
  behind.size == waits.size
    and (every visit, wait in waits {
      if wait.needs != 0 {
        visit != 0 and wait.needs <= behind.size and behind[wait.needs - 1] == visit
      }
    })
    and every visit, next in behind {
      if next != 0 { next < waits.size and waits[next].needs == visit + 1 }
    }
}

pub spec fn Turns.are_linked(self, plan: Plan) -> Bool {
  follow_queues(@waits, plan, @places) and links_back(@behind, @waits)
}

// A turn has only overtaken another where one of these swaps says so.
pub spec fn Places.differ_only_by(self, earlier: Places, plan: Plan, swaps: [Swap]) -> Bool {
  @of.size == plan.visits.size
    and earlier.of.size == plan.visits.size
    and every first in 0..@of.size {
      every second in 0..@of.size {
        if @is_before(plan, first, second) and not earlier.is_before(plan, first, second) {
          any swap in swaps { swap.is_leaders(first) and swap.partner(first) == second }
        }
      }
    }
}

// Apart from the leader's, a wait has only changed to one for a turn in a stretch.
pub spec fn change_only_near(waits: [Wait], earlier: [Wait], plan: Plan, swaps: [Swap]) -> Bool {
  waits.size == earlier.size and every visit, wait in waits {
    wait == earlier[visit] or any swap in swaps {
      plan.owner(visit) == plan.owner(swap.leader)
        or swap.is_leaders(wait.needs - 1)
        or swap.is_yielders(wait.needs - 1)
    }
  }
}

// How many turns have to end before a wait is met, counting those that already have.
pub spec fn Turns.depth(self, wait: Wait) -> Int {
  if @places.of.get(wait.needs - 1) is some(place) { max(place + 1, 0) } else { 0 }
}

// To go from each turn to the one that it waits for is to get nearer to the front of a queue.
pub spec fn Turns.lead_to_front(self) -> Bool {
  every wait: Wait {
    if 0 < wait.needs <= @waits.size { @depth(@waits[wait.needs - 1]) < @depth(wait) }
  }
}

// What a wait would be for if the absent shuttle had no more turns.
pub spec fn Turns.wait_past(self, progress: [VisitId], absent: ShuttleId, wait: Wait) -> Wait {
  decreases @depth(wait)

  if wait.giver != absent or (progress.get(absent) else 0) >= wait.needs { return wait }
  ahead = @waits.get(wait.needs - 1) else return wait
  if @depth(ahead) < @depth(wait) { @wait_past(progress, absent, ahead) } else { wait }
}

// A time at which each visit could begin, from 0 up to `top`.
pub spec data Timetable { of: List<Int>, top: Int }

// By this timetable each shuttle makes all its visits in order, and has left each cell before any
// later turn there begins. Shuttles that would wait for each other in a circle have no such table.
pub spec fn Timetable.keeps_turns(self, plan: Plan, places: Places) -> Bool {
  places.of.size == plan.visits.size and @follows_routes(plan) and every first in 0..@of.size {
    every second in 0..@of.size {
      if places.is_before(plan, first, second) { @ends_before(plan, first, second) }
    }
  }
}

pub spec fn Timetable.follows_routes(self, plan: Plan) -> Bool {
  @of.size == plan.visits.size
    and (every time in @of { 0 <= time < @top })
    and every later in 0..@of.size {
      every earlier in 0..later {
        if plan.owner(earlier) == plan.owner(later) { @of[earlier] < @of[later] }
      }
    }
}

pub spec fn Timetable.ends_before(self, plan: Plan, first: Int, second: Int) -> Bool {
  require @of.size == plan.visits.size, 0 <= first < @of.size, 0 <= second < @of.size

  first < plan.routes[plan.owner(first)].last and @of[first + 1] < @of[second]
}

// In this order, no shuttles wait for each other in a circle.
pub spec fn Places.have_no_circle(self, plan: Plan) -> Bool {
  opaque

  any timetable: Timetable { timetable.keeps_turns(plan, self) }
}

// The order once the first `count` of these swaps have been made.
pub spec fn Places.after(self, swaps: [Swap], count: Int) -> Places {
  decreases count

  if 0 < count <= swaps.size { @after(swaps, count - 1).exchanged(swaps[count - 1]) } else { self }
}

// These swaps lead from the earlier order to this one, and not one of them leaves a circular wait.
pub spec fn Places.are_safely_reached(self, earlier: Places, plan: Plan, swaps: [Swap]) -> Bool {
  opaque

  self == earlier.after(swaps, swaps.size)
    and every count in 0..swaps.size + 1 { earlier.after(swaps, count).have_no_circle(plan) }
}

// The moves up to these counters are in the order of their planned ticks.
pub spec fn Timetable.follows_ticks(self, plan: Plan, progress: [VisitId]) -> Bool {
  @of.size == plan.visits.size and progress.size == plan.routes.size and every a in 0..@of.size {
    every b in 0..@of.size {
      if plan.routes[plan.owner(a)].first < a <= progress[plan.owner(a)]
          and plan.routes[plan.owner(b)].first < b <= progress[plan.owner(b)]
          and plan.due(a) < plan.due(b) {
        @of[a] < @of[b]
      }
    }
  }
}

// The visits that have yet to begin are in the order of their ranks.
pub spec fn Timetable.follows_ranks(self, plan: Plan, progress: [VisitId], ranks: [u32]) -> Bool {
  @of.size == plan.visits.size
    and ranks.size == plan.visits.size
    and progress.size == plan.routes.size
    and every a in 0..@of.size {
      every b in 0..@of.size {
        if not plan.has_begun(progress, a)
            and not plan.has_begun(progress, b)
            and ranks[a] < ranks[b] {
          @of[a] < @of[b]
        }
      }
    }
}

// No visit has begun before all the earlier turns in its cell have ended.
pub spec fn Places.are_kept(self, plan: Plan, progress: [VisitId]) -> Bool {
  @of.size == plan.visits.size
    and progress.size == plan.routes.size
    and every first in 0..@of.size {
      every second in 0..@of.size {
        if @is_before(plan, first, second) and plan.has_begun(progress, second) {
          first < progress[plan.owner(first)]
        }
      }
    }
}

// The turns are linked and have no circular wait, and the shuttles have kept to them so far.
pub spec fn Turns.are_sound(self, plan: Plan, progress: [VisitId]) -> Bool {
  @are_linked(plan)
    and @timetable.keeps_turns(plan, @places)
    and @timetable.follows_ranks(plan, progress, @ranks)
    and plan.is_on_routes(progress)
    and @places.are_kept(plan, progress)
}

// To wait for the turn just ahead is to wait for all the earlier ones.
pub proof fn waits_keep_turns(turns: Turns, plan: Plan, progress: [VisitId]) {
  require turns.are_linked(plan), progress.size == plan.routes.size
  require every visit, wait in turns.waits {
    if plan.has_begun(progress, visit) { progress[wait.giver] >= wait.needs }
  }

  claim turns.places.are_kept(plan, progress)

  prove every first in 0..plan.visits.size {
    every second in 0..plan.visits.size {
      if turns.places.is_before(plan, first, second) and plan.has_begun(progress, second) {
        first < progress[plan.owner(first)]
      }
    }
  } by {
    earlier_turn_has_ended(turns, plan, progress, first, second)
  }
}

proof fn earlier_turn_has_ended(
  turns: Turns,
  plan: Plan,
  progress: [VisitId],
  first: Int,
  second: Int,
) {
  require turns.are_linked(plan), progress.size == plan.routes.size
  require every visit, wait in turns.waits {
    if plan.has_begun(progress, visit) { progress[wait.giver] >= wait.needs }
  }

  require 0 <= first < plan.visits.size, 0 <= second < plan.visits.size
  require turns.places.is_before(plan, first, second), plan.has_begun(progress, second)
  decreases turns.places.of[second]
  claim first < progress[plan.owner(first)]

  ahead = turns.waits[second].needs - 1
  if ahead != first { earlier_turn_has_ended(turns, plan, progress, first, ahead) }
}

// A shuttle that keeps to its turns meets no other.
pub proof fn way_is_clear(
  turns: Turns,
  plan: Plan,
  progress: [VisitId],
  shuttle: ShuttleId,
  end: VisitId,
) {
  require turns.are_sound(plan, progress),
    shuttle < progress.size,
    progress[shuttle] <= end <= plan.routes[shuttle].last
  require turns.places.are_kept(plan, progress.with_item_at(shuttle, end))
  claim plan.has_clear_way(progress, shuttle, end)

  prove every visit in progress[shuttle] + 1..end + 1 {
    plan.owner(visit) == shuttle
      and plan.owner(visit - 1) == shuttle
      and not turns.places.is_before(plan, visit - 1, visit)
      and not turns.places.is_before(plan, visit, visit - 1)
  }
}
