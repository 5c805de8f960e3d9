// Links each cell's turns as they're planned, by replaying the schedule.
part of turns

// The turns before any swap, linked only forward. That's all that the graph needs.
pub type Planned {
  pub readonly waits: List<Wait>,
  pub readonly places: ProofOnly<Places>,
  pub readonly timetable: ProofOnly<Timetable>,
}

// Returns each visit's wait, with the turns in the order of the plan's ticks.
//
// Nothing is proved of the schedule, so this checks each move against the plan. A wrong schedule
// stops the program here, before any shuttle has moved.
pub fn Planned.of(plan: Plan, schedule: Schedule) -> Planned {
  claim follow_queues(result.waits, plan, result.places) and result.places.follow_ticks(plan)

  // They have no circular wait.
  claim result.timetable.keeps_turns(plan, result.places)
  claim result.timetable.follows_ticks(plan, plan.ends)

  var replay = Replay.start(plan)
  for batch in 0..schedule.batch_count() {
    invariant replay.is_right(plan)

    for move in schedule.batch(batch) { replay.make(plan, move) }
  }

  if replay.progress != plan.ends { panic("the schedule leaves out a move") }
  Planned { waits: take replay.waits, places: replay.places, timetable: replay.timetable }
}

type Replay {
  progress: List<VisitId>,
  spurts: List<Size>,  // the one that each shuttle is in
  tick: Int = 0,       // that of the latest move
  waits: List<Wait>,
  places: ProofOnly<Places>,
  timetable: ProofOnly<Timetable>,

  // For each cell, the wait for the end of its latest visit. That also says who's in it.
  latest: List<Wait>,
}

spec fn Replay.is_right(self, plan: Plan) -> Bool {
  @is_linked(plan) and @is_timed(plan) and @follows_ticks(plan)
}

// The visits that have begun are in queues, and `latest` has the last of each.
spec fn Replay.is_linked(self, plan: Plan) -> Bool {
  plan.is_on_routes(@progress)
    and @waits.size == plan.visits.size
    and @places.of.size == plan.visits.size
    and @latest.size == plan.cells.size
    and (every place in @places.of { place >= 0 })
    and (every route in plan.routes { @places.of[route.first] == 0 })
    and (every cell, wait in @latest {
      if wait.needs == 0 {
        wait.giver == 0
      } else {
        wait.needs <= plan.visits.size
          and plan.visits[wait.needs - 1] == cell
          and wait.giver == plan.owner(wait.needs - 1)
          and plan.has_begun(@progress, wait.needs - 1)
      }
    })
    and (every visit, wait in @waits {
      if plan.has_begun(@progress, visit) {
        wait.is_for_turn_ahead(plan, @places, visit)
          and (wait.needs == 0 or plan.has_begun(@progress, wait.needs - 1))
      }
    })
    and (every visit, place in @places.of {
      if plan.has_begun(@progress, visit) {
        @latest[plan.visits[visit]].needs != 0
          and place <= @places.of[@latest[plan.visits[visit]].needs - 1]
      }
    })
    and every a in 0..plan.visits.size {
      every b in 0..plan.visits.size {
        if plan.has_begun(@progress, a)
            and plan.has_begun(@progress, b)
            and plan.visits[a] == plan.visits[b]
            and @places.of[a] == @places.of[b] {
          a == b
        }
      }
    }
}

// The timetable keeps the turns of the visits that have begun.
spec fn Replay.is_timed(self, plan: Plan) -> Bool {
  require @progress.size == plan.routes.size, @places.of.size == plan.visits.size

  @timetable.of.size == plan.visits.size
    and @timetable.top > 0
    and (every time in @timetable.of { 0 <= time < @timetable.top })
    and (every later in 0..plan.visits.size {
      every earlier in 0..later {
        if plan.has_begun(@progress, later) and plan.owner(earlier) == plan.owner(later) {
          @timetable.of[earlier] < @timetable.of[later]
        }
      }
    })
    and every first in 0..plan.visits.size {
      every second in 0..plan.visits.size {
        if plan.has_begun(@progress, first)
            and plan.has_begun(@progress, second)
            and @places.is_before(plan, first, second) {
          first < @progress[plan.owner(first)] and @timetable.ends_before(plan, first, second)
        }
      }
    }
}

// The moves have been made in the order of their ticks.
spec fn Replay.follows_ticks(self, plan: Plan) -> Bool {
  require @progress.size == plan.routes.size, @places.of.size == plan.visits.size

  @spurts.size == @progress.size
    and @timetable.follows_ticks(plan, @progress)
    and (every shuttle, at in @progress { plan.is_in_spurt(at, @spurts[shuttle]) })
    and (every visit in 0..plan.visits.size {
      if visit < @progress[plan.owner(visit)] { plan.due(visit + 1) <= @tick }
    })
    and every first in 0..plan.visits.size {
      every second in 0..plan.visits.size {
        if plan.has_begun(@progress, first)
            and plan.has_begun(@progress, second)
            and @places.is_before(plan, first, second) {
          plan.due(first + 1) <= plan.due(second)
        }
      }
    }
}

fn Replay.start(plan: Plan) -> Replay {
  claim result.is_right(plan)

  var latest = List.filled_by(plan.cells.size, _ => Wait {})
  for shuttle, route in plan.routes {
    invariant latest.size == plan.cells.size
    invariant every cell, wait in latest {
      if wait.needs == 0 {
        wait.giver == 0
      } else {
        wait.giver < shuttle
          and wait.needs == plan.routes[wait.giver].first + 1
          and plan.visits[wait.needs - 1] == cell
      }
    }

    invariant every earlier in 0..shuttle {
      latest[plan.visits[plan.routes[earlier].first]].needs == plan.routes[earlier].first + 1
    }

    edit wait = latest[plan.visits[route.first]]
    if wait.needs != 0 { panic("the schedule starts two shuttles in one cell") }
    wait = Wait { giver: u32(shuttle), needs: route.first + 1 }
  }

  Replay {
    progress: plan.starts(),
    spurts: plan.routes.map(route => plan.spurt_of(route.first)),
    waits: List.filled(plan.visits.size, Wait {}),
    places: proof_only(Places { of: plan.visits.map(_ => 0) }),
    timetable: proof_only(Timetable { of: plan.visits.map(_ => 0), top: 1 }),
    latest,
  }
}

inline fn Replay.make(edit self, plan: Plan, move: Move) {
  proved require @is_right(plan)
  claim @is_right(plan)

  Wait { giver: shuttle, needs: visit } = @latest[move.from]
  @waits.prefetch(Int(visit) + 8)
  plan.visits.prefetch(Int(visit) + 16)
  is_next = Int(@progress[shuttle]) + 1 == visit and visit <= plan.ends[shuttle]
  if not is_next or plan.visits[visit] != move.to {
    panic("the schedule has a move that isn't planned")
  }

  @spurts[shuttle] += Int(visit == plan.end_of_spurt(@spurts[shuttle]))
  spurt = plan.spurts[@spurts[shuttle]]
  tick = Int(spurt.tick) + (visit - spurt.visit)
  prove plan.is_in_spurt(visit, @spurts[shuttle]) and tick == plan.due(visit)
  if tick < replace(edit @tick, tick) { panic("the schedule isn't in the order of the ticks") }

  wait = replace(edit @latest[move.to], Wait { giver: shuttle, needs: visit + 1 })
  if not wait.is_met(@progress) { panic("the schedule has a move into a cell that's taken") }

  spec place = if wait.needs == 0 { 0 } else { @places.of[wait.needs - 1] + 1 }
  prove plan.owner(visit) == shuttle
  prove every other in 0..plan.visits.size {
    plan.has_begun(@progress.with_item_at(shuttle, visit), other)
      == (plan.has_begun(@progress, other) or other == visit)
  }

  @places = proof_only(Places { of: @places.of.with_item_at(visit, place) })
  @timetable = proof_only(
    Timetable { of: @timetable.of.with_item_at(visit, @timetable.top), top: @timetable.top + 1 }
  )
  @waits[visit] = wait
  @progress[shuttle] = visit
}

// Returns the visit that's planned next in each one's cell.
pub fn Planned.successors(self, plan: Plan) -> List<VisitId> {
  proved require follow_queues(@waits, plan, @places)
  claim links_back(result, @waits)

  var behind = List<VisitId>.filled(plan.visits.size, 0)
  for visit, wait in @waits {
    invariant every done in 0..visit {
      if @waits[done].needs != 0 { behind[@waits[done].needs - 1] == done }
    }

    if @waits.get(visit + 32) is some(coming) { behind.prefetch(coming.needs) }
    if wait.needs != 0 { behind[wait.needs - 1] = u32(visit) }
  }

  behind
}
