import sim
import tasks
import ./faults { CircularWait, Collision }
import ./plain
import ./samples { Traffic }
import ./turns { Planned }

// Returns the visits that the schedule's moves begin.
fn all_moves(text: Str) -> List<VisitId> {
  plan = Plan.parse(text)
  var progress = plan.starts(), visits = List<VisitId>()
  for move in Schedule.of(plan).moves {
    edit at = progress.first_where(at => plan.visits[at] == move.from) else panic("nobody is there")
    at += 1
    expect move.to == plan.visits[at]
    visits.push(at)
  }

  visits
}

test "two shuttles can't start in one cell, meet in one, or enter one where another has parked" {
  expect all_moves("a: 0,0 1,0\nb: 0,0 0,1") fails Collision { first: 0, second: 2 }
  expect all_moves("a: 0,1 1,1 2,1\nb: 1,0 1,1 1,2") fails Collision { first: 1, second: 4 }
  expect all_moves("a: 1,1\nb: 1,0 1,1@4000000000 1,2") fails Collision { first: 0, second: 2 }
}

test "exactly the plans with a collision are refused" (traffic: Traffic) {
  walks = traffic.walks(is_careful: false)
  if plain.has_collision(walks) {
    expect all_moves(samples.text_of(walks)) fails Collision { .. }
  } else {
    _ = all_moves(samples.text_of(walks)) catch CircularWait(_) { return }
  }
}

test "a full ring can't turn, but one with a gap can" {
  three = "a: 0,0 1,0\nb: 1,0 1,1\nc: 1,1 0,1"
  expect all_moves(three) == [5, 3, 1]
  expect all_moves("{three}\nd: 0,1 0,0") fails CircularWait { visits: [1, 3, 5, 7] }
}

test "only the shuttles in a circle are named, however long the line that waits for it" {
  line = "a: 0,3 0,2@9\nb: 0,2 0,1@7\nc: 0,1 0,0@5"
  expect all_moves("{line}\nd: 0,0 1,0 2,0\ne: 1,0 0,0 -1,0") fails CircularWait { visits: [10, 7] }
}

test "exactly the plans that can't finish are refused" {
  has_lifts = each(false, true)
  var refused = 0
  for seed in 0..2000 {
    walks = samples.random_walks(u32(seed), 3, 2, 3, 3, is_careful: false, has_lifts: has_lifts)
    if plain.has_collision(walks) { continue }
    text = samples.text_of(walks)
    plan = Plan.parse(text)
    if plain.can_finish(plan, plain.planned_queues(plan)) {
      expect all_moves(text) succeeds
    } else {
      expect all_moves(text) fails CircularWait { .. }
      refused += 1
    }
  }

  expect refused > 20
}

test "the moves are in an order in which each has its turn" (traffic: Traffic) {
  plan = Plan.parse(traffic.plan_text())
  queues = plain.planned_queues(plan)
  var progress = plan.routes.map(route => Int(route.first))
  for visit in all_moves(traffic.plan_text()) {
    expect plain.has_turn(plan, queues, progress, visit)
    progress[plan.shuttle_of(visit)] += 1
    expect progress[plan.shuttle_of(visit)] == visit
  }

  expect progress == plan.routes.map(route => Int(route.last))
}

// Links a plan's turns by a schedule that moves between these cells.
fn link(text: Str, moves: [(CellId, CellId)]) {
  schedule = Schedule { moves: moves.map(((from, to)) => Move { from, to }) }
  _ = Planned.of(Plan.parse(text), schedule)
}

test "a wrong schedule is stopped before any shuttle moves" {
  sim.allow_panics(8)
  text = "a: 1,0 2,0\nb: 0,0 1,0"
  expect tasks.isolated(() => link(text, [(0, 1), (2, 0)])) succeeds
  expect tasks.isolated(() => link(text, [(0, 1)])) fails
  expect tasks.isolated(() => link(text, [(0, 1), (0, 1), (2, 0)])) fails
  expect tasks.isolated(() => link(text, [(0, 1), (2, 1)])) fails
  expect tasks.isolated(() => link(text, [(0, 1), (1, 2), (2, 0)])) fails
  expect tasks.isolated(() => link(text, [(2, 0), (0, 1)])) fails
  expect tasks.isolated(() => link("a: 0,0 1,0\nb: 1,0", [(0, 1)])) fails
  expect tasks.isolated(() => link("a: 0,0 1,0@2\nb: 0,1 1,1", [(0, 1), (2, 3)])) fails
  expect tasks.isolated(() => link("a: 0,0\nb: 0,0", [])) fails
}
