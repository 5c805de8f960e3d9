import ./plain
import ./samples { Traffic }

fn turns_of(text: Str) -> Turns { Turns.of(Plan.parse(text)) }

// Checks the links in both directions.
fn expect_queues(turns: Turns, queues: [List<Int>]) {
  for queue in queues {
    for place, visit in queue {
      expect turns.ahead_of(u32(visit)) == queue.get(place - 1).map(other => u32(other))
      expect turns.behind_of(u32(visit)) == queue.get(place + 1).map(other => u32(other))
    }
  }
}

test "two shuttles can't start in one cell, meet in one, or enter one where another has parked" {
  expect turns_of("a: 0,0 1,0\nb: 0,0 0,1") fails Collision { first: 0, second: 2 }
  expect turns_of("a: 0,1 1,1 2,1\nb: 1,0 1,1 1,2") fails Collision { first: 1, second: 4 }
  expect turns_of("a: 1,1\nb: 1,0 1,1@4000000000 1,2") fails Collision { first: 0, second: 2 }
}

test "a shuttle may enter a cell at the tick when another leaves it" {
  expect turns_of("a: 1,0 2,0\nb: 0,0 1,0").ahead_of(3) == 0
}

test "a shuttle that returns to a cell needs no ordering with itself" {
  plan = Plan.parse("a: 0,0 1,0 0,0")
  expect Turns.of(plan).ordering_count(plan) == 0
}

test "exactly the plans with a collision are refused" (traffic: Traffic) {
  walks = traffic.walks(is_careful: false)
  if plain.has_collision(walks) {
    expect turns_of(samples.text_of(walks)) fails Collision { .. }
  } else {
    expect turns_of(samples.text_of(walks)) succeeds
  }
}

test "each cell's turns are in the planned order" (traffic: Traffic) {
  plan = Plan.parse(traffic.plan_text())
  expect_queues(Turns.of(plan), plain.planned_queues(plan))
}

fn all_moves(text: Str) -> List<VisitId> {
  plan = Plan.parse(text)
  Turns.of(plan).moves_toward(plan, plan.starts(), plan.ends())
}

test "a full ring can't turn, but one with a gap can" {
  three = "a: 0,0 1,0\nb: 1,0 1,1\nc: 1,1 0,1"
  expect all_moves(three) == [5, 3, 1]
  expect all_moves("{three}\nd: 0,1 0,0") fails CircularWait { visits: [1, 3, 5, 7] }
}

test "only the moves that a goal needs are listed" {
  plan = Plan.parse("a: 0,1 1,1 2,1 3,1\nb: 1,0 1,1@3 1,2\nc: 5,5 5,6")
  expect Turns.of(plan).moves_toward(plan, [1, 4, 7], [5]) == [2, 5]
}

test "exactly the plans that can't finish are refused" {
  var refused = 0
  for seed in 0..2000 {
    walks = samples.random_walks(u32(seed), 3, 2, 3, 3, is_careful: false)
    if plain.has_collision(walks) { continue }
    text = samples.text_of(walks)
    plan = Plan.parse(text)
    if plain.can_finish(plan, plain.planned_queues(plan)) {
      expect all_moves(text) succeeds
    } else {
      expect all_moves(text) fails CircularWait { .. }
      refused += 1
    }
  }

  expect refused > 20
}

test "the moves are in an order in which each has its turn" (traffic: Traffic) {
  plan = Plan.parse(traffic.plan_text())
  queues = plain.planned_queues(plan)
  var progress = plan.routes.map(route => Int(route.first))
  for visit in all_moves(traffic.plan_text()) {
    expect plain.has_turn(plan, queues, progress, visit)
    progress[plan.shuttle_of(visit)] += 1
    expect progress[plan.shuttle_of(visit)] == visit
  }

  expect progress == plan.routes.map(route => Int(route.last))
}
