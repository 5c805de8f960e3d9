import random
import ./plain
import ./samples { Traffic }

fn turns_of(text: Str) -> Turns { samples.turns(Plan.parse(text)) }

// Checks the links in both directions.
fn expect_queues(turns: Turns, queues: [List<Int>]) {
  for queue in queues {
    for place, visit in queue {
      expect turns.ahead_of(u32(visit)) == queue.get(place - 1).map(other => u32(other))
      expect turns.behind_of(u32(visit)) == queue.get(place + 1).map(other => u32(other))
    }
  }
}

test "a shuttle may enter a cell at the tick when another leaves it" {
  expect turns_of("a: 1,0 2,0\nb: 0,0 1,0").ahead_of(3) == 0
}

test "a shuttle that returns to a cell needs no ordering with itself" {
  plan = Plan.parse("a: 0,0 1,0 0,0")
  expect ordering_count(plan, samples.turns(plan).waits) == 0
}

test "each cell's turns are in the planned order" (traffic: Traffic) {
  plan = Plan.parse(traffic.plan_text())
  expect_queues(samples.turns(plan), plain.planned_queues(plan))
}

// Has `visit` take the turn, and checks that a refusal changes nothing.
fn take_turn_in(text: Str, progress: [VisitId], visit: VisitId) -> List<Swap> {
  plan = Plan.parse(text)
  var turns = samples.turns(plan), search = Search.new(progress.size)
  turns.take_turn(plan, progress, visit, edit search) catch refusal {
    planned = samples.turns(plan)
    expect turns.waits == planned.waits and turns.behind == planned.behind
    fail refusal.reason
  }
}

test "a crossing is swapped until the first shuttle has entered it" {
  expect take_turn_in(samples.crossing, [0, 3], 4) == [Swap { leader: 4, yielder: 1 }]
  expect take_turn_in(samples.crossing, [1, 3], 4) fails :entered
}

test "an aisle is swapped as a whole, and not once a shuttle is in its far end" {
  expect take_turn_in(samples.aisle, [0, 5], 6)
    == [Swap { leader: 6, yielder: 3, length: 3, is_head_on: true }]
  expect take_turn_in(samples.aisle, [1, 5], 6) fails :entered
}

test "a shuttle that would park in the stretch can't go first" {
  expect take_turn_in("a: 0,1 1,1 2,1\nb: 1,0 1,1@3", [0, 3], 4) fails :never_leaves
}

test "a shuttle that has READY or WORK anywhere in the stretch can't go first" {
  cell = each("3,0@5", "2,0@6", "1,0@7")
  text = "ann: 0,0 1,0 2,0 3,0 4,0\nbo: 3,1 3,0@5 2,0@6 1,0@7 1,1"
  expect take_turn_in(text.replace(cell, "{cell}>1"), [0, 5], 6) fails :has_job
  expect take_turn_in(text.replace("@7", "@7+1"), [0, 5], 6) fails :has_job
  expect take_turn_in(text.replace(cell, "{cell}>0+0<1"), [0, 5], 6) succeeds
}

test "a shuttle that leaves the floor in the stretch can go first, unless it has WORK there" {
  text = "a: 0,1 1,1 {each("2,1", "out")}\nb: 1,0 1,1@3"
  expect take_turn_in("{text} out", [0, 3], 4) == [Swap { leader: 4, yielder: 1 }]
  expect take_turn_in("{text}+1 out", [0, 3], 4) fails :has_job
}

test "the yielder's jobs, and the leader's on either side of the stretch, don't prevent a swap" {
  expect take_turn_in("a: 0,1 1,1>2+2 2,1\nb: 1,0+1 1,1@9 1,2>20+2", [0, 3], 4) succeeds
}

test "a swap that would close a circle through a third shuttle is refused" {
  // b would wait at 1,1 for c, which has to follow a through 0,1 before it crosses 1,2.
  text = """
    a: 0,1 1,1 2,1
    b: 1,0 1,1@3 1,2 1,3
    c: 0,0 0,1 0,2 1,2 2,2
    """
  expect take_turn_in(text, [0, 3, 7], 4) fails :circular_wait
  expect take_turn_in(text.replace("c: 0,0 0,1 0,2", "c: -2,2 -1,2 0,2"), [0, 3, 7], 4) succeeds
}

test "a third shuttle's turn in the middle of an aisle prevents a swap" {
  text = "a: 0,0 1,0 2,0 3,0 4,0\nb: 3,1 3,0@9 2,0 1,0 1,1\nc: 2,1 2,0@5 2,-1"
  expect take_turn_in(text, [0, 5, 10], 6) fails :turn_between
}

test "a shuttle passes a whole convoy, or none of it" {
  convoy = "a: 0,1 1,1 2,1 3,1\nb: -1,1 0,1 1,1 2,1\nc: 1,0 1,1@4 1,2"
  expect take_turn_in(convoy, [0, 4, 8], 9)
    == [Swap { leader: 9, yielder: 6 }, Swap { leader: 9, yielder: 1 }]
  expect take_turn_in(convoy, [1, 4, 8], 9) fails :entered
}

test "a shuttle passes none of a queue if the first is coming towards it in an aisle" {
  text = "a: 0,0 1,0 2,0 3,0 4,0\nb: 3,-1 3,0@5 3,-1\nc: 3,1 3,0@8 2,0 1,0 1,1"
  expect take_turn_in(text, [0, 5, 8], 9).size == 2
  expect take_turn_in(text, [each(1, 2), 5, 8], 9) fails :entered
}

test "each of the swaps has to be free of a circle, and not just the last" {
  // c passes b and then a. Between them it would keep b out of 0,0, and a's way out is behind b.
  text = """
    c: 0,-1 0,0@9 1,0 2,0 3,0
    b: 0,1 0,0@3 -1,0
    d: 1,1 0,1@4
    e: 2,1 1,1@5 1,2
    a: -1,0 0,0 1,0
    """
  expect take_turn_in("{text} 1,1@7", [0, 5, 8, 10, 13], 1) fails :circular_wait

  // If a goes a cell further before it has to wait, there's room for c behind it.
  expect take_turn_in("{text} 2,0 2,1@7", [0, 5, 8, 10, 13], 1).size == 2
}

test "a circle between two swaps is found where the one in front shares only the first cell" {
  // a can't leave 0,0 until b has set off towards it, to make room for d.
  text = """
    c: 0,-1 0,0@9 1,0 2,0
    b: 1,1 1,0 0,0@5 -1,0
    d: 0,1 1,1@2
    a: -1,0 0,0 0,1@3
    """
  expect take_turn_in(text, [0, 4, 8, 10], 1) fails :circular_wait
}

test "a shuttle can't pass one that turns back in the stretch" {
  text = "a: 2,0 1,0 0,0 1,0 2,0\nb: -1,0 0,0@9 1,0 1,1"
  expect take_turn_in(text, [0, 5], 6) fails :circular_wait
  dead_end = "a: 0,1 0,0 1,0 0,0 0,1\nb: -1,0 0,0@9 1,0 2,0"
  expect take_turn_in(dead_end, [0, 5], 6) fails :circular_wait
}

// Also checks that no refusal says that it stands for longer than the plain version refuses.
fn expect_plain_swaps(text: Str, seed: u32) {
  plan = Plan.parse(text)
  var turns = samples.turns(plan), queues = plain.planned_queues(plan), progress = plan.starts()
  var rng = random.new(seed), search = Search.new(progress.size)
  var refusals = List<Refusal?>.filled(progress.size, none)
  while progress != plan.ends {
    shuttle = rng.below(progress.size)
    if plan.is_last(progress[shuttle]) { continue }
    visit = progress[shuttle] + 1
    if turns.blocker(progress, visit) is not none {
      if plain.after_swaps(plan, queues, progress.map(at => Int(at)), visit) is some(swapped) {
        expect refusals[shuttle] is none
        for swap in turns.take_turn(plan, progress, visit, edit search) {
          lift(edit refusals, visit, swap.leader_exit())
        }

        queues = swapped
      } else {
        swaps = turns.take_turn(plan, progress, visit, edit search) catch refusal {
          if refusals[shuttle] is none { refusals[shuttle] = refusal }
          []
        }

        expect swaps.is_empty()
      }

      expect_queues(turns, queues)
    } else {
      expect refusals[shuttle] is none
      progress[shuttle] = visit
      lift(edit refusals, visit, visit)
    }
  }
}

// Drops the refusals that stand until one of these visits.
fn lift(edit refusals: [Refusal?], first: VisitId, last: VisitId) {
  for edit refusal in refusals {
    if refusal is some(made) and made.until.any(visit => first <= visit <= last) { refusal = none }
  }
}

test "swaps are allowed just when the plain version allows them" (traffic: Traffic) {
  expect_plain_swaps(traffic.plan_text(has_jobs: each(false, true)), traffic.seed)
}

test "on shared lanes, swaps are allowed just when the plain version allows them" (seed: u32) {
  expect_plain_swaps(samples.shared_lanes(seed), seed)
}

test "where most swaps would close a circle, the plain version refuses the same ones" (seed: u32) {
  expect_plain_swaps(samples.errands(seed), seed)
}

test "however long an aisle is, it's swapped as a whole" {
  length: u32 = each(4, 300)
  aisle = List.filled_by(length, x => "{x},0")
  text = "a: -1,0 {aisle.join(" ")} {length},0\nb: {length - 1},1 {length - 1},1@999 {aisle.reversed().join(" ")} 0,1"
  (start, visit) = (length + 2, length + 3)
  expect take_turn_in(text, [0, start], visit)
    == [Swap { leader: visit, yielder: length, length, is_head_on: true }]
  expect take_turn_in(text, [1, start], visit) fails :entered
}
