import random
import ./plain
import ./samples { Traffic }

// Returns the visits that would be signaled if each shuttle went on from its counter to its end.
fn kept_visits(
  plan: Plan,
  turns: Turns,
  take handoffs: Handoffs,
  progress: [VisitId],
) -> List<Int> {
  var visits = List<Int>()
  for edit ordering in handoffs.orderings {
    if ordering is :kept { ordering = :awaited }
  }

  var signals = List<Signal>()
  for shuttle, route in plan.routes {
    _ = handoffs.signal(plan, turns, progress, u32(shuttle), route.last, edit signals)
    for signal in signals { visits.push(signal.visit) }
  }

  visits.sorted()
}

fn described(plan: Plan, turns: Turns, handoffs: Handoffs) -> List<Text> {
  kept_visits(plan, turns, handoffs, plan.starts())
    .map(visit => "{plan.name_of(u32(visit))} {plan.cell_of(u32(visit))}")
}

fn kept(text: Str) -> List<Text> {
  plan = Plan.parse(text)
  turns = samples.turns(plan)
  described(plan, turns, samples.handoffs(plan))
}

test "an aisle that's used both ways needs one handoff, at its mouth" {
  expect kept(samples.aisle) == ["bo 3,0"]
}

test "a follower needs a handoff at each cell" {
  expect kept("a: 1,0 2,0 3,0 4,0\nb: 0,0 1,0 2,0 3,0") == ["b 1,0", "b 2,0", "b 3,0"]
}

test "an ordering can be implied through a third shuttle" {
  expect kept(samples.through_a_third) == ["b 2,1", "c 2,2"]
}

fn expect_plain_handoffs(text: Str) {
  plan = Plan.parse(text)
  turns = samples.turns(plan)
  expect kept_visits(plan, turns, samples.handoffs(plan), plan.starts())
    == plain.needed_waits(plan, plain.planned_queues(plan))
}

test "exactly the orderings that others imply are dropped" (traffic: Traffic) {
  expect_plain_handoffs(traffic.plan_text())
}

test "exactly the implied orderings are dropped for more shuttles than one pass follows" {
  has_lifts = each(false, true)
  for seed in 0..5 {
    walks = samples.random_walks(
      u32(seed),
      12,
      12,
      clocks.lanes + 3,
      20,
      is_careful: true,
      has_lifts: has_lifts,
    )
    expect_plain_handoffs(samples.text_of(walks))
  }
}

test "the right handoffs are kept when a turn is too long ago for a byte to count back to" {
  // a crosses 1,0 and then paces. b comes much later, and may hear of a by way of 3,0 first.
  var text = ""
  for other in 0..each(0, 20) { text.add("s{other}: {other},8 {other},9\n") }
  text.add("a: 0,0 1,0 2,0 3,0 {"4,0 5,0 ".repeat(each(10, 125, 126, 400))}\n")
  expect kept("{text}b: 1,1 1,0@2000 1,-1") == ["b 1,0"]
  expect kept("{text}b: 3,1 3,0@2000 3,-1 2,-1 1,-1 1,0 1,1") == ["b 3,0"]
  expect kept("{text}b: 1,1 1,0@2000 1,-1 2,-1 3,-1 3,0 3,1") == ["b 1,0", "b 3,0"]
}

test "the right handoffs are kept when a turn is long ago, and its shuttle has left the floor" {
  var text = ""
  for other in 0..each(0, 20) { text.add("s{other}: {other},8 {other},9 out\n") }
  text.add("a: 0,0 1,0 2,0 3,0 {"4,0 5,0 ".repeat(each(10, 124, 125, 126, 400))}out\n")
  expect kept("{text}b: 1,1 1,0@2000 out") == ["b 1,0"]
  expect kept("{text}b: 5,1 5,0@2000 4,0 3,0 out") == ["b 5,0"]
}

test "a swap brings back an ordering that it used to imply" {
  plan = Plan.parse(samples.through_a_third)
  var turns = samples.turns(plan), handoffs = samples.handoffs(plan)
  swaps = turns.take_turn(plan, plan.starts(), 5, edit handoffs.search)
  handoffs.revise(plan, turns, plan.starts(), swaps)
  expect described(plan, turns, handoffs) == ["a 2,1", "c 2,2", "c 1,1"]
}

// Moves shuttles at random, swaps where that's allowed, and returns how many times it was.
fn expect_plain_handoffs_after_swaps(text: Str, seed: u32) -> Int {
  plan = Plan.parse(text)
  var turns = samples.turns(plan), handoffs = samples.handoffs(plan), progress = plan.starts()
  var queues = plain.planned_queues(plan), rng = random.new(seed), swap_count = 0
  while progress != plan.ends {
    shuttle = rng.below(progress.size)
    if plan.is_last(progress[shuttle]) { continue }
    visit = progress[shuttle] + 1
    if turns.blocker(progress, visit) is not none {
      swaps = turns.take_turn(plan, progress, visit, edit handoffs.search) catch _ { continue }
      handoffs.revise(plan, turns, progress, swaps)
      queues = plain.after_swaps(plan, queues, progress.map(at => Int(at)), visit)
        else panic("the plain version refuses this swap")
      swap_count += 1
      expect kept_visits(plan, turns, handoffs, progress)
        == unmet(turns, progress, plain.needed_waits(plan, queues))
    }

    progress[shuttle] = visit
  }

  swap_count
}

fn unmet(turns: Turns, progress: [VisitId], visits: [Int]) -> List<Int> {
  visits.filter(visit => turns.blocker(progress, u32(visit)) is not none)
}

test "after each swap, exactly the implied orderings are dropped" (traffic: Traffic) {
  _ = expect_plain_handoffs_after_swaps(traffic.plan_text(), traffic.seed)
}

test "after each swap in a larger fleet, exactly the implied orderings are dropped" {
  walks = samples.random_walks(1, 14, 14, 35, 16, is_careful: true)
  expect expect_plain_handoffs_after_swaps(samples.text_of(walks), 1) > 10
}

test "after each swap on shared lanes, exactly the implied orderings are dropped" (seed: u32) {
  _ = expect_plain_handoffs_after_swaps(samples.shared_lanes(seed), seed)
}
