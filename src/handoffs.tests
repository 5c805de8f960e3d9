import random
import ./plain
import ./samples { Traffic }

fn kept_visits(handoffs: Handoffs) -> List<Int> {
  List.filled_by(handoffs.is_kept.size, visit => visit).filter(visit => handoffs.is_kept[visit])
}

fn described(plan: Plan, handoffs: Handoffs) -> List<Text> {
  kept_visits(handoffs).map(visit => "{plan.name_of(u32(visit))} {plan.cell_of(u32(visit))}")
}

fn kept(text: Str) -> List<Text> {
  plan = Plan.parse(text)
  described(plan, Handoffs.of(plan, Turns.of(plan)))
}

test "an aisle that's used both ways needs one handoff, at its mouth" {
  expect kept(samples.aisle) == ["bo 3,0"]
}

test "a follower needs a handoff at each cell" {
  expect kept("a: 1,0 2,0 3,0 4,0\nb: 0,0 1,0 2,0 3,0") == ["b 1,0", "b 2,0", "b 3,0"]
}

test "an ordering can be implied through a third shuttle" {
  expect kept(samples.through_a_third) == ["b 2,1", "c 2,2"]
}

fn expect_plain_handoffs(text: Str) {
  plan = Plan.parse(text)
  queues = plain.planned_queues(plan)
  expect kept_visits(Handoffs.of(plan, Turns.of(plan))) == plain.needed_waits(plan, queues)
}

test "exactly the orderings that others imply are dropped" (traffic: Traffic) {
  expect_plain_handoffs(traffic.plan_text())
}

test "that holds for more shuttles than one pass follows" {
  for seed in 0..5 {
    walks = samples.random_walks(u32(seed), 9, 9, 2 * lanes + 3, 20, is_careful: true)
    expect_plain_handoffs(samples.text_of(walks))
  }
}

test "a swap brings back an ordering that it used to imply" {
  plan = Plan.parse(samples.through_a_third)
  var turns = Turns.of(plan), handoffs = Handoffs.of(plan, turns)
  swaps = turns.take_turn(plan, plan.starts(), 5)
  handoffs.revise(plan, turns, plan.starts(), swaps)
  expect described(plan, handoffs) == ["a 2,1", "c 2,2", "c 1,1"]
}

// Moves shuttles at random, swaps where that's allowed, and returns how many times it was.
fn expect_plain_handoffs_after_swaps(text: Str, seed: u32) -> Int {
  plan = Plan.parse(text)
  var turns = Turns.of(plan), handoffs = Handoffs.of(plan, turns), progress = plan.starts()
  var queues = plain.planned_queues(plan), rng = random.new(seed), swap_count = 0
  while progress != plan.ends() {
    shuttle = rng.below(progress.size)
    if plan.is_last(progress[shuttle]) { continue }
    visit = progress[shuttle] + 1
    if turns.blocker(plan, progress, visit) is not none {
      swaps = turns.take_turn(plan, progress, visit) catch _ { continue }
      handoffs.revise(plan, turns, progress, swaps)
      queues = plain.after_swaps(plan, queues, progress.map(at => Int(at)), visit)
        else panic("the plain version refuses this swap")
      swap_count += 1
      expect unmet(plan, turns, progress, kept_visits(handoffs))
        == unmet(plan, turns, progress, plain.needed_waits(plan, queues))
    }

    progress[shuttle] = visit
  }

  swap_count
}

fn unmet(plan: Plan, turns: Turns, progress: [VisitId], visits: [Int]) -> List<Int> {
  visits.filter(visit => turns.blocker(plan, progress, u32(visit)) is not none)
}

test "after each swap, exactly the implied orderings are dropped" (traffic: Traffic) {
  _ = expect_plain_handoffs_after_swaps(traffic.plan_text(), traffic.seed)
}

test "that too holds for more shuttles than one pass follows" {
  walks = samples.random_walks(1, 14, 14, 2 * lanes + 3, 16, is_careful: true)
  expect expect_plain_handoffs_after_swaps(samples.text_of(walks), 1) > 10
}
