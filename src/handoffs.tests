import ./plain
import ./samples { Traffic }

fn kept_visits(handoffs: Handoffs) -> List<Int> {
  List.filled_by(handoffs.is_kept.size, visit => visit).filter(visit => handoffs.is_kept[visit])
}

fn kept(text: Str) -> List<Text> {
  plan = Plan.parse(text)
  visits = kept_visits(Handoffs.of(plan, Turns.of(plan)))
  visits.map(visit => "{plan.name_of(u32(visit))} {plan.cell_of(u32(visit))}")
}

test "an aisle that's used both ways needs one handoff, at its mouth" {
  expect kept(samples.aisle) == ["bo 3,0"]
}

test "a follower needs a handoff at each cell" {
  expect kept("a: 1,0 2,0 3,0 4,0\nb: 0,0 1,0 2,0 3,0") == ["b 1,0", "b 2,0", "b 3,0"]
}

test "an ordering can be implied through a third shuttle" {
  // c follows a into 1,1. But c has waited for b at 2,2, and b for a at 2,1.
  text = """
    a: 0,1 1,1 2,1 3,1
    b: 2,0 2,1@3 2,2 3,2
    c: 2,3 2,2@5 1,2 1,1 1,0
    """
  expect kept(text) == ["b 2,1", "c 2,2"]
}

fn expect_plain_handoffs(text: Str) {
  plan = Plan.parse(text)
  queues = plain.planned_queues(plan)
  expect kept_visits(Handoffs.of(plan, Turns.of(plan))) == plain.needed_waits(plan, queues)
}

test "exactly the orderings that others imply are dropped" (traffic: Traffic) {
  expect_plain_handoffs(traffic.plan_text())
}

test "that holds for more shuttles than one pass follows" {
  for seed in 0..5 {
    walks = samples.random_walks(u32(seed), 9, 9, 2 * lanes + 3, 20, is_careful: true)
    expect_plain_handoffs(samples.text_of(walks))
  }
}
