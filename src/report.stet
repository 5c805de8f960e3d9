// All the text that the command prints.
import unicode
import ./fleet { Outcome }
import ./frost { BadStall }
import ./handoffs { Handoffs }
import ./plan { BadLine, Plan, VisitId }
import ./supervisor { Decision }
import ./turns { CircularWait, Collision, Turns }

pub fn bad_line(bad: BadLine) -> Text { "line {bad.line}: {bad.word}: {bad.mistake.message}" }

pub fn bad_stall(bad: BadStall) -> Text {
  match bad {
    :no_such_shuttle(stall) => "--stall {stall}: the plan has no such shuttle"
    :already_parked(stall) => "--stall {stall}: the shuttle has parked by that step"
  }
}

pub fn collision(plan: Plan, clash: Collision) -> Text {
  both = "{plan.name_of(clash.first)} and {plan.name_of(clash.second)}"
  "{both} are both in {plan.cell_of(clash.second)} at tick {plan.visits[clash.second].tick}"
}

pub fn circular_wait(plan: Plan, circle: CircularWait) -> Text {
  var waits = List<Text>()
  for place, visit in circle.visits {
    other = circle.visits[(place + 1) % circle.visits.size]
    waits.push(
      "{plan.name_of(visit)} waits for {plan.name_of(other)} to leave {plan.cell_of(visit)}"
    )
  }

  "circular wait: {waits.join("; ")}"
}

pub fn graph(plan: Plan, turns: Turns, handoffs: Handoffs) -> Text {
  var text = ""
  for route in plan.routes {
    for visit in route.first..=route.last {
      ahead = handoffs.awaited_by(turns, visit) else continue
      text.add("{plan.cell_of(visit)}: {plan.name_of(ahead)} (step {step(plan, ahead)}) ")
      text.add("hands off to {route.name} (step {step(plan, visit)})\n")
    }
  }

  orderings = turns.ordering_count(plan)
  text.add("{size(plan)}, {orderings.with_noun("ordering", "orderings")}: ")
  text.add("{handoffs.count().with_commas()} kept, ")
  text.add("{(orderings - handoffs.count()).with_commas()} implied\n")
  text
}

pub fn run(outcome: Outcome) -> Text {
  board = outcome.board
  plan = board.plan
  var rows: List<List<Text>> = [["shuttle", "planned", "arrived"]]
  for route in plan.routes {
    rows.push([route.name, "{plan.visits[route.last].tick}", "{board.arrivals[route.last]}"])
  }

  var text = unicode.format_table(rows, [:left, :right, :right])
  if not outcome.decisions.is_empty() { text.add("\n") }
  for decision in outcome.decisions { text.add("{swap_line(plan, decision)}\n") }

  swaps = outcome.decisions.size.with_noun("swap", "swaps")
  stalls = board.stalls.count(ticks => ticks > 0).with_noun("stall", "stalls")
  text.add(
    "\n{size(plan)}, {stalls}, {swaps}, {board.signal_count.with_noun("signal", "signals")}\n"
  )
  text
}

fn swap_line(plan: Plan, decision: Decision) -> Text {
  swap = decision.swap
  start = plan.cell_of(swap.leader)
  stretch = if swap.length == 1 {
    "at {start}"
  } else {
    "from {start} to {plan.cell_of(swap.leader_exit() - 1)}"
  }

  "tick {decision.tick}: {plan.name_of(swap.leader)} goes before {plan.name_of(swap.yielder)} {stretch}"
}

// Returns how many moves its shuttle makes to reach this visit.
fn step(plan: Plan, visit: VisitId) -> Int { visit - plan.route_of(visit).first }

fn size(plan: Plan) -> Text {
  shuttles = plan.routes.size.with_noun("shuttle", "shuttles")
  "{shuttles}, {plan.move_count().with_noun("move", "moves")}"
}
