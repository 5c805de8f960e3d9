// All the text that the command prints.
import unicode
import ./board { Board }
import ./delays { Delays, Link }
import ./faults { CircularWait, Collision }
import ./fleet { Outcome }
import ./frost { BadStall }
import ./handoffs { Handoffs }
import ./plan { BadLine, Plan, VisitId }
import ./supervisor { Decision }
import ./turns { Turns }

pub fn bad_line(bad: BadLine) -> Text { "line {bad.line}: {bad.word}: {bad.mistake.message}" }

pub fn bad_stall(bad: BadStall) -> Text {
  match bad {
    :no_such_shuttle(stall) => "--stall {stall}: the plan has no such shuttle"
    :already_parked(stall) => "--stall {stall}: the shuttle has parked by that step"
  }
}

pub fn collision(plan: Plan, clash: Collision) -> Text {
  both = "{plan.name_of(clash.first)} and {plan.name_of(clash.second)}"
  "{both} are both in {plan.cell_of(clash.second)} at tick {plan.tick_of(clash.second)}"
}

pub fn circular_wait(plan: Plan, circle: CircularWait) -> Text {
  var waits = List<Text>()
  for place, visit in circle.visits {
    other = circle.visits[(place + 1) % circle.visits.size]
    waits.push(
      "{plan.name_of(visit)} waits for {plan.name_of(other)} to leave {plan.cell_of(visit)}"
    )
  }

  "circular wait: {waits.join("; ")}"
}

pub fn graph(plan: Plan, turns: Turns, handoffs: Handoffs) -> Text {
  var text = ""
  for route in plan.routes {
    for visit in route.first..=route.last {
      ahead = handoffs.awaited_by(turns, visit) else continue
      text.add("{plan.cell_of(visit)}: {plan.name_of(ahead)} (step {step(plan, ahead)}) ")
      text.add("hands off to {route.name} (step {step(plan, visit)})\n")
    }
  }

  orderings = turns.ordering_count(plan)
  text.add("{size(plan)}, {orderings.with_noun("ordering", "orderings")}: ")
  text.add("{handoffs.count().with_commas()} kept, ")
  text.add("{(orderings - handoffs.count()).with_commas()} implied\n")
  text
}

// The run in the form of a plan, with the tick at which each cell was really entered.
pub fn timeline(board: Board) -> Text {
  var text = ""
  for route in board.plan.routes {
    text.add("{route.name}:")
    for visit in route.first..=route.last {
      text.add(" {board.plan.cell_of(visit)}@{board.arrivals[visit]}")
    }

    text.add("\n")
  }

  text
}

// The arrivals, the swaps, a trace for each late shuttle and the totals, with a blank line between.
pub fn run(outcome: Outcome, delays: Delays) -> Text {
  board = outcome.board
  plan = board.plan
  var sections: List<Text> = [arrivals(board, delays)]
  if not outcome.decisions.is_empty() {
    sections.push(outcome.decisions.map(decision => "{swap_line(plan, decision)}\n").join(""))
  }

  for end in plan.ends() {
    if delays.lateness(end) > 0 { sections.push(trace(board, delays, end)) }
  }

  stalls = board.stalls.count(ticks => ticks > 0).with_noun("stall", "stalls")
  swaps = outcome.decisions.size.with_noun("swap", "swaps")
  signals = board.signal_count.with_noun("signal", "signals")
  sections.push("{size(plan)}, {stalls}, {swaps}, {signals}\n")
  sections.join("\n")
}

fn arrivals(board: Board, delays: Delays) -> Text {
  var rows: List<List<Text>> = [["shuttle", "planned", "unstalled", "arrived", "late"]]
  for route in board.plan.routes {
    end = route.last
    planned = board.plan.tick_of(end)
    rows.push([
      route.name,
      "{planned}",
      "{delays.on_time[end]}",
      "{board.arrivals[end]}",
      "{delays.lateness(end)}",
    ])
  }

  unicode.format_table(rows, [:left, :right, :right, :right, :right])
}

fn trace(board: Board, delays: Delays, end: VisitId) -> Text {
  found = delays.trace(end)
  var text =
    "{board.plan.name_of(end)} is {delays.lateness(end).with_noun("tick", "ticks")} late:\n"
  for link in found.links {
    cost: Text = if link.ticks > 0 { "+{link.ticks}" } else { "" }
    text.add("{cost.pad_start(6)}  {link_line(board, link)}\n")
  }

  if found.made_up > 0 {
    text.add("{"-{found.made_up}".pad_start(6)}  made up on the way\n")
  }

  text
}

fn link_line(board: Board, link: Link) -> Text {
  plan = board.plan
  name = plan.name_of(link.visit)
  cell = plan.cell_of(link.visit)
  match link.reason {
    :stalled => stall(board, link.visit - 1)
    :waited(ahead) => "{name} waited for {plan.name_of(ahead)} to leave {cell}"
    :gave_way(decision) => {
      leader = plan.name_of(decision.swap.leader)
      "{name} gave way to {leader} at {cell}, because {stall(board, decision.stall)}"
    }
    :waited_for_swap(decision) =>
      "{name} waited for a swap at {cell}, because {stall(board, decision.stall)}"
  }
}

fn stall(board: Board, visit: VisitId) -> Text {
  start = board.arrivals[visit]
  ticks = "from tick {start} to {start + board.stalls[visit]}"
  "{board.plan.name_of(visit)} stalled in {board.plan.cell_of(visit)} {ticks}"
}

fn swap_line(plan: Plan, decision: Decision) -> Text {
  swap = decision.swap
  start = plan.cell_of(swap.leader)
  stretch = if swap.length == 1 {
    "at {start}"
  } else {
    "for {swap.length} cells, from {start} to {plan.cell_of(swap.leader_exit() - 1)}"
  }

  "tick {decision.tick}: {plan.name_of(swap.leader)} goes before {plan.name_of(swap.yielder)} {stretch}"
}

// Returns how many moves its shuttle makes to reach this visit.
fn step(plan: Plan, visit: VisitId) -> Int { visit - plan.route_of(visit).first }

fn size(plan: Plan) -> Text {
  shuttles = plan.routes.size.with_noun("shuttle", "shuttles")
  "{shuttles}, {plan.move_count().with_noun("move", "moves")}"
}
