// All the text that the command prints.
import ./plan { BadLine, Plan }
import ./turns { CircularWait, Collision, Turns }

pub fn bad_line(bad: BadLine) -> Text { "line {bad.line}: {bad.word}: {bad.mistake.message}" }

pub fn collision(plan: Plan, clash: Collision) -> Text {
  both = "{plan.name_of(clash.first)} and {plan.name_of(clash.second)}"
  "{both} are both in {plan.cell_of(clash.second)} at tick {plan.visits[clash.second].tick}"
}

pub fn circular_wait(plan: Plan, circle: CircularWait) -> Text {
  var waits = List<Text>()
  for place, visit in circle.visits {
    other = circle.visits[(place + 1) % circle.visits.size]
    waits.push(
      "{plan.name_of(visit)} waits for {plan.name_of(other)} to leave {plan.cell_of(visit)}"
    )
  }

  "circular wait: {waits.join("; ")}"
}

pub fn graph(plan: Plan, turns: Turns) -> Text {
  "{size(plan)}, {turns.ordering_count(plan).with_noun("ordering", "orderings")}\n"
}

fn size(plan: Plan) -> Text {
  shuttles = plan.routes.size.with_noun("shuttle", "shuttles")
  "{shuttles}, {plan.move_count().with_noun("move", "moves")}"
}
