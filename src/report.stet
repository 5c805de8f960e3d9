// All the text that the command prints.
import ./plan { BadLine, Plan }

pub fn bad_line(bad: BadLine) -> Text { "line {bad.line}: {bad.word}: {bad.mistake.message}" }

pub fn graph(plan: Plan) -> Text { "{size(plan)}\n" }

fn size(plan: Plan) -> Text {
  shuttles = plan.routes.size.with_noun("shuttle", "shuttles")
  "{shuttles}, {plan.move_count().with_noun("move", "moves")}"
}
