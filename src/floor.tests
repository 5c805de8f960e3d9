import sim
import tasks

// Has a second shuttle enter a cell that the first has entered, and perhaps left.
fn follow(has_left: Bool) {
  var floor = Floor { tiles: [0], trails: proof_only([]) }
  _ = floor.enter(0, 1)
  if has_left { floor.leave(0, 1, 7) }
  expect floor.enter(0, 2) == 7
}

test "the floor stops a run in which two shuttles are in one cell" {
  sim.allow_panics(1)
  expect tasks.isolated(() => follow(has_left: true)) succeeds
  expect tasks.isolated(() => follow(has_left: false)) fails
}

fn leave_as(shuttle: ShuttleId) {
  var floor = Floor { tiles: [occupied_by(1)], trails: proof_only([]) }
  floor.leave(0, shuttle, 7)
}

test "the floor stops a run in which a shuttle leaves another's cell" {
  sim.allow_panics(1)
  expect tasks.isolated(() => leave_as(1)) succeeds
  expect tasks.isolated(() => leave_as(2)) fails
}
