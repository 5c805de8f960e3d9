import sim
import tasks

// Has a second shuttle enter a cell that the first has entered, and perhaps left.
fn follow(has_left: Bool) {
  var tile = Tile {}
  tile.enter(0, 1)
  if has_left { tile.leave(0, 1) }
  tile.enter(0, 2)
}

test "the floor stops a run in which two shuttles are in one cell" {
  sim.allow_panics(1)
  expect tasks.isolated(() => follow(has_left: true)) succeeds
  expect tasks.isolated(() => follow(has_left: false)) fails
}
