// The simulated floor, which knows nothing of turns or counters. It only notices a collision.
import ./plan { Plan, ShuttleId }

// The first argument picks the cell, and each cell has a lock of its own.
pub locked port Floor = Tile { enter, leave }

pub type Tile { occupant: ShuttleId? = none }

// Returns a tile for each of the plan's cells, with each shuttle on its first.
pub fn tiles(plan: Plan) -> List<Tile> {
  var tiles = List.filled(plan.cells.size, Tile {})
  for start in plan.starts() {
    visit = plan.visits[start]
    tiles[visit.cell].enter(visit.cell, visit.shuttle)
  }

  tiles
}

fn Tile.enter(edit self, _cell: Int, shuttle: ShuttleId) {
  if @occupant is not none { panic("two shuttles are in one cell") }
  @occupant = shuttle
}

fn Tile.leave(edit self, _cell: Int, shuttle: ShuttleId) {
  if @occupant != shuttle { panic("a shuttle left a cell that it wasn't in") }
  @occupant = none
}
