// The simulated floor, which knows nothing of turns or counters. It only notices a collision, and
// remembers when each cell was last left.
import ./plan { CellId, Plan, ShuttleId }

pub port Floor {
  enter(cell: CellId, shuttle: ShuttleId) -> Int  // returns the tick from which it has been empty
  leave(cell: CellId, shuttle: ShuttleId, tick: Int)
}

pub type Tiles { tiles: List<Tile> }

data Tile { occupant: ShuttleId? = none, left_at: Int = 0 }

// Returns a floor with each shuttle in its first cell.
pub fn Tiles.new(plan: Plan) -> Tiles {
  var tiles = List.filled(plan.cells.size, Tile {})
  for shuttle, route in plan.routes { tiles[plan.visits[route.first]].occupy(u32(shuttle)) }
  Tiles { tiles }
}

fn Tile.occupy(edit self, shuttle: ShuttleId) {
  if @occupant is not none { panic("two shuttles are in one cell") }
  @occupant = shuttle
}

pub Tiles is Floor {
  fn enter(edit self, cell: CellId, shuttle: ShuttleId) -> Int {
    @tiles[cell].occupy(shuttle)
    @tiles[cell].left_at
  }

  fn leave(edit self, cell: CellId, shuttle: ShuttleId, tick: Int) {
    if @tiles[cell].occupant != shuttle { panic("a shuttle left a cell that it wasn't in") }
    @tiles[cell] = Tile { left_at: tick }
  }
}
