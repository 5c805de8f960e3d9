// The simulated floor, which knows nothing of turns or counters. It only notices a collision, and
// remembers when each cell was last left.
import ./plan { CellId, Plan, ShuttleId }

pub port Floor {
  enter(cell: CellId, shuttle: ShuttleId) -> Int  // returns the tick from which it has been empty
  leave(cell: CellId, shuttle: ShuttleId, tick: Int)
}

pub type Tiles { tiles: List<Tile> }

// The tick at which an empty cell was left, or a negative number for the shuttle that's in it.
type Tile = Int

fn occupied_by(shuttle: ShuttleId) -> Tile { -1 - Int(shuttle) }

// Returns a floor with each shuttle in its first cell.
pub fn Tiles.new(plan: Plan) -> Tiles {
  var floor = Tiles { tiles: List.filled_by(plan.cells.size, _ => 0) }
  for shuttle, route in plan.routes { _ = floor.enter(plan.visits[route.first], u32(shuttle)) }
  floor
}

// Returns none if a shuttle is in the cell.
pub fn Tiles.left_at(self, cell: CellId) -> Int? {
  if @tiles[cell] < 0 { none } else { @tiles[cell] }
}

pub fn Tiles.prefetch(self, cell: CellId) { @tiles.prefetch(cell) }

pub Tiles is Floor {
  fn enter(edit self, cell: CellId, shuttle: ShuttleId) -> Int {
    tick = @left_at(cell) else panic("two shuttles are in one cell")
    @tiles[cell] = occupied_by(shuttle)
    tick
  }

  fn leave(edit self, cell: CellId, shuttle: ShuttleId, tick: Int) {
    if @tiles[cell] != occupied_by(shuttle) { panic("a shuttle left a cell that it wasn't in") }
    @tiles[cell] = tick
  }
}
