// The simulated floor, which knows nothing of turns or counters. It only notices a collision, and
// remembers when each cell was last left.
import ./plan { CellId, Plan, ShuttleId, VisitId }

pub type Floor {
  pub readonly tiles: List<Tile>,
  // all the cells that each shuttle has entered
  pub readonly trails: ProofOnly<List<List<CellId>>>,
}

// The tick at which an empty cell was left, or a negative number for the shuttle that's in it.
pub type Tile = Int

fn occupied_by(shuttle: ShuttleId) -> Tile { -1 - Int(shuttle) }

// Each shuttle is in its counter's cell and no other. To get there it has entered exactly the cells
// of its route so far, in order.
pub spec fn Floor.shows(self, plan: Plan, progress: [VisitId]) -> Bool {
  plan.is_on_routes(progress)
    and @tiles.size == plan.cells.size
    and @trails.size == progress.size
    and (every shuttle, at in progress { @tiles[plan.visits[at]] == -1 - shuttle })
    and (every cell, tile in @tiles {
      if tile < 0 {
        -1 - tile < progress.size and plan.visits[progress[-1 - tile]] == cell
      }
    })
    and every shuttle, at in progress {
      @trails[shuttle] == plan.visits[plan.routes[shuttle].first..at + 1]
    }
}

// Returns a floor with each shuttle in its first cell.
pub fn Floor.new(plan: Plan) -> Floor {
  proved require every b in 0..plan.routes.size {
    every a in 0..b {
      plan.visits[plan.routes[a].first] != plan.visits[plan.routes[b].first]
    }
  }

  claim result.shows(plan, plan.starts())

  var floor = Floor {
    tiles: List.filled_by(plan.cells.size, _ => 0),
    trails: proof_only(plan.routes.map(_ => List<CellId>())),
  }

  for shuttle, route in plan.routes {
    invariant floor.tiles.size == plan.cells.size and floor.trails.size == plan.routes.size
    invariant every placed in 0..shuttle {
      floor.tiles[plan.visits[plan.routes[placed].first]] == -1 - placed
    }

    invariant every other, trail in floor.trails {
      if other < shuttle {
        trail == [plan.visits[plan.routes[other].first]]
      } else {
        trail.size == 0
      }
    }

    _ = floor.enter(plan.visits[route.first], u32(shuttle))
  }

  floor
}

// Returns none if a shuttle is in the cell.
pub fn Floor.left_at(self, cell: CellId) -> Int? {
  if @tiles[cell] < 0 { none } else { @tiles[cell] }
}

pub fn Floor.prefetch(self, cell: CellId) { @tiles.prefetch(cell) }

// Returns the tick from which the cell has been empty.
pub fn Floor.enter(edit self, cell: CellId, shuttle: ShuttleId) -> Int {
  // No shuttle ever sets off for a cell that one is in.
  proved require cell < @tiles.size and @tiles[cell] >= 0 and shuttle < @trails.size
  claim @trails == (old @trails).with_item_at(shuttle, (old @trails)[shuttle] + [cell])

  tick = @left_at(cell) else panic("two shuttles are in one cell")
  @tiles[cell] = occupied_by(shuttle)
  @trails = proof_only(@trails.with_item_at(shuttle, @trails[shuttle] + [cell]))
  tick
}

pub fn Floor.leave(edit self, cell: CellId, shuttle: ShuttleId, tick: Int) {
  // A shuttle only leaves a cell that it's in, and that's then empty.
  proved require cell < @tiles.size and @tiles[cell] == -1 - shuttle and tick >= 0
  claim @tiles == (old @tiles).with_item_at(cell, tick) and @trails == old @trails

  if @tiles[cell] != occupied_by(shuttle) { panic("a shuttle left a cell that it wasn't in") }
  @tiles[cell] = tick
}
