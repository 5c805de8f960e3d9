// A plan: each shuttle's timed route over the grid.
part reading

// Positions in a Plan's lists. A visit is one stay of a shuttle in a cell.
pub type ShuttleId = u32
pub type CellId = u32
pub type VisitId = u32

pub data Cell { x: i32, y: i32 }

pub Cell is Shown {
  fn text(self) -> Text { "{@x},{@y}" }
}

// A shuttle's visits have consecutive ids, so it leaves visit v by entering v + 1, and the id of
// the visit that it has reached serves as its progress counter.
pub data Route { name: Text, first: VisitId, last: VisitId }

// From this visit, which is planned for `tick`, a shuttle enters a cell at each tick until its
// next spurt begins.
pub data Spurt { visit: VisitId, tick: u32 }

pub type Plan {
  pub readonly routes: List<Route> = [],
  pub readonly cells: List<Cell> = [],
  pub readonly visits: List<CellId> = [],
  pub readonly spurts: List<Spurt> = [],  // Each route begins with one.

  // The shuttle that makes the first visit in each block of them.
  block_owners: List<ShuttleId> = [],
}

const block_size = 64

pub fn Plan.shuttle_of(self, visit: VisitId) -> ShuttleId {
  var shuttle = @block_owners[visit / block_size]
  while @routes[shuttle].last < visit { shuttle += 1 }
  shuttle
}

pub fn Plan.tick_of(self, visit: VisitId) -> u32 {
  spurt = @spurts[@spurts.partition_point(spurt => spurt.visit <= visit) - 1]
  spurt.tick + (visit - spurt.visit)
}

pub fn Plan.route_of(self, visit: VisitId) -> read Route { @routes[@shuttle_of(visit)] }
pub fn Plan.name_of(self, visit: VisitId) -> Str { @route_of(visit).name }
pub fn Plan.cell_of(self, visit: VisitId) -> Cell { @cells[@visits[visit]] }
pub fn Plan.is_last(self, visit: VisitId) -> Bool { @route_of(visit).last == visit }
pub fn Plan.move_count(self) -> Int { @visits.size - @routes.size }

// Each shuttle's progress counter before it has moved, and when it has finished.
pub fn Plan.starts(self) -> List<VisitId> { @routes.map(route => route.first) }
pub fn Plan.ends(self) -> List<VisitId> { @routes.map(route => route.last) }

// Returns the first visit after a spurt.
pub fn Plan.end_of_spurt(self, index: Int) -> VisitId {
  @spurts.get(index + 1)?.visit else u32(@visits.size)
}
