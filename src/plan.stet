// A plan: each shuttle's timed route over the grid.
part reading

// Positions in a Plan's lists. A visit is one stay of a shuttle in a cell.
pub type ShuttleId = u32
pub type CellId = u32
pub type VisitId = u32

pub data Cell { x: i32, y: i32 }

pub Cell is Shown {
  fn text(self) -> Text { "{@x},{@y}" }
}

// A shuttle's visits have consecutive ids, so it leaves visit v by entering v + 1, and the id of
// the visit that it has reached serves as its progress counter.
pub data Route { name: Text, first: VisitId, last: VisitId }

// From this visit, which is planned for `tick`, a shuttle enters a cell at each tick until its
// next spurt begins.
pub data Spurt { visit: VisitId, tick: u32 }

pub type Plan {
  pub readonly routes: List<Route> = [],
  pub readonly cells: List<Cell> = [],
  pub readonly visits: List<CellId> = [],
  pub readonly spurts: List<Spurt> = [],  // Each route begins with one.

  // To find a visit's shuttle: each one's last visit, and the one that each block begins with.
  pub readonly ends: List<VisitId> = [],
  block_owners: List<ShuttleId> = [],
}

const block_size = 256

pub inline fn Plan.shuttle_of(self, visit: VisitId) -> ShuttleId {
  owner = @block_owners[visit / block_size]
  shuttle = owner + u32(Int(@ends[owner] < visit))
  if @ends[shuttle] >= visit { shuttle } else { @search_for_shuttle(shuttle, visit) }
}

// Where routes are short, a block has many.
fn Plan.search_for_shuttle(self, from: ShuttleId, visit: VisitId) -> ShuttleId {
  from + u32(@ends[from..].first_items(block_size).partition_point(end => end < visit))
}

pub fn Plan.tick_of(self, visit: VisitId) -> u32 {
  spurt = @spurts[@spurts.partition_point(spurt => spurt.visit <= visit) - 1]
  spurt.tick + (visit - spurt.visit)
}

pub fn Plan.route_of(self, visit: VisitId) -> read Route { @routes[@shuttle_of(visit)] }
pub fn Plan.name_of(self, visit: VisitId) -> Str { @route_of(visit).name }
pub fn Plan.cell_of(self, visit: VisitId) -> Cell { @cells[@visits[visit]] }
pub fn Plan.is_last(self, visit: VisitId) -> Bool { @ends[@shuttle_of(visit)] == visit }
pub fn Plan.move_count(self) -> Int { @visits.size - @routes.size }

// Each shuttle's progress counter before it has moved.
pub fn Plan.starts(self) -> List<VisitId> { @routes.map(route => route.first) }

// Returns the first visit after a spurt.
pub fn Plan.end_of_spurt(self, index: Int) -> VisitId {
  @spurts.get(index + 1)?.visit else u32(@visits.size)
}
