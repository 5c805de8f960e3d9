// A plan: each shuttle's timed route over the grid.
part reading

import ./jobs { Job, Jobs }

// Positions in a Plan's lists. A visit is one stay of a shuttle in a cell.
pub type ShuttleId = u32
pub type CellId = u32
pub type VisitId = u32

pub data Cell { x: i32, y: i32 }

pub Cell is Shown {
  fn text(self) -> Text { "{@x},{@y}" }
}

// Where a shuttle can be. One that leaves the floor ends with a visit to a cell of its own, off the
// grid. So leaving frees its last cell as any move does, and waits for nobody.
pub type Spot = floor(Cell) | out(ShuttleId)

pub Spot is Shown {
  fn text(self) -> Text {
    if self is :floor(cell) { cell.text() } else { "out" }
  }
}

// A shuttle's visits have consecutive ids, so it leaves visit v by entering v + 1, and the id of
// the visit that it has reached serves as its progress counter.
pub data Route { name: Text, first: VisitId, last: VisitId, leaves: Bool = false }

// To the user, leaving isn't a move or a step, so a route ends with this visit.
pub fn Route.last_on_floor(self) -> VisitId {
  if @leaves { @last - 1 } else { @last }
}

pub fn Route.move_count(self) -> Int { @last_on_floor() - @first }

// From this visit, which is planned for `tick`, a shuttle enters a cell at each tick until its
// next spurt begins.
pub data Spurt { visit: VisitId, tick: u32 }

pub type Plan {
  pub readonly routes: List<Route> = [],
  pub readonly cells: List<Spot> = [],
  pub readonly visits: List<CellId> = [],
  pub readonly spurts: List<Spurt> = [],  // Each route begins with one.
  pub readonly jobs: Jobs = Jobs.new(),

  // To find a visit's shuttle: each one's last visit, and the one that each block begins with.
  pub readonly ends: List<VisitId> = [],
  block_owners: List<ShuttleId> = [],
}
  claim covers(@routes, @visits.size)
  claim @ends.size == @routes.size
    and every shuttle, route in @routes { @ends[shuttle] == route.last }

  claim @block_owners.size == @visits.size.ceil_div(block_size)
  claim every block, shuttle in @block_owners {
    shuttle < @routes.size and @routes[shuttle].has(block * block_size)
  }

  claim are_in_order(@spurts, @visits.size)

  // Two visits are to the same place just when they have the same cell id.
  claim every cell in @visits { cell < @cells.size }
  claim every j in 0..@cells.size {
    every i in 0..j { @cells[i] != @cells[j] }
  }

  // The visits off the floor are just the last ones of the routes that leave.
  claim every spot in @cells {
    if spot is :out(shuttle) { shuttle < @routes.size }
  }
  claim every visit, cell in @visits {
    if @cells[cell] is :out(shuttle) { @routes[shuttle].leaves and @routes[shuttle].last == visit }
  }

  claim every route in @routes {
    if route.leaves {
      route.first < route.last and @cells[@visits[route.last]] is :out(_)
    }
  }

const block_size = 256

pub spec fn Route.has(self, visit: Int) -> Bool { @first <= visit <= @last }

// The routes divide up the visits, in order.
spec fn covers(routes: [Route], visit_count: Int) -> Bool {
  (every shuttle, route in routes {
    route.first == (if shuttle == 0 { 0 } else { routes[shuttle - 1].last + 1 })
      and shuttle <= route.first <= route.last < visit_count
  })
    and visit_count == (if routes.size == 0 { 0 } else { routes[routes.size - 1].last + 1 })
    and every j in 0..routes.size {
      every i in 0..j { routes[i].last + (j - i) <= routes[j].first }
    }
}

spec fn are_in_order(spurts: [Spurt], visit_count: Int) -> Bool {
  every j, spurt in spurts {
    spurt.visit < visit_count and every i in 0..j { spurts[i].visit < spurt.visit }
  }
}

pub spec fn Plan.is_in_spurt(self, visit: Int, index: Int) -> Bool {
  0 <= index < @spurts.size
    and @spurts[index].visit <= visit
    and (index + 1 == @spurts.size or visit < @spurts[index + 1].visit)
}

// The tick that the plan gives a visit.
pub spec fn Plan.due(self, visit: Int) -> Int {
  opaque

  claim every index, spurt in @spurts {
    if @is_in_spurt(visit, index) { result == spurt.tick + (visit - spurt.visit) }
  }

  index = @spurts.find_last_where(spurt => spurt.visit <= visit) else return 0
  @spurts[index].tick + (visit - @spurts[index].visit)
}

// The shuttle whose route has this visit.
pub spec fn Plan.owner(self, visit: Int) -> Int {
  opaque

  claim if 0 <= visit < @visits.size { 0 <= result < @routes.size and @routes[result].has(visit) }

  @routes.find_where(route => visit <= route.last) else 0
}

// There's a progress counter for each shuttle, and it's at one of that shuttle's visits.
pub spec fn Plan.is_on_routes(self, progress: [VisitId]) -> Bool {
  progress.size == @routes.size and every shuttle, at in progress { @routes[shuttle].has(at) }
}

pub spec fn Plan.has_begun(self, progress: [VisitId], visit: Int) -> Bool {
  require progress.size == @routes.size, 0 <= visit < @visits.size

  visit <= progress[@owner(visit)]
}

// Each of the shuttle's moves up to `end` is into another cell, which no other shuttle is in.
pub spec fn Plan.has_clear_way(
  self,
  progress: [VisitId],
  shuttle: ShuttleId,
  end: VisitId,
) -> Bool {
  @is_on_routes(progress)
    and shuttle < progress.size
    and progress[shuttle] <= end <= @routes[shuttle].last
    and every visit in progress[shuttle] + 1..end + 1 {
      @visits[visit] != @visits[visit - 1]
        and every other, at in progress { other == shuttle or @visits[at] != @visits[visit] }
    }
}

pub inline fn Plan.shuttle_of(self, visit: VisitId) -> ShuttleId {
  claim if visit < @visits.size { result == @owner(visit) }

  owner = @block_owners[visit / block_size]
  shuttle = owner + u32(Int(@ends[owner] < visit))
  if @ends[shuttle] >= visit { shuttle } else { @search_for_shuttle(shuttle, visit) }
}

// Where routes are short, a block has many.
fn Plan.search_for_shuttle(self, from: ShuttleId, visit: VisitId) -> ShuttleId {
  claim if visit < @visits.size and from <= @owner(visit) < from + block_size {
    result == @owner(visit)
  }

  from + u32(@ends[from..].first_items(block_size).partition_point(end => end < visit))
}

// Returns the position of the spurt that has this visit.
pub fn Plan.spurt_of(self, visit: VisitId) -> Size {
  claim @is_in_spurt(visit, result)

  @spurts.partition_point(spurt => spurt.visit <= visit) - 1
}

pub fn Plan.tick_of(self, visit: VisitId) -> u32 {
  claim result == @due(visit)

  spurt = @spurts[@spurt_of(visit)]
  spurt.tick + (visit - spurt.visit)
}

// Returns the tick of every visit.
pub fn Plan.ticks(self) -> List<u32> {
  claim result.size == @visits.size and every visit, tick in result { tick == @due(visit) }

  var ticks = List<u32>()
  ticks.reserve_exact(@visits.size)
  for index, spurt in @spurts {
    invariant every visit, tick in ticks { tick == @due(visit) }

    if ticks.size != spurt.visit { panic("the first spurt begins at the first visit") }
    for offset in 0..@end_of_spurt(index) - spurt.visit { ticks.push(spurt.tick + offset) }
  }

  if ticks.size != @visits.size { panic("every visit is in a spurt") }
  ticks
}

pub fn Plan.route_of(self, visit: VisitId) -> read Route { @routes[@shuttle_of(visit)] }
pub fn Plan.name_of(self, visit: VisitId) -> Str { @route_of(visit).name }
pub fn Plan.cell_of(self, visit: VisitId) -> Spot { @cells[@visits[visit]] }
pub fn Plan.is_last(self, visit: VisitId) -> Bool { @ends[@shuttle_of(visit)] == visit }
pub fn Plan.move_count(self) -> Int { @routes.sum(route => route.move_count()) }

// Each shuttle's progress counter before it has moved.
pub fn Plan.starts(self) -> List<VisitId> { @routes.map(route => route.first) }

// Returns the first visit after a spurt.
pub fn Plan.end_of_spurt(self, index: Int) -> VisitId {
  @spurts.get(index + 1)?.visit else u32(@visits.size)
}
