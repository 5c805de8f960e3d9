// A plan: each shuttle's timed route over the grid, and the reader for its text form.
//
//     ann: 0,1 1,1 2,1@5  # ann enters 1,1 at tick 1, and 2,1 at tick 5

// Positions in a Plan's three lists.
pub type ShuttleId = u32
pub type CellId = u32
pub type VisitId = u32

pub data Cell { x: i32, y: i32 }

pub Cell is Shown {
  fn text(self) -> Text { "{@x},{@y}" }
}

// One stay of a shuttle in a cell, which it's planned to enter at `tick`.
pub data Visit { shuttle: ShuttleId, cell: CellId, tick: u32 }

// A shuttle's visits have consecutive ids, so it leaves visit v by entering v + 1, and the id of
// the visit that it has reached serves as its progress counter.
pub data Route { name: Text, first: VisitId, last: VisitId }

pub type Plan {
  pub readonly routes: List<Route> = [],
  pub readonly cells: List<Cell> = [],
  pub readonly visits: List<Visit> = [],
}

pub table Mistake | message: Str {
  no_name         | "expected a one-word name and a colon"
  repeated_name   | "an earlier shuttle has this name"
  no_cells        | "the shuttle has no cells"
  bad_cell        | "expected X,Y or X,Y@TICK, in whole numbers of 32 bits"
  late_start      | "a shuttle is in its first cell at tick 0"
  tick_not_later  | "this tick isn't later than the one before"
  out_of_ticks    | "the route goes on past the last tick, 4294967295"
  not_adjacent    | "this cell isn't next to the one before"
}

pub data BadLine { line: Int, word: Text, mistake: Mistake }

pub fn Plan.shuttle_of(self, visit: VisitId) -> ShuttleId { @visits[visit].shuttle }
pub fn Plan.route_of(self, visit: VisitId) -> read Route { @routes[@shuttle_of(visit)] }
pub fn Plan.name_of(self, visit: VisitId) -> Str { @route_of(visit).name }
pub fn Plan.cell_of(self, visit: VisitId) -> Cell { @cells[@visits[visit].cell] }
pub fn Plan.is_last(self, visit: VisitId) -> Bool { @route_of(visit).last == visit }
pub fn Plan.move_count(self) -> Int { @visits.size - @routes.size }

// Each shuttle's progress counter before it has moved, and when it has finished.
pub fn Plan.starts(self) -> List<VisitId> { @routes.map(route => route.first) }
pub fn Plan.ends(self) -> List<VisitId> { @routes.map(route => route.last) }

pub fn Plan.parse(text: Str) -> Plan {
  var reader = Reader {}
  for index, line in text.lines() {
    (content, _) = line.cut('#')
    if not content.is_blank() { reader.add_route(index + 1, content) }
  }

  take reader.plan
}

type Reader { plan: Plan = Plan {}, names: Set<Text> = Set(), cell_ids: Map<Cell, CellId> = Map() }

fn Reader.add_route(edit self, line: Int, content: Str) {
  (label, rest) = content.cut(':')
  name = label.trim()
  if rest is none or not is_name(name) {
    fail BadLine { line, word: name.words().first() else ":", mistake: :no_name }
  }

  if @names.has(name) { fail BadLine { line, word: name, mistake: :repeated_name } }
  @names.add(name)

  first = u32(@plan.visits.size)
  var previous: Stop? = none
  for word in (rest else "").words() {
    stop = read_stop(word, previous) catch mistake { fail BadLine { line, word, mistake } }

    // Naming a cell again only passes time in it.
    if previous?.cell != stop.cell { @add_visit(stop) }
    previous = stop
  }

  if previous is none { fail BadLine { line, word: name, mistake: :no_cells } }
  @plan.routes.push(Route { name, first, last: u32(@plan.visits.size - 1) })
}

fn Reader.add_visit(edit self, stop: Stop) {
  cell = @cell_ids.get_or_insert(stop.cell, u32(@plan.cells.size))
  if cell == @plan.cells.size { @plan.cells.push(stop.cell) }
  @plan.visits.push(Visit { shuttle: u32(@plan.routes.size), cell, tick: stop.tick })
}

fn is_name(name: Str) -> Bool {
  not name.is_empty() and name.chars.all(c => not c.is_space() and not c.is_unsafe_to_print())
}

data Stop { cell: Cell, tick: u32 }

// Reads a word such as `2,1` or `2,1@5`, and checks that it can follow the previous one.
fn read_stop(word: Str, previous: Stop?) -> Stop {
  (place, time) = word.cut('@')
  cell = parse_cell(place) else fail Mistake.bad_cell
  given: u32? = if time is some(digits) {
    parse_tick(digits) else fail Mistake.bad_cell
  } else {
    none
  }

  before = previous else {
    if given is some(tick) and tick != 0 { fail Mistake.late_start }
    return Stop { cell, tick: 0 }
  }

  if distance(before.cell, cell) > 1 { fail Mistake.not_adjacent }
  tick = given else before.tick.checked_add(1) else fail Mistake.out_of_ticks
  if tick <= before.tick { fail Mistake.tick_not_later }
  Stop { cell, tick }
}

fn parse_cell(text: Str) -> Cell? {
  (x, some(y)) = text.cut(',') else return none
  Cell { x: try i32.of(try x.to_int()), y: try i32.of(try y.to_int()) }
}

fn parse_tick(text: Str) -> u32? { u32.of(try text.to_u64()) }

fn distance(a: Cell, b: Cell) -> Int { (Int(a.x) - b.x).abs() + (Int(a.y) - b.y).abs() }
