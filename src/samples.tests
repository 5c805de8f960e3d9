// Plans for tests.
import random
import ./board { Board }
import ./clocks
import ./handoffs { Handoffs }
import ./plan { Cell, Plan }
import ./schedule { Schedule }
import ./stalls { Stall, Stalls }
import ./stretches { Swap }
import ./turns { Planned, Turns }

// ann crosses 1,1 from west to east, and then bo from north to south.
pub const crossing = """
  ann: 0,1 1,1 2,1
  bo: 1,0 1,1@3 1,2
  """

// ann goes east along an aisle of three cells, and then bo goes west.
pub const aisle = """
  ann: 0,0 1,0 2,0 3,0 4,0
  bo: 3,1 3,0@5 2,0 1,0 1,1
  """

// a crosses the mouth of an aisle, b comes out of it, and then c goes in.
pub const busy_aisle = """
  a: 3,-1 3,0 4,0
  b: 0,0 1,0 2,0 3,0@4 3,-1
  c: 3,1 3,0@7 2,0 1,0 1,1
  """

// c follows a into 1,1. But c has waited for b at 2,2, and b for a at 2,1.
pub const through_a_third = """
  a: 0,1 1,1 2,1 3,1
  b: 2,0 2,1@3 2,2 3,2
  c: 2,3 2,2@5 1,2 1,1 1,0
  """

// ann and then bo take the lift at 2,0, and then cy parks there.
pub const lift = """
  ann: 0,0 1,0 2,0 out
  bo: 2,2 2,1 2,0@3 out
  cy: 4,0 3,0 2,0@6
  """

type Side = Int where 2 <= it <= 6
type ShuttleCount = Int where 1 <= it <= 8
type TickCount = Int where 0 <= it <= 24

// What a random plan is made from.
pub data Traffic {
  seed: u32,
  width: Side,
  height: Side,
  shuttles: ShuttleCount,
  ticks: TickCount,
  has_lifts: Bool,
}

// Returns a plan that has to be accepted.
pub fn Traffic.plan_text(self, has_jobs: Bool = false) -> Text {
  walks = @walks(is_careful: true)
  if has_jobs { text_with_jobs(walks, @seed) } else { text_of(walks) }
}

pub fn Traffic.walks(self, is_careful: Bool) -> List<List<Cell?>> {
  random_walks(@seed, @width, @height, @shuttles, @ticks, is_careful, @has_lifts)
}

// Returns each shuttle's cell at each tick. Shuttles tend to go straight on, so that they share
// long stretches. Careful ones move one after another into free cells, which allows following
// nose to tail, but no collision or circular wait. With lifts, a shuttle may leave from one cell in
// four, and has no cell after that.
pub fn random_walks(
  seed: u32,
  width: Int,
  height: Int,
  shuttles: Int,
  ticks: Int,
  is_careful: Bool,
  has_lifts: Bool = false,
) -> List<List<Cell?>> {
  var rng = random.new(seed)
  var floor = List.filled_by(width * height, i => Cell { x: i32(i % width), y: i32(i / width) })
  rng.shuffle(edit floor)

  var now: List<Cell?> = floor.first_items(shuttles).map(cell => some(cell))
  var walks: List<List<Cell?>> = now.map(cell => [cell])
  var headings = now.map(_ => rng.below(4))
  for _ in 0..ticks {
    for shuttle in 0..now.size {
      cell = now[shuttle] else continue
      if rng.chance(0.25) { headings[shuttle] = rng.below(4) }
      next = neighbor(cell, headings[shuttle])
      if has_lifts and cell.x % 2 == 0 and cell.y % 2 == 0 and rng.chance(0.25) {
        now[shuttle] = none
      } else if not (0 <= next.x < width and 0 <= next.y < height)
          or (is_careful and now.has(next)) {
        headings[shuttle] = rng.below(4)
      } else if rng.chance(0.9) {
        now[shuttle] = next
      }
    }

    for shuttle, cell in now { walks[shuttle].push(cell) }
  }

  walks
}

table neighbor(cell: Cell, heading: Int) -> Cell {
  _ | 0 => Cell { ..cell, x: cell.x + 1 }
  _ | 1 => Cell { ..cell, y: cell.y + 1 }
  _ | 2 => Cell { ..cell, x: cell.x - 1 }
  _ | _ => Cell { ..cell, y: cell.y - 1 }
}

pub fn text_of(walks: [List<Cell?>]) -> Text {
  var text = ""
  for shuttle, walk in walks {
    cells = walk.filter_map(cell => "{try cell}")
    text.add("s{shuttle}: {cells.join(" ")}{if cells.size < walk.size { " out" } else { "" }}\n")
  }

  text
}

// Gives about one visit in four a job. To make room, the whole fleet pauses now and then, which
// keeps the moves in their order.
pub fn text_with_jobs(walks: [List<Cell?>], seed: u32) -> Text {
  var rng = random.stream(seed, 2), ticks: List<Int> = [0], text = ""
  for step in 0..walks[0].size {
    ticks.push(ticks[step] + if rng.chance(0.5) { rng.between(2, 8) } else { 1 })
  }

  for shuttle, walk in walks {
    text.add("s{shuttle}:")
    var step = 0
    for stay in walk.chunks_by(cell => cell) {
      cell = stay[0] else {
        text.add(" out")
        break
      }

      text.add(" {cell}@{ticks[step]}")
      if rng.chance(0.3) {
        text.add(marks_within(ticks[step], ticks[step + stay.size] - 1, edit rng))
      }

      step += stay.size
    }

    text.add("\n")
  }

  text
}

fn marks_within(arrival: Int, departure: Int, edit rng: random.Rng) -> Text {
  work = rng.between(0, departure - arrival)
  marks = [">{rng.between(0, departure - work)}", "+{work}", "<{rng.between(0, departure)}"]
  marks.filter(_ => rng.chance(0.6)).join("")
}

// Shuttles make trips, one at a time, from their bays over two shared lanes. So many are due in
// each cell, and a trip may go round in a loop or turn back.
pub fn shared_lanes(seed: u32) -> Text {
  var rng = random.new(seed), tick = 0
  width = rng.between(3, 5)
  var bays = List.filled_by(2 * width, i => Cell { x: i32(i / 2), y: i32(3 * (i % 2) - 1) })
  rng.shuffle(edit bays)
  var lines = List.filled_by(width + 1, shuttle => "s{shuttle}: {bays[shuttle]}")
  for _ in 0..2 * lines.size {
    shuttle = rng.below(lines.size)
    var cell = Cell { ..bays[shuttle], y: bays[shuttle].y.clamp(0, 1) }
    bays.swap(shuttle, rng.between(lines.size, bays.size - 1))
    loop {
      tick += 1
      lines[shuttle].add(" {cell}@{tick}")
      is_at_bay = cell == Cell { ..bays[shuttle], y: bays[shuttle].y.clamp(0, 1) }
      if is_at_bay and rng.chance(0.8) { break }
      cell = next_on_lanes(cell, width, edit rng)
    }

    tick += 1
    lines[shuttle].add(" {bays[shuttle]}")
  }

  lines.join("\n")
}

// The usual way round is east on one lane, and west on the other.
fn next_on_lanes(cell: Cell, width: Int, edit rng: random.Rng) -> Cell {
  ways = List
    .filled_by(4, turn => neighbor(cell, (2 * cell.y + turn) % 4))
    .filter(way => 0 <= way.x < width and 0 <= way.y <= 1)
  ways[if rng.chance(0.85) { 0 } else { rng.below(ways.size) }]
}

// On a crowded floor, one shuttle at a time makes a few moves. So each depends on many others.
pub fn errands(seed: u32) -> Text {
  var rng = random.new(seed), tick = 0
  var floor = List.filled_by(12, i => Cell { x: i32(i % 4), y: i32(i / 4) })
  rng.shuffle(edit floor)
  var now = copy floor[..rng.between(4, 8)]
  var lines = List.filled_by(now.size, shuttle => "s{shuttle}: {now[shuttle]}")
  for _ in 0..30 {
    shuttle = rng.below(now.size)
    var previous = now[shuttle]
    for _ in 0..rng.between(1, 5) {
      ways = List
        .filled_by(4, heading => neighbor(now[shuttle], heading))
        .filter(way => floor.has(way) and not now.has(way) and way != previous)
      next = rng.choice(ways) else break
      previous = replace(edit now[shuttle], next)
      tick += 1
      lines[shuttle].add(" {next}@{tick}")
    }
  }

  lines.join("\n")
}

pub fn turns(plan: Plan) -> Turns {
  planned = Planned.of(plan, Schedule.of(plan))
  Turns.new(planned, planned.successors(plan), plan.ticks())
}

pub fn handoffs(plan: Plan) -> Handoffs {
  schedule = Schedule.of(plan)
  Handoffs.of(plan, schedule, clocks.moves_with_news(plan, schedule))
}

// Returns the leader's and the yielder's visits to each cell of the stretch.
pub fn pairs_of(swap: Swap) -> List<(Int, Int)> {
  direction = if swap.is_head_on { -1 } else { 1 }
  List.filled_by(swap.length, offset => (swap.leader + offset, swap.yielder + direction * offset))
}

// Each stall is a visit and a number of ticks.
pub fn board(text: Str, given: [(Int, Int)], patience: u32? = none) -> Board {
  plan = Plan.parse(text)
  stalls = given.map(((visit, ticks)) => Stall { visit: u32(visit), ticks })
  Board.new(plan, turns(plan), handoffs(plan), Stalls.of(plan.visits.size, stalls), patience)
}

// Return each visit's stall, and the tick at which it began.
pub fn stall_ticks(board: Board) -> List<Int> {
  List.filled_by(board.plan.visits.size, visit => board.stalls.at(u32(visit)))
}

pub fn arrivals(board: Board) -> List<Int> {
  List.filled_by(board.plan.visits.size, visit => board.arrivals.at(u32(visit)))
}

// Returns a board on which about one move in five begins with a stall.
pub fn frosty_board(text: Str, seed: u32, patience: u32? = none) -> Board {
  plan = Plan.parse(text)
  var rng = random.stream(seed, 1), given = List<(Int, Int)>()
  for route in plan.routes {
    for visit in route.first..route.last_on_floor() {
      if rng.chance(0.2) { given.push((visit, rng.between(1, 12))) }
    }
  }

  board(text, given, patience)
}

pub fn Traffic.board(self, patience: u32? = none, has_jobs: Bool = false) -> Board {
  frosty_board(@plan_text(has_jobs), @seed, patience)
}

// The kinds of heavy traffic. Half of the plans with lifts have jobs too.
pub type Heavy = moves_only | with_jobs | with_lifts

// Returns a frosty board on which 18 shuttles crowd a small floor.
pub fn Heavy.board(self, seed: u32, patience: u32) -> Board {
  has_lifts = self is :with_lifts
  side = if has_lifts { 7 } else { 8 }
  walks = random_walks(seed, side, side, 18, 20, is_careful: true, has_lifts: has_lifts)
  has_jobs = self is :with_jobs or (has_lifts and seed % 2 == 1)
  frosty_board(if has_jobs { text_with_jobs(walks, seed) } else { text_of(walks) }, seed, patience)
}

// Lets shuttles drive in a random order, as threads might, until none is free. Each drives a part
// of its leg at a time, and no shuttle may enter a cell that another is in.
pub fn drive_at_random(edit board: Board, edit rng: random.Rng) {
  var legs = List.filled_by(board.progress.size, shuttle => board.next_leg(u32(shuttle)))
  while legs.any(leg => leg is not none) {
    shuttle = u32(rng.below(legs.size))
    end = legs[shuttle] else continue
    stop = u32(rng.between(board.progress[shuttle] + 1, end))
    for visit in board.progress[shuttle] + 1..=stop {
      for other, at in board.progress {
        expect other == shuttle or board.plan.cell_of(at) != board.plan.cell_of(visit)
      }
    }

    // As with threads, a shuttle that's waiting only looks again when it's woken.
    var freed = List<u32>()
    board.drive_leg(shuttle, stop, edit freed)
    for woken in freed {
      expect legs[woken] is none
      legs[woken] = board.next_leg(woken)
    }

    legs[shuttle] = board.next_leg(shuttle)
    expect board.free_count == legs.count(leg => leg is not none)
  }
}
