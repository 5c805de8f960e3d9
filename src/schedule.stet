// All of a plan's moves, in an order in which they can be made one at a time.
import ./faults
import ./plan { CellId, Plan, VisitId }

pub data Move { from: CellId, to: CellId }

// Each move goes into an empty cell, and each cell is entered in the order of the plan's ticks.
pub type Schedule { pub readonly moves: List<Move> }

// Fails if the plan has a collision or a circular wait.
pub fn Schedule.of(plan: Plan) -> Schedule {
  if sweep(plan) is some(moves) { return Schedule { moves } }
  faults.refuse(plan)
  panic("a plan that gets stuck has a fault")
}

pub const batch_size = 64

pub fn Schedule.batch_count(self) -> Size { @moves.size.ceil_div(batch_size) }

// Returns some of the moves, and fetches later ones. Without that, a pass over them spends most of
// its time waiting for memory.
pub inline fn Schedule.batch(self, index: Size) -> [Move] {
  for offset in 0..batch_size by 8 { @moves.prefetch((index + 4) * batch_size + offset) }
  @moves.chunk_up_to(index, batch_size)
}

// The visit that a move begins, and the one that has to begin first to end the turn ahead, or 0.
pub data Turn { visit: VisitId = 0, needs: VisitId = 0 }

// Calls `f` with the number of each batch, and the turns that its moves take.
pub inline fn Schedule.each_batch_of_turns(self, plan: Plan, f: fn(Size, [Turn])) {
  // For each cell, the visit that ends its latest.
  var exits = List<VisitId>.filled_by(plan.cells.size, _ => 0), turns = [Turn {}; batch_size]
  for route in plan.routes { exits[plan.visits[route.first]] = route.first + 1 }
  for number in 0..@batch_count() {
    moves = @batch(number)
    for index, move in moves {
      visit = exits[move.from]
      turns[index] = Turn { visit, needs: replace(edit exits[move.to], visit + 1) }
    }

    f(number, turns[..moves.size])
  }
}

// What's left of a spurt: a shuttle that's in `cell` begins the visits from `next` up to `end`.
data Runner { cell: CellId, next: VisitId, end: VisitId }

// Returns each spurt that has a move, with the tick of its first, and the earliest last.
fn runners(plan: Plan) -> List<(Int, Runner)> {
  var found = List<(Int, Runner)>()
  for index, spurt in reverse plan.spurts {
    skipped = u32(Int(spurt.tick == 0))  // No move leads to a route's first visit.
    (next, end) = (spurt.visit + skipped, plan.end_of_spurt(index))
    if next == end { continue }
    runner = Runner { cell: plan.visits[next - 1], next, end }
    found.push((spurt.tick + skipped, runner))
  }

  found.sort_by_int(((tick, _)) => -tick)
  found
}

// Makes the moves tick by tick. Returns none if one can't be made at its tick.
fn sweep(plan: Plan) -> List<Move>? {
  var grid = Grid.of(plan) else return none
  var coming = runners(plan), active = List<Runner>(), tick = 0
  move_count = plan.visits.size - plan.routes.size  // Here leaving the floor is a move too.
  grid.moves.reserve_exact(move_count)
  while grid.moves.size < move_count {
    tick = if active.is_empty() { (try coming.last()).0 } else { tick + 1 }
    while coming.last() is some((start, runner)) and start == tick {
      active.push(runner)
      coming.pop()
    }

    expected = grid.moves.size + active.size
    grid.advance(plan.visits, edit active)
    if grid.moves.size < expected { return none }
  }

  take grid.moves
}

type Use = empty | taken | wanted

// A shuttle that wants a taken cell at this tick follows as soon as that's left. `followers` has
// the cell that it comes from.
type Grid { usage: List<Use>, followers: List<CellId>, moves: List<Move> = [] }

// Returns none if two shuttles start in one cell.
fn Grid.of(plan: Plan) -> Grid? {
  var usage = List.filled(plan.cells.size, Use.empty)
  for route in plan.routes {
    if replace(edit usage[plan.visits[route.first]], :taken) is :taken { return none }
  }

  Grid { usage, followers: List.filled(plan.cells.size, 0) }
}

// Makes one tick's moves, and drops the runners that have ended.
fn Grid.advance(edit self, visits: [CellId], edit active: List<Runner>) {
  var kept = 0
  for index in 0..active.size {
    runner = active[index]
    visits.prefetch(Int(runner.next) + 16)
    cell = visits[runner.next]
    @make(Move { from: runner.cell, to: cell })
    active[kept] = Runner { ..runner, cell, next: runner.next + 1 }
    kept += Int(runner.next + 1 < runner.end)
  }

  active.truncate(kept)
}

inline fn Grid.make(edit self, take move: Move) {
  if @usage[move.to] is not :empty {
    @usage[move.to] = :wanted
    @followers[move.to] = move.from
    return
  }

  loop {
    @usage[move.to] = :taken
    @moves.push(move)
    if replace(edit @usage[move.from], :empty) is not :wanted { return }
    move = Move { from: @followers[move.from], to: move.from }
  }
}
