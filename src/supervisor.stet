// The supervisor, which gives a waiting shuttle the turn of those that a stall has stopped.
//
// It acts only when no shuttle is free, so nobody can enter a stretch while it's being swapped.
// Nothing is lost by that: a shuttle that has run ahead didn't depend on any stall that's still
// held. It takes the swaps and the ends of stalls in the order of their ticks.
import ./board { Board }
import ./plan { ShuttleId, VisitId }
import ./turns { Swap }

// A swap that was made at `tick`, because of the stall at that visit.
pub data Decision { tick: Int, swap: Swap, stall: VisitId }

pub type Supervisor {
  pub readonly decisions: List<Decision> = [],
  tick: Int = 0,

  // Each shuttle's latest refused request. Only a swap can change the answer to one.
  refused: List<Request?>,
}

// A shuttle's next visit, and the one that has the turn in that cell.
data Request { visit: VisitId, front: VisitId }

// From `tick` on, the supervisor knows that `stall` is keeping a shuttle from moving.
data Holdup { tick: Int, stall: VisitId }

data Chance { request: Request, holdup: Holdup }

pub fn Supervisor.new(board: Board) -> Supervisor {
  Supervisor { refused: List.filled(board.progress.size, none) }
}

// Lets time pass until a shuttle is free, and returns it. Returns none if they have all parked.
pub fn Supervisor.free_one(edit self, edit board: Board) -> ShuttleId? {
  require board.free_count == 0

  while first_to_thaw(board) is some(thawing) {
    if @swap_before(edit board, board.ready[thawing]) is some(leader) { return leader }
    @tick = board.ready[thawing]
    board.thaw(thawing)
    if board.free_count > 0 { return thawing }
  }

  if board.progress != board.plan.ends() { panic("shuttles are waiting in a circle") }
  none
}

fn first_to_thaw(board: Board) -> ShuttleId? {
  var first: ShuttleId? = none
  for shuttle, is_held in board.is_held {
    if not is_held { continue }
    if first is some(other) and board.ready[other] <= board.ready[shuttle] { continue }
    first = u32(shuttle)
  }

  first
}

// Makes the earliest swap that's allowed before `deadline`, and returns the shuttle that it frees.
fn Supervisor.swap_before(edit self, edit board: Board, deadline: Int) -> ShuttleId? {
  holdups = all_holdups(board)
  var chances = List<Chance>()
  for shuttle in 0..holdups.size {
    chance = @chance_of(board, holdups, u32(shuttle)) else continue
    if chance.holdup.tick < deadline and @refused[shuttle] != chance.request {
      chances.push(chance)
    }
  }

  chances.sort_by(chance => chance.holdup.tick)
  for chance in chances {
    leader = board.plan.shuttle_of(chance.request.visit)
    tick = chance.holdup.tick
    swaps = board.take_turn(leader, tick) catch _ {
      @refused[leader] = chance.request
      continue
    }

    @tick = tick
    @refused.fill(none)
    @decisions.extend(swaps.map(swap => Decision { tick, swap, stall: chance.holdup.stall }))
    return leader
  }

  none
}

// Says when a waiting shuttle could take the turn: once it's ready, the last to use the cell has
// left, and every shuttle that's due there before it is held up.
fn Supervisor.chance_of(self, board: Board, holdups: [Holdup?], shuttle: ShuttleId) -> Chance? {
  :waiting(ahead) = board.state(shuttle) else return none
  var front = ahead, tick = max(@tick, board.ready[shuttle])
  loop {
    holdup = holdups[board.plan.shuttle_of(front)] else panic("it has a move left")
    tick = max(tick, holdup.tick)
    if board.turns.blocker(board.plan, board.progress, front) is some(further) {
      front = further
      continue
    }

    if board.turns.ahead_of(front) is some(ended) { tick = max(tick, board.arrivals[ended + 1]) }
    request = Request { visit: board.progress[shuttle] + 1, front }
    return Chance { request, holdup: Holdup { tick, stall: holdup.stall } }
  }
}

// While no shuttle is free, each one that hasn't parked is held, or in a line behind one that is.
fn all_holdups(board: Board) -> List<Holdup?> {
  var holdups = List<Holdup?>.filled(board.progress.size, none), line = List<ShuttleId>()
  for start in 0..holdups.size {
    var shuttle = u32(start)
    while holdups[shuttle] is none and board.state(shuttle) is :waiting(ahead) {
      line.push(shuttle)
      shuttle = board.plan.shuttle_of(ahead)
    }

    if board.noticed_at(shuttle) is some(tick) {
      holdups[shuttle] = Holdup { tick, stall: board.progress[shuttle] }
    }

    var holdup = holdups[shuttle] else continue
    while line.pop() is some(waiter) {
      holdup.tick = max(holdup.tick, board.ready[waiter])
      holdups[waiter] = holdup
    }
  }

  holdups
}
