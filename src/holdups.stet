// Finds the stall that's keeping a shuttle from moving.
//
// While no shuttle is free, each that hasn't finished is held, or in a line behind one that is.
// It's only stuck in that line once it's ready, after any job.
import ./board { Board }
import ./plan { ShuttleId, VisitId }

// From `tick` on, the supervisor knows that `stall` is keeping a shuttle from moving.
pub data Holdup { tick: Int, stall: VisitId }

// What's found is kept until the board changes, so a line is walked once for all that are in it.
pub type Holdups { known: List<Holdup?>, walked: List<ShuttleId> = [] }

pub fn Holdups.new(shuttle_count: Size) -> Holdups {
  Holdups { known: List.filled(shuttle_count, none) }
}

// Call this whenever the board has changed.
pub fn Holdups.forget(edit self) {
  for shuttle in @walked { @known[shuttle] = none }
  @walked.clear()
}

pub inline fn Holdups.of(edit self, board: Board, shuttle: ShuttleId) -> Holdup {
  @known[shuttle] else @walk_line(board, shuttle)
}

fn Holdups.walk_line(edit self, board: Board, start: ShuttleId) -> Holdup {
  earlier = @walked.size
  var head = start
  while @known[head] is none and board.state(head) is :waiting(wait) {
    @walked.push(head)
    head = wait.giver
  }

  var holdup = @known[head] else own_stall(board, head)
  for shuttle in reverse @walked[earlier..] {
    holdup.tick = max(holdup.tick, board.shuttles[shuttle].ready)
    @known[shuttle] = holdup
  }

  holdup
}

fn own_stall(board: Board, shuttle: ShuttleId) -> Holdup {
  tick = board.shuttles[shuttle].noticed_at else panic("a line has a stall at its head")
  Holdup { tick, stall: board.progress[shuttle] }
}
