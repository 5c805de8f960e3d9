// The progress counters, and the rule that says from them when a shuttle may move.
//
// There's no common clock. A move takes a tick, and a shuttle that has waited for another goes on
// from the tick at which that one left the cell. So the ticks don't depend on how threads are
// scheduled, and a shuttle that waits for nobody may run far ahead of the rest.
import ./handoffs { Handoffs }
import ./plan { Plan, ShuttleId, VisitId }
import ./turns { Swap, Turns }

pub type Board {
  pub readonly plan: Plan,
  pub readonly turns: Turns,
  handoffs: Handoffs,

  // A stall that's longer than this holds its shuttle until the supervisor ends it. With none, the
  // supervisor hears of no stall, and so swaps nothing.
  patience: u32?,

  // For each visit:
  pub readonly stalls: List<Int>,    // for how many ticks its shuttle is stuck when it gets there
  pub readonly arrivals: List<Int>,  // the tick at which it began, once it has

  // For each shuttle:
  pub readonly progress: List<VisitId>,  // the visit that it has reached
  pub readonly ready: List<Int>,         // the tick from which it could leave that visit
  pub readonly is_held: List<Bool>,

  stopped: List<ShuttleId> = [],  // those that have, since the supervisor last asked
  pub readonly free_count: Int = 0,
  pub readonly signal_count: Int = 0,
}

pub type State =
  | free
  | waiting(VisitId)  // for this visit to end
  | held
  | parked

pub fn Board.new(
  take plan: Plan,
  take turns: Turns,
  take handoffs: Handoffs,
  take stalls: List<Int>,
  patience: u32?,
) -> Board {
  require stalls.size == plan.visits.size

  progress = plan.starts()
  ready = progress.map(visit => stalls[visit])
  arrivals = List.filled(plan.visits.size, 0)
  is_held = progress.map(visit => outlasts(stalls[visit], patience))
  var board = Board { plan, turns, handoffs, patience, stalls, arrivals, progress, ready, is_held }
  for shuttle in u32(0)..u32(board.progress.size) {
    if board.state(shuttle) is :free { board.free_count += 1 } else { board.stopped.push(shuttle) }
  }

  board
}

fn outlasts(stall: Int, patience: u32?) -> Bool { patience is some(ticks) and stall > ticks }

fn Board.count_if_free(edit self, shuttle: ShuttleId) {
  if @state(shuttle) is :free { @free_count += 1 }
}

pub fn Board.state(self, shuttle: ShuttleId) -> State {
  at = @progress[shuttle]
  if at == @plan.routes[shuttle].last { return :parked }
  if @is_held[shuttle] { return :held }
  awaited = @handoffs.awaited_by(@turns, at + 1) else return :free
  if @progress[@plan.shuttle_of(awaited)] > awaited { :free } else { :waiting(awaited) }
}

// If the shuttle is free to move, returns the end of its next leg: the visit that it may drive to
// without looking at a counter or raising its own.
pub fn Board.next_leg(self, shuttle: ShuttleId) -> VisitId? {
  // No leg goes past a handoff that hasn't happened.
  claim if result is some(end) {
    every visit in @progress[shuttle] + 1..=end {
      if @handoffs.awaited_by(@turns, visit) is some(ahead) {
        @progress[@plan.shuttle_of(ahead)] > ahead
      }
    }
  }

  // A shuttle is only kept back by its own stall, or by the counter of the one that it waits for.
  claim if result is none {
    @progress[shuttle] == @plan.routes[shuttle].last
      or @is_held[shuttle]
      or (@handoffs.awaited_by(@turns, @progress[shuttle] + 1) is some(ahead)
        and @progress[@plan.shuttle_of(ahead)] <= ahead)
  }

  if @state(shuttle) is not :free { return none }
  var end = @progress[shuttle] + 1
  while not @ends_leg(end) { end += 1 }
  end
}

fn Board.ends_leg(self, visit: VisitId) -> Bool {
  @plan.is_last(visit)
    or @stalls[visit] > 0
    or @handoffs.taker_of(@turns, visit - 1) is not none
    or @handoffs.awaited_by(@turns, visit + 1) is not none
}

// Raises the shuttle's counter to the end of its leg. Returns the shuttle that this sets free.
pub fn Board.finish_leg(edit self, shuttle: ShuttleId, end: VisitId) -> ShuttleId? {
  first = @progress[shuttle] + 1
  var tick = @ready[shuttle]
  if @handoffs.awaited_by(@turns, first) is some(awaited) {
    tick = max(tick, @arrivals[awaited + 1])
  }

  for visit in first..=end {
    tick += 1
    @arrivals[visit] = tick
  }

  @progress[shuttle] = end
  @ready[shuttle] = tick + @stalls[end]
  @is_held[shuttle] = outlasts(@stalls[end], @patience)
  if @state(shuttle) is not :free {
    @free_count -= 1
    @stopped.push(shuttle)
  }

  next = try @handoffs.taker_of(@turns, end - 1)
  @signal_count += 1
  taker = @plan.shuttle_of(next)
  if @progress[taker] != next - 1 or @is_held[taker] { return none }
  @free_count += 1
  taker
}

// Takes one of the shuttles that have stopped.
pub fn Board.next_stopped(edit self) -> ShuttleId? { @stopped.pop() }

// If the shuttle is held, returns the tick at which the supervisor notices its stall.
pub fn Board.noticed_at(self, shuttle: ShuttleId) -> Int? {
  if @is_held[shuttle] { @arrivals[@progress[shuttle]] + try @patience } else { none }
}

// Ends a held shuttle's stall. It may still have to wait for its turn.
pub fn Board.thaw(edit self, shuttle: ShuttleId) {
  require @is_held[shuttle]

  @is_held[shuttle] = false
  @count_if_free(shuttle)
}

// Swaps turns so that a waiting shuttle can set off at `tick`, or fails with the reason not to.
pub fn Board.take_turn(edit self, shuttle: ShuttleId, tick: Int) -> List<Swap> {
  // A shuttle that's partway through a leg could be further on than its counter says.
  require @free_count == 0, @state(shuttle) is :waiting(_)

  swaps = @turns.take_turn(@plan, @progress, @progress[shuttle] + 1)
  @handoffs.revise(@plan, @turns, @progress_at(tick), swaps)
  @ready[shuttle] = tick
  @count_if_free(shuttle)
  swaps
}

// Returns the counters as they were at `tick`. A shuttle that has run ahead of it has left some
// cells only later, and others still have to wait for that.
fn Board.progress_at(self, tick: Int) -> List<VisitId> {
  List.filled_by(@progress.size, shuttle => {
    first = @plan.routes[shuttle].first
    moved = @arrivals[first + 1..@progress[shuttle] + 1].partition_point(arrival => arrival <= tick)
    first + u32(moved)
  })
}
