// The progress counters, and the rule that says from them when a shuttle may move.
//
// There's no common clock. A move takes a tick, and a shuttle that has waited for another goes on
// from the tick at which that one left the cell. So the ticks don't depend on how threads are
// scheduled, and a shuttle that waits for nobody may run far ahead of the rest.
import ./handoffs { Handoffs }
import ./plan { Plan, ShuttleId, VisitId }
import ./turns { Turns }

pub type Board {
  pub readonly plan: Plan,
  pub readonly turns: Turns,
  handoffs: Handoffs,

  // For each visit:
  pub readonly stalls: List<Int>,    // for how many ticks its shuttle is stuck when it gets there
  pub readonly arrivals: List<Int>,  // the tick at which it began, once it has

  // For each shuttle:
  pub readonly progress: List<VisitId>,  // the visit that it has reached
  pub readonly ready: List<Int>,         // the tick from which it could leave that visit

  pub readonly signal_count: Int = 0,
}

pub type State =
  | free
  | waiting(VisitId)  // for this visit to end
  | parked

pub fn Board.new(
  take plan: Plan,
  take turns: Turns,
  take handoffs: Handoffs,
  take stalls: List<Int>,
) -> Board {
  require stalls.size == plan.visits.size

  progress = plan.starts()
  ready = progress.map(visit => stalls[visit])
  arrivals = List.filled(plan.visits.size, 0)
  Board { plan, turns, handoffs, stalls, arrivals, progress, ready }
}

pub fn Board.state(self, shuttle: ShuttleId) -> State {
  at = @progress[shuttle]
  if at == @plan.routes[shuttle].last { return :parked }
  awaited = @handoffs.awaited_by(@turns, at + 1) else return :free
  if @progress[@plan.shuttle_of(awaited)] > awaited { :free } else { :waiting(awaited) }
}

// If the shuttle is free to move, returns the end of its next leg: the visit that it may drive to
// without looking at a counter or raising its own.
pub fn Board.next_leg(self, shuttle: ShuttleId) -> VisitId? {
  if @state(shuttle) is not :free { return none }
  var end = @progress[shuttle] + 1
  while not @ends_leg(end) { end += 1 }
  end
}

fn Board.ends_leg(self, visit: VisitId) -> Bool {
  @plan.is_last(visit)
    or @stalls[visit] > 0
    or @handoffs.taker_of(@turns, visit - 1) is not none
    or @handoffs.awaited_by(@turns, visit + 1) is not none
}

// Raises the shuttle's counter to the end of its leg. Returns the shuttle that this sets free.
pub fn Board.finish_leg(edit self, shuttle: ShuttleId, end: VisitId) -> ShuttleId? {
  first = @progress[shuttle] + 1
  var tick = @ready[shuttle]
  if @handoffs.awaited_by(@turns, first) is some(awaited) {
    tick = max(tick, @arrivals[awaited + 1])
  }

  for visit in first..=end {
    tick += 1
    @arrivals[visit] = tick
  }

  @progress[shuttle] = end
  @ready[shuttle] = tick + @stalls[end]

  next = try @handoffs.taker_of(@turns, end - 1)
  @signal_count += 1
  taker = @plan.shuttle_of(next)
  if @progress[taker] == next - 1 { taker } else { none }
}
