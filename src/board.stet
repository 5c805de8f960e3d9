// The progress counters, and the rule that says from them when a shuttle may move.
//
// There's no common clock. A move takes a tick, and a shuttle that has waited for another goes on
// from the tick at which that one left the cell. So the ticks don't depend on how threads are
// scheduled, and a shuttle that waits for nobody may run far ahead of the rest.
import ./floor { Floor, Tiles }
import ./handoffs { Handoffs }
import ./plan { Plan, ShuttleId, VisitId }
import ./schedule { Schedule }
import ./search { Search }
import ./stalls { Stalls }
import ./ticks { Ticks }
import ./turns { Swap, Turns }

pub type Board {
  pub readonly plan: Plan,
  pub readonly turns: Turns,
  handoffs: Handoffs,
  floor: Tiles,
  search: Search,

  // A stall that's longer than this holds its shuttle until the supervisor ends it. With none, the
  // supervisor hears of no stall, and so swaps nothing.
  patience: u32?,

  // For each visit:
  pub readonly stalls: Stalls,   // for how many ticks its shuttle is stuck when it gets there
  pub readonly arrivals: Ticks,  // the tick at which it began, once it has

  // For each shuttle:
  pub readonly progress: List<VisitId>,  // the visit that it has reached
  pub readonly ready: List<Int>,         // the tick from which it could leave that visit
  pub readonly is_held: List<Bool>,

  stopped: List<ShuttleId> = [],  // those that have, since the supervisor last asked
  pub readonly free_count: Int = 0,
  pub readonly signal_count: Int = 0,
}

pub type State =
  | free
  | waiting(VisitId)  // for this visit to end
  | held
  | parked

pub fn Board.new(
  take plan: Plan,
  take turns: Turns,
  take handoffs: Handoffs,
  take stalls: Stalls,
  patience: u32?,
) -> Board {
  progress = plan.starts()
  ready = progress.map(visit => stalls.at(visit))
  arrivals = Ticks.zeros(plan.visits.size)
  is_held = progress.map(visit => outlasts(stalls.at(visit), patience))
  floor = Tiles.new(plan)
  search = Search.new(progress.size)
  var board = Board {
    plan,
    turns,
    handoffs,
    floor,
    search,
    patience,
    stalls,
    arrivals,
    progress,
    ready,
    is_held,
  }

  for shuttle in u32(0)..u32(board.progress.size) {
    if not board.set_free(shuttle) { board.stopped.push(shuttle) }
  }

  board
}

// Returns a board with no shuttles.
pub fn Board.empty() -> Board {
  plan = Plan.parse("") catch _ { panic("an empty plan has no mistakes") }
  schedule = Schedule.of(plan) catch _ { panic("an empty plan has no faults") }
  Board.new(plan, Turns.of(plan, schedule), Handoffs.of(plan, schedule), Stalls.of(0, []), none)
}

fn outlasts(stall: Int, patience: u32?) -> Bool { patience is some(ticks) and stall > ticks }

// Counts a shuttle among the free ones if it is, and otherwise asks for any signal that it needs.
fn Board.set_free(edit self, shuttle: ShuttleId) -> Bool {
  state = @state(shuttle)
  if state is :waiting(ahead) { @handoffs.await(ahead) }
  @free_count += Int(state is :free)
  state is :free
}

pub fn Board.state(self, shuttle: ShuttleId) -> State {
  at = @progress[shuttle]
  if at == @plan.routes[shuttle].last { return :parked }
  if @is_held[shuttle] { return :held }
  if @turns.blocker(@progress, at + 1) is some(ahead) { :waiting(ahead) } else { :free }
}

// If the shuttle is free to move, returns the end of its next leg: the visit that it may drive to
// before it has to stall or wait.
pub fn Board.next_leg(self, shuttle: ShuttleId) -> VisitId? {
  // No leg goes into a cell before the turn ahead has ended there.
  claim if result is some(end) {
    every visit in @progress[shuttle] + 1..=end {
      @progress[@turns.waits[visit].giver] >= @turns.waits[visit].needs
    }
  }

  // A shuttle is only kept back by its own stall, or by the counter of the one that it waits for.
  claim if result is none {
    @progress[shuttle] == @plan.routes[shuttle].last
      or @is_held[shuttle]
      or @progress[@turns.waits[@progress[shuttle] + 1].giver]
        < @turns.waits[@progress[shuttle] + 1].needs
  }

  if @state(shuttle) is not :free { return none }
  var end = @progress[shuttle] + 1, limit = @plan.routes[shuttle].last
  if @stalls.next_from(end) is some(pause) { limit = min(limit, pause.visit) }
  while end < limit and @turns.blocker(@progress, end + 1) is none {
    @turns.waits.prefetch(Int(end) + 24)
    end += 1
  }

  end
}

// Drives a leg and raises the shuttle's counter. Adds the shuttles that this sets free to `freed`.
pub fn Board.drive_leg(edit self, shuttle: ShuttleId, end: VisitId, edit freed: List<ShuttleId>) {
  var tick = @ready[shuttle]
  with Floor = edit @floor {
    tick = cross(@plan, shuttle, @progress[shuttle], end, tick, edit @arrivals)
  }

  @signal_count += @handoffs.signal(@plan, @turns, @progress, shuttle, end, (taker, visit) => {
    if @progress[taker] == visit - 1 and not @is_held[taker] {
      @free_count += 1
      freed.push(taker)
    }
  })

  @progress[shuttle] = end
  stall = @stalls.at(end)
  @ready[shuttle] = tick + stall
  @is_held[shuttle] = outlasts(stall, @patience)
  @free_count -= 1
  if not @set_free(shuttle) { @stopped.push(shuttle) }
}

// Moves a shuttle over the floor, setting off at `tick` or later, and returns when it reaches
// `end`.
fn cross(
  plan: Plan,
  shuttle: ShuttleId,
  start: VisitId,
  end: VisitId,
  take tick: Int,
  edit arrivals: Ticks,
) -> Int {
  // The shuttle enters exactly its planned cells, in order.
  tested claim Floor.enter.calls.map(call => call.args.cell)
    == range_list(start, end).map(visit => plan.visits[visit + 1])

  for visit in start..end {
    plan.visits.prefetch(Int(visit) + 32)
    arrivals.prefetch(Int(visit) + 32)

    // While it moves, a shuttle is in both cells.
    tick = max(tick, Floor.enter(plan.visits[visit + 1], shuttle)) + 1
    Floor.leave(plan.visits[visit], shuttle, tick)
    arrivals.set(visit + 1, tick)
  }

  tick
}

// Takes one of the shuttles that have stopped.
pub fn Board.next_stopped(edit self) -> ShuttleId? { @stopped.pop() }

// If the shuttle is held, returns the tick at which the supervisor notices its stall.
pub fn Board.noticed_at(self, shuttle: ShuttleId) -> Int? {
  if @is_held[shuttle] { @arrivals.at(@progress[shuttle]) + try @patience } else { none }
}

// Ends a held shuttle's stall. It may still have to wait for its turn.
pub fn Board.thaw(edit self, shuttle: ShuttleId) {
  require @is_held[shuttle]

  @is_held[shuttle] = false
  _ = @set_free(shuttle)
}

// Swaps turns so that a waiting shuttle can set off at `tick`, or fails with the reason not to.
pub fn Board.take_turn(edit self, shuttle: ShuttleId, tick: Int) -> List<Swap> {
  // A shuttle that's partway through a leg could be further on than its counter says.
  require @free_count == 0, @state(shuttle) is :waiting(_)

  swaps = @turns.take_turn(@plan, @progress, @progress[shuttle] + 1, edit @search)
  @handoffs.revise(@plan, @turns, @progress, swaps)
  @ready[shuttle] = tick
  @free_count += 1
  swaps
}
