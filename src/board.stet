// The progress counters, and the rule that says from them when a shuttle may move.
//
// There's no common clock. A move takes a tick, and a shuttle that has waited for another goes on
// from the tick at which that one left the cell. So the ticks don't depend on how threads are
// scheduled, and a shuttle that waits for nobody may run far ahead of the rest.
import ./floor { Floor }
import ./handoffs { Handoffs, Signal }
import ./plan { Plan, ShuttleId, VisitId }
import ./schedule { Schedule }
import ./search { Search }
import ./stalls { Stalls }
import ./ticks { Ticks }
import ./turns { Planned, Swap, Turns, Wait, waits_keep_turns, way_is_clear }

pub type Board {
  pub readonly plan: Plan,
  pub readonly turns: Turns,
  handoffs: Handoffs,
  pub readonly floor: Floor,
  search: Search,

  // A stall that's longer than this holds its shuttle until the supervisor ends it. With none, the
  // supervisor hears of no stall, and so swaps nothing.
  patience: u32?,

  // For each visit:
  pub readonly stalls: Stalls,   // for how many ticks its shuttle is stuck when it gets there
  pub readonly arrivals: Ticks,  // the tick at which it began, once it has

  // For each shuttle:
  pub readonly progress: List<VisitId>,  // the visit that it has reached
  pub readonly shuttles: List<Shuttle>,

  signals: List<Signal> = [],     // those of the latest leg
  stopped: List<ShuttleId> = [],  // those that have, since the supervisor last asked
  pub readonly free_count: Int = 0,
  pub readonly signal_count: Int = 0,
}
  // No two shuttles are in one cell.
  claim @plan.is_on_routes(@progress) and every b in 0..@progress.size {
    every a in 0..b {
      @plan.cells[@plan.visits[@progress[a]]] != @plan.cells[@plan.visits[@progress[b]]]
    }
  }

  // The counters say where the shuttles are, and each has got there by exactly its planned cells.
  claim @floor.shows(@plan, @progress)

  // Each visit waits for the turn just ahead of it in its cell, and none has begun out of turn.
  claim @turns.are_sound(@plan, @progress)
  claim @shuttles.size == @plan.routes.size and every shuttle, own in @shuttles {
    own.last == @plan.routes[shuttle].last and own.next_stall <= own.last
  }

  claim every method { identical(@plan, old @plan) }
  claim every method except [take_turn] { @turns.places == old @turns.places }

// All else about a shuttle, kept together so that looking at it seldom waits for memory.
pub data Shuttle {
  last: VisitId,
  next_stall: VisitId = 0,  // the next visit that has one, or else the last
  ready: Int = 0,           // the tick from which it could leave the visit that it has reached
  noticed_at: Int? = none,  // If a stall holds it, this is when the supervisor notices that.
}

pub type State = free | waiting(Wait) | held | parked

pub fn Board.new(
  take plan: Plan,
  take turns: Turns,
  take handoffs: Handoffs,
  take stalls: Stalls,
  patience: u32?,
) -> Board {
  proved require turns.are_sound(plan, plan.starts())

  var board = Board {
    floor: Floor.new(plan),
    search: Search.new(plan.routes.size),
    arrivals: Ticks.zeros(plan.visits.size),
    progress: plan.starts(),
    shuttles: plan.routes.map(route => Shuttle { last: route.last, next_stall: route.first }),
    plan,
    turns,
    handoffs,
    patience,
    stalls,
  }

  for shuttle in u32(0)..u32(board.progress.size) { board.arrive(shuttle, 0) }
  board
}

// Returns a board with no shuttles.
pub fn Board.empty() -> Board {
  plan = Plan.parse("") catch _ { panic("an empty plan has no mistakes") }
  schedule = Schedule.of(plan) catch _ { panic("an empty plan has no faults") }
  turns = Turns.new(Planned.of(plan, schedule), [])
  Board.new(plan, turns, Handoffs.of(plan, schedule, []), Stalls.of(0, []), none)
}

// Notes that a shuttle has reached its counter's visit at `tick`, and begins any stall there.
fn Board.arrive(edit self, shuttle: ShuttleId, tick: Int) {
  visit = @progress[shuttle]
  edit own = @shuttles[shuttle]
  own.ready = tick
  if visit == own.next_stall and visit < own.last {
    stall = @stalls.at(visit)
    own.ready += stall
    if @patience is some(ticks) and stall > ticks { own.noticed_at = tick + ticks }
    own.next_stall = min(@stalls.next_from(visit + 1)?.visit else own.last, own.last)
    @stalls.prefetch(own.next_stall)
  }

  if not @set_free(shuttle) { @stopped.push(shuttle) }
}

// Counts a shuttle among the free ones if it is, and otherwise asks for any signal that it needs.
fn Board.set_free(edit self, shuttle: ShuttleId) -> Bool {
  state = @state(shuttle)
  if state is :waiting(wait) { @handoffs.await(wait.needs - 1) }
  @free_count += Int(state is :free)
  state is :free
}

pub inline fn Board.state(self, shuttle: ShuttleId) -> State {
  own = @shuttles[shuttle]
  if @progress[shuttle] == own.last { return :parked }
  if own.noticed_at is not none { return :held }
  wait = @turns.waits[@progress[shuttle] + 1]
  if wait.is_met(@progress) { :free } else { :waiting(wait) }
}

// The cells that the shuttle has entered on the floor are those of its whole route, in order.
pub spec fn Board.has_driven_route(self, shuttle: Int) -> Bool {
  0 <= shuttle < @plan.routes.size
    and @floor.trails[shuttle]
      == @plan.visits[@plan.routes[shuttle].first..@plan.routes[shuttle].last + 1]
}

// Starts to fetch what a shuttle's next leg will read.
pub inline fn Board.prefetch(self, shuttle: ShuttleId) {
  visit = Int(@progress[shuttle])
  for offset in 0..32 by 8 { @turns.waits.prefetch(visit + offset) }
  for offset in 0..32 by 16 {
    @plan.visits.prefetch(visit + offset)
    @arrivals.prefetch(visit + offset)
    @turns.prefetch_behind(visit + offset)
  }

  @handoffs.prefetch(visit)
}

// The shuttle is free, and may drive on along its own route to `end` without a wait.
pub spec fn Board.is_cleared(self, shuttle: ShuttleId, end: VisitId) -> Bool {
  shuttle < @progress.size
    and @progress[shuttle] < end <= @plan.routes[shuttle].last
    and @shuttles[shuttle].noticed_at is none
    and every visit in @progress[shuttle] + 1..end + 1 {
      @progress[@turns.waits[visit].giver] >= @turns.waits[visit].needs
    }
}

// If the shuttle is free to move, returns the end of its next leg: the visit that it may drive to
// before it has to stall or wait.
pub fn Board.next_leg(self, shuttle: ShuttleId) -> VisitId? {
  claim if result is some(end) { @is_cleared(shuttle, end) }

  // No leg goes into a cell before the turn ahead has ended there.
  claim if result is some(end) {
    every visit in @progress[shuttle] + 1..=end {
      @progress[@turns.waits[visit].giver] >= @turns.waits[visit].needs
    }
  }

  // A shuttle is only kept back by its own stall, or by the counter of the one that it waits for.
  claim if result is none {
    @progress[shuttle] == @shuttles[shuttle].last
      or @shuttles[shuttle].noticed_at is not none
      or @progress[@turns.waits[@progress[shuttle] + 1].giver]
        < @turns.waits[@progress[shuttle] + 1].needs
  }

  if @state(shuttle) is not :free { return none }
  var end = @progress[shuttle] + 1
  while end < @shuttles[shuttle].next_stall and @turns.waits[end + 1].is_met(@progress) {
    @turns.waits.prefetch(Int(end) + 24)
    @floor.prefetch(@plan.visits[end])
    end += 1
  }

  end
}

// Drives a leg and raises the shuttle's counter. Adds the shuttles that this sets free to `freed`.
pub fn Board.drive_leg(edit self, shuttle: ShuttleId, end: VisitId, edit freed: List<ShuttleId>) {
  proved require @is_cleared(shuttle, end)

  // A leg begins where the last one ended.
  claim cross.calls.size == 1 and @progress == (old @progress).with_item_at(shuttle, end)
  claim before cross(shuttle: mover, progress: from, end: to) {
    mover == shuttle and from == old @progress and to == end
  }

  proof waits_keep_turns(@turns, @plan, @progress.with_item_at(shuttle, end))
  proof way_is_clear(@turns, @plan, @progress, shuttle, end)
  tick =
    cross(@plan, shuttle, @progress, end, @shuttles[shuttle].ready, edit @floor, edit @arrivals)
  @signal_count += @handoffs.signal(@plan, @turns, @progress, shuttle, end, edit @signals)
  for signal in @signals {
    Signal { taker, visit } = signal
    if @progress[taker] == visit - 1 and @shuttles[taker].noticed_at is none {
      @free_count += 1
      freed.push(taker)
    }
  }

  @progress[shuttle] = end
  @free_count -= 1
  @arrive(shuttle, tick)
}

// Moves a shuttle over the floor, setting off at `tick` or later, and returns when it reaches
// `end`.
fn cross(
  plan: Plan,
  shuttle: ShuttleId,
  progress: [VisitId],
  end: VisitId,
  take tick: Int,
  edit floor: Floor,
  edit arrivals: Ticks,
) -> Int {
  proved require floor.shows(plan, progress) and plan.has_clear_way(progress, shuttle, end)
  claim floor.shows(plan, progress.with_item_at(shuttle, end))

  for visit in progress[shuttle]..end {
    invariant floor.shows(plan, progress.with_item_at(shuttle, visit))

    plan.visits.prefetch(Int(visit) + 32)
    arrivals.prefetch(Int(visit) + 32)

    // While it moves, a shuttle is in both cells.
    tick = max(tick, floor.enter(plan.visits[visit + 1], shuttle)) + 1
    floor.leave(plan.visits[visit], shuttle, tick)
    arrivals.set(visit + 1, tick)
  }

  tick
}

// Takes one of the shuttles that have stopped.
pub fn Board.next_stopped(edit self) -> ShuttleId? { @stopped.pop() }

// Returns the tick at which the cell that a shuttle enters next was last left.
pub fn Board.next_cell_left_at(self, shuttle: ShuttleId) -> Int? {
  @floor.left_at(@plan.visits[@progress[shuttle] + 1])
}

// Ends a held shuttle's stall. It may still have to wait for its turn.
pub fn Board.thaw(edit self, shuttle: ShuttleId) {
  require @state(shuttle) is :held

  @shuttles[shuttle].noticed_at = none
  _ = @set_free(shuttle)
}

// Swaps turns so that a waiting shuttle can set off at `tick`, or fails with the reason not to.
pub fn Board.take_turn(edit self, shuttle: ShuttleId, tick: Int) -> List<Swap> {
  // A shuttle that's still free could be due in the stretch before `tick`.
  require @free_count == 0, @state(shuttle) is :waiting(_)
  claim @progress == old @progress
  claim if fails { @turns.places == old @turns.places }
  claim if succeeds {
    @turns.places.differ_only_by(old @turns.places, @plan, result)
      and every swap in result { swap.is_allowed(@plan, @progress) }
  }

  swaps = @turns.take_turn(@plan, @progress, @progress[shuttle] + 1, edit @search)
  @handoffs.revise(@plan, @turns, @progress, swaps)
  @shuttles[shuttle].ready = tick
  @free_count += 1
  swaps
}
