// The progress counters, and the rule that says from them when a shuttle may move.
//
// There's no common clock. A move takes a tick, and a shuttle that has waited for another goes on
// from the tick at which that one left the cell. So the ticks don't depend on how threads are
// scheduled, and a shuttle that waits for nobody may run far ahead of the rest.
part proofs/board

import ./floor { Floor }
import ./handoffs { Handoffs, Signal, are_due }
import ./jobs { Job, Jobs }
import ./plan { Plan, ShuttleId, VisitId }
import ./schedule { Schedule }
import ./search { Search }
import ./stalls { Stalls }
import ./stretches { Swap }
import ./ticks { Ticks }
import ./turns { Planned, Turns, Wait, waits_keep_turns, way_is_clear }

pub type Board {
  pub readonly plan: Plan,
  pub readonly turns: Turns,
  handoffs: Handoffs,
  pub readonly floor: Floor,
  search: Search,

  // A stall that's longer than this holds its shuttle until the supervisor ends it. With none, the
  // supervisor hears of no stall, and so swaps nothing.
  patience: u32?,

  // For each visit:
  pub readonly stalls: Stalls,   // for how many ticks its shuttle is stuck when it gets there
  pub readonly arrivals: Ticks,  // the tick at which it began, once it has

  // For each shuttle:
  pub readonly progress: List<VisitId>,  // the visit that it has reached
  pub readonly shuttles: List<Shuttle>,

  signals: List<Signal> = [],     // those of the latest leg
  stopped: List<ShuttleId> = [],  // those that have, since the supervisor last asked
  pub readonly free_count: Int = 0,
  pub readonly signal_count: Int = 0,
}
  // No two shuttles are in one cell.
  claim @plan.is_on_routes(@progress) and every b in 0..@progress.size {
    every a in 0..b {
      @plan.cells[@plan.visits[@progress[a]]] != @plan.cells[@plan.visits[@progress[b]]]
    }
  }

  // Nor are they at any tick of the timeline.
  claim @arrivals.keep_apart(@plan, @progress)
  claim agree(@arrivals, @floor, @plan, @progress)
  claim @shuttles.size == @progress.size
    and every shuttle, at in @progress { @shuttles[shuttle].ready >= @arrivals.of(at) }

  // No job begins before READY or during a stall, and no shuttle sets off until its WORK is done.
  claim jobs_were_done(@plan, @stalls, @arrivals, @progress)
  claim jobs_will_be_done(@plan, @stalls, @arrivals, @progress, @shuttles)

  // The counters say where the shuttles are, and each has got there by exactly its planned cells.
  claim @floor.shows(@plan, @progress)

  // Each visit waits for the turn just ahead of it in its cell, and none has begun out of turn.
  claim @turns.are_sound(@plan, @progress)
  claim @shuttles.size == @plan.routes.size and every shuttle, own in @shuttles {
    own.last == @plan.routes[shuttle].last and own.next_stop <= own.last
  }

  // Only a stall in the cell that it's in holds a shuttle.
  claim every shuttle, at in @progress {
    @shuttles[shuttle].noticed_at is none or is_long_stall(@stalls, @patience, at)
  }

  // Each shuttle that's waiting will be signaled when the turn that it waits for ends.
  claim every shuttle, at in @progress {
    if is_waiting(@shuttles, @turns.waits, @progress, shuttle) {
      @handoffs.would_wake(@turns.waits[at + 1].needs - 1)
    }
  }

  claim @free_count == range_list(0, @progress.size)
    .count(shuttle => is_free(@shuttles, @turns.waits, @progress, shuttle))

  claim every method { identical(@plan, old @plan) }
  claim every method except [take_turn] { @turns.places == old @turns.places }

// All else about a shuttle, kept together so that looking at it seldom waits for memory.
pub data Shuttle {
  last: VisitId,
  next_stop: VisitId = 0,   // the next visit that has a stall or a job, or else the last
  ready: Int = 0,           // the tick from which it could leave the visit that it has reached
  noticed_at: Int? = none,  // If a stall holds it, this is when the supervisor notices that.
}

spec fn is_long_stall(stalls: Stalls, patience: u32?, visit: VisitId) -> Bool {
  patience is some(ticks) and stalls.at(visit) > ticks
}

// Each job that a shuttle has left had its time between the end of the stall and the departure.
spec fn jobs_were_done(plan: Plan, stalls: Stalls, arrivals: Ticks, progress: [VisitId]) -> Bool {
  opaque

  progress.size == plan.routes.size and every job in plan.jobs.all {
    if job.visit < plan.visits.size and job.visit < progress[plan.owner(job.visit)] {
      job.fits(arrivals.of(job.visit) + stalls.at(job.visit), arrivals.of(job.visit + 1) - 1)
    }
  }
}

// A shuttle isn't ready until the job that it's at has had its time, and will stop for the next.
spec fn jobs_will_be_done(
  plan: Plan,
  stalls: Stalls,
  arrivals: Ticks,
  progress: [VisitId],
  shuttles: [Shuttle],
) -> Bool {
  opaque

  shuttles.size == progress.size and every shuttle, at in progress {
    shuttles[shuttle].minds_jobs(at, arrivals.of(at), stalls, plan.jobs)
  }
}

spec fn Shuttle.minds_jobs(self, visit: VisitId, arrival: Int, stalls: Stalls, jobs: Jobs) -> Bool {
  visit >= @last
    or (every job in jobs.all {
      (if job.visit == visit { job.fits(arrival + stalls.at(visit), @ready) })
        and if job.visit > visit { job.visit >= @next_stop }
    })
}

// A shuttle has finished once it has parked in its last cell, or left the floor from there.
pub type State = free | waiting(Wait) | held | finished

pub fn Board.new(
  take plan: Plan,
  take turns: Turns,
  take handoffs: Handoffs,
  take stalls: Stalls,
  patience: u32?,
) -> Board {
  proved require turns.are_sound(plan, plan.starts())
  claim identical(result.plan, plan)
    and result.progress == plan.starts()
    and result.turns.places == turns.places
  claim every shuttle in 0..result.progress.size {
    result.is_free(shuttle) or result.has_just_stopped(shuttle)
  }

  progress = plan.starts()
  var shuttles = plan.routes.map(route => Shuttle { last: route.last, next_stop: route.first })
  var stopped = List<ShuttleId>()
  for shuttle, at in progress {
    invariant shuttles.size == progress.size and every other, own in shuttles {
      own.last == plan.routes[other].last and own.next_stop <= own.last and own.ready >= 0
    }

    invariant every done in 0..shuttle {
      if is_waiting(shuttles, turns.waits, progress, done) {
        handoffs.would_wake(turns.waits[progress[done] + 1].needs - 1)
      }
    }

    invariant every other, own in shuttles {
      own.noticed_at is none or is_long_stall(stalls, patience, progress[other])
    }

    invariant every other, own in shuttles {
      if other < shuttle {
        own.minds_jobs(progress[other], 0, stalls, plan.jobs)
      } else {
        own.next_stop == progress[other]
      }
    }

    invariant shuttle - stopped.size
      == range_list(0, shuttle).count(done => is_free(shuttles, turns.waits, progress, done))

    invariant every done in 0..shuttle {
      is_free(shuttles, turns.waits, progress, done) or any each in stopped { each == done }
    }

    spec before = shuttles
    shuttles[shuttle].arrive(at, 0, stalls, plan.jobs, patience)
    proof count_same(
      range_list(0, shuttle),
      done => is_free(before, turns.waits, progress, done),
      done => is_free(shuttles, turns.waits, progress, done),
    )
    state = shuttles[shuttle].state(at, turns.waits, progress)
    if not goes_on(state, edit handoffs) { stopped.push(u32(shuttle)) }
  }

  Board {
    floor: Floor.new(plan),
    search: Search.new(plan.routes.size),
    arrivals: Ticks.zeros(plan.visits.size),
    free_count: progress.size - stopped.size,
    plan,
    turns,
    handoffs,
    patience,
    stalls,
    progress,
    shuttles,
    stopped,
  }
}

// Returns a board with no shuttles.
pub fn Board.empty() -> Board {
  plan = Plan.parse("") catch _ { panic("an empty plan has no mistakes") }
  schedule = Schedule.of(plan) catch _ { panic("an empty plan has no faults") }
  turns = Turns.new(Planned.of(plan, schedule), [], [])
  Board.new(plan, turns, Handoffs.of(plan, schedule, []), Stalls.of(0, []), none)
}

// Notes that the shuttle has reached `visit` at `tick`, and when any stall and job there are over.
fn Shuttle.arrive(
  edit self,
  visit: VisitId,
  tick: Int,
  stalls: Stalls,
  jobs: Jobs,
  patience: u32?,
) {
  claim @ready >= tick
  claim @last == old @last and @next_stop <= max(old @next_stop, @last)
  claim if (every job in jobs.all { not (visit <= job.visit < old @next_stop) }) {
    @minds_jobs(visit, tick, stalls, jobs)
  }

  claim @noticed_at == old @noticed_at or is_long_stall(stalls, patience, visit)

  @ready = tick
  if visit >= @next_stop and visit < @last {
    stall = stalls.at(visit)
    @ready = jobs.done(visit, tick + stall)
    if patience is some(ticks) and stall > ticks { @noticed_at = tick + ticks }
    @next_stop = min(stalls.next_from(visit + 1)?.visit else @last, @last)
    if jobs.from(visit + 1).first() is some(job) { @next_stop = min(@next_stop, job.visit) }
    stalls.prefetch(@next_stop)
  }
}

// Returns whether a shuttle is free, and otherwise asks for any signal that it needs.
fn goes_on(state: State, edit handoffs: Handoffs) -> Bool {
  claim result == (state is :free) and handoffs.wakes_all_of(old handoffs)
  claim if state is :waiting(wait) { handoffs.would_wake(wait.needs - 1) }

  if state is :waiting(wait) { handoffs.await(wait.needs - 1) }
  state is :free
}

inline fn Shuttle.state(self, visit: VisitId, waits: [Wait], progress: [VisitId]) -> State {
  if visit == @last { return :finished }
  if @noticed_at is not none { return :held }
  wait = waits[visit + 1]
  if wait.is_met(progress) { :free } else { :waiting(wait) }
}

pub inline fn Board.state(self, shuttle: ShuttleId) -> State {
  claim (result is :free) == @is_free(shuttle) and (result is :held) == @is_held(shuttle)

  @shuttles[shuttle].state(@progress[shuttle], @turns.waits, @progress)
}

// The shuttle has a move to make, and no stall holds it.
spec fn is_ready(shuttles: [Shuttle], waits: [Wait], progress: [VisitId], shuttle: Int) -> Bool {
  0 <= shuttle < min(shuttles.size, progress.size)
    and progress[shuttle] < shuttles[shuttle].last < waits.size
    and shuttles[shuttle].noticed_at is none
}

spec fn is_free(shuttles: [Shuttle], waits: [Wait], progress: [VisitId], shuttle: Int) -> Bool {
  is_ready(shuttles, waits, progress, shuttle)
    and waits[progress[shuttle] + 1].giver < progress.size
    and progress[waits[progress[shuttle] + 1].giver] >= waits[progress[shuttle] + 1].needs
}

spec fn is_waiting(shuttles: [Shuttle], waits: [Wait], progress: [VisitId], shuttle: Int) -> Bool {
  is_ready(shuttles, waits, progress, shuttle) and not is_free(shuttles, waits, progress, shuttle)
}

pub spec fn Board.is_free(self, shuttle: Int) -> Bool {
  is_free(@shuttles, @turns.waits, @progress, shuttle)
}

pub spec fn Board.is_held(self, shuttle: Int) -> Bool {
  0 <= shuttle < @progress.size
    and @progress[shuttle] != @shuttles[shuttle].last
    and @shuttles[shuttle].noticed_at is not none
}

pub proof fn free_count_is_right(board: Board) {
  claim board.free_count >= 0
  claim (board.free_count == 0)
    == every shuttle in 0..board.progress.size { not board.is_free(shuttle) }
}

// The supervisor has yet to hear that the shuttle has stopped.
pub spec fn Board.has_just_stopped(self, shuttle: Int) -> Bool {
  any stopped in @stopped { stopped == shuttle }
}

// Shuttles never wait for each other in a circle. Until they have all finished, one is free to move
// or is held by a stall.
pub proof fn no_circular_wait(board: Board) {
  require every shuttle in 0..board.progress.size {
    not board.is_free(shuttle) and not board.is_held(shuttle)
  }

  claim board.progress == board.plan.ends

  prove every shuttle, at in board.progress { at == board.plan.ends[shuttle] } by {
    has_finished(board, shuttle)
  }
}

// A shuttle waits for nobody to leave the floor from its last cell.
pub proof fn leaving_needs_no_turn(board: Board, shuttle: ShuttleId) {
  require shuttle < board.progress.size, board.plan.routes[shuttle].leaves
  require board.progress[shuttle] == board.plan.routes[shuttle].last - 1
  claim board.is_free(shuttle) or board.is_held(shuttle)
}

// A shuttle that has left is in no cell of the floor, and no visit is still waiting for it.
pub proof fn gone_holds_nobody_up(board: Board, shuttle: ShuttleId) {
  require shuttle < board.progress.size, board.plan.routes[shuttle].leaves
  require board.progress[shuttle] == board.plan.routes[shuttle].last
  claim every cell, tile in board.floor.tiles {
    if tile == -1 - shuttle { board.plan.cells[cell] is :out(_) }
  }

  claim every wait in board.turns.waits {
    if wait.giver == shuttle { board.progress[shuttle] >= wait.needs }
  }
}

// The cells that the shuttle has entered on the floor are those of its whole route, in order.
pub spec fn Board.has_driven_route(self, shuttle: Int) -> Bool {
  0 <= shuttle < @plan.routes.size
    and @floor.trails[shuttle]
      == @plan.visits[@plan.routes[shuttle].first..@plan.routes[shuttle].last + 1]
}

// Starts to fetch what a shuttle's next leg will read.
pub inline fn Board.prefetch(self, shuttle: ShuttleId) {
  visit = Int(@progress[shuttle])
  for offset in 0..32 by 8 { @turns.waits.prefetch(visit + offset) }
  for offset in 0..32 by 16 {
    @plan.visits.prefetch(visit + offset)
    @arrivals.prefetch(visit + offset)
    @turns.prefetch_behind(visit + offset)
  }

  @handoffs.prefetch(visit)
}

// The shuttle is free, and may drive on along its own route to `end` without a wait or a stop.
pub spec fn Board.is_cleared(self, shuttle: ShuttleId, end: VisitId) -> Bool {
  shuttle < @progress.size
    and @progress[shuttle] < end <= @plan.routes[shuttle].last
    and end <= max(@shuttles[shuttle].next_stop, @progress[shuttle] + 1)
    and @shuttles[shuttle].noticed_at is none
    and every visit in @progress[shuttle] + 1..end + 1 {
      @progress[@turns.waits[visit].giver] >= @turns.waits[visit].needs
    }
}

// If the shuttle is free to move, returns the end of its next leg: the visit that it may drive to
// before it has to stall, work or wait.
pub fn Board.next_leg(self, shuttle: ShuttleId) -> VisitId? {
  claim if result is some(end) { @is_cleared(shuttle, end) } else { not @is_free(shuttle) }

  // No leg goes into a cell before the turn ahead has ended there.
  claim if result is some(end) {
    every visit in @progress[shuttle] + 1..=end {
      @progress[@turns.waits[visit].giver] >= @turns.waits[visit].needs
    }
  }

  // A shuttle is only kept back by its own stall, or by the counter of the one that it waits for.
  claim if result is none {
    @progress[shuttle] == @shuttles[shuttle].last
      or @shuttles[shuttle].noticed_at is not none
      or @progress[@turns.waits[@progress[shuttle] + 1].giver]
        < @turns.waits[@progress[shuttle] + 1].needs
  }

  if @state(shuttle) is not :free { return none }
  var end = @progress[shuttle] + 1
  while end < @shuttles[shuttle].next_stop and @turns.waits[end + 1].is_met(@progress) {
    @turns.waits.prefetch(Int(end) + 24)
    @floor.prefetch(@plan.visits[end])
    end += 1
  }

  end
}

// Drives a leg and raises the shuttle's counter. Adds the shuttles that this sets free to `freed`.
pub fn Board.drive_leg(edit self, shuttle: ShuttleId, end: VisitId, edit freed: List<ShuttleId>) {
  proved require @is_cleared(shuttle, end)

  // No wake is lost, and none is for nothing: it adds just the other shuttles that it sets free.
  claim every other: ShuttleId {
    freed.has(other)
      == ((old freed).has(other)
        or (other != shuttle and @is_free(other) and not (old self).is_free(other)))
  }

  // The supervisor will hear of any stall that comes to hold the shuttle.
  claim every other in 0..@progress.size {
    (if (old self).has_just_stopped(other) { @has_just_stopped(other) })
      and if @is_held(other) { (old self).is_held(other) or @has_just_stopped(other) }
  }

  // A leg begins where the last one ended.
  claim cross.calls.size == 1 and @progress == (old @progress).with_item_at(shuttle, end)
  claim before cross(shuttle: mover, progress: from, end: to) {
    mover == shuttle and from == old @progress and to == end
  }

  proof waits_keep_turns(@turns, @plan, @progress.with_item_at(shuttle, end))
  proof way_is_clear(@turns, @plan, @progress, shuttle, end)
  tick =
    cross(@plan, shuttle, @progress, end, @shuttles[shuttle].ready, edit @floor, edit @arrivals)
  proof leg_skips_no_job(old self, @arrivals, shuttle, end)
  @signal_count += @handoffs.signal(@plan, @turns, @progress, shuttle, end, edit @signals)
  proof signals_wake_the_freed(old self, @signals, shuttle, end)
  @free_count += wake(@signals, @shuttles, @progress, edit freed)
  @progress[shuttle] = end
  @shuttles[shuttle].arrive(end, tick, @stalls, @plan.jobs, @patience)
  state = @shuttles[shuttle].state(end, @turns.waits, @progress)

  // The leg has set no tick but its own shuttle's.
  prove every other, at in @progress {
    other == shuttle
      or (@arrivals.of(at) == (old @arrivals).of(at) and @shuttles[other] == (old @shuttles)[other])
  }

  prove every other in 0..@progress.size {
    other == shuttle
      or is_free(@shuttles, @turns.waits, @progress, other)
        == is_free(old @shuttles, @turns.waits, @progress, other)
  }

  proof count_differs_at(
    range_list(0, @progress.size),
    shuttle,
    other => (old self).is_free(other) or is_woken(@signals, old @shuttles, old @progress, other),
    other => is_free(@shuttles, @turns.waits, @progress, other),
  )

  // Any other shuttle that's waiting now was waiting for the same turn before.
  prove every other, at in @progress {
    if other != shuttle and is_waiting(@shuttles, @turns.waits, @progress, other) {
      is_waiting(old @shuttles, @turns.waits, old @progress, other)
        and at == (old @progress)[other]
        and (old @handoffs).would_wake(@turns.waits[at + 1].needs - 1)
        and @handoffs.would_wake(@turns.waits[at + 1].needs - 1)
    }
  }

  if not goes_on(state, edit @handoffs) {
    @free_count -= 1
    @stopped.push(shuttle)
  }
}

// One of the signals is for the shuttle's next visit, and no stall holds it.
spec fn is_woken(
  signals: [Signal],
  shuttles: [Shuttle],
  progress: [VisitId],
  shuttle: Int,
) -> Bool {
  0 <= shuttle < min(shuttles.size, progress.size)
    and shuttles[shuttle].noticed_at is none
    and any signal in signals {
      signal.taker == shuttle and signal.visit == progress[shuttle] + 1
    }
}

// Adds the takers that were only waiting for their signals to `freed`, and returns how many.
inline fn wake(
  signals: [Signal],
  shuttles: [Shuttle],
  progress: [VisitId],
  edit freed: List<ShuttleId>,
) -> Int {
  proved require every j in 0..signals.size {
    every i in 0..j { signals[i].visit != signals[j].visit }
  }

  claim result
    == range_list(0, progress.size).count(other => is_woken(signals, shuttles, progress, other))
  claim every other: ShuttleId {
    freed.has(other) == ((old freed).has(other) or is_woken(signals, shuttles, progress, other))
  }

  earlier = freed.size
  for done, Signal { taker, visit } in signals {
    invariant freed.size - earlier == range_list(0, progress.size)
      .count(other => is_woken(signals[..done], shuttles, progress, other))

    if progress[taker] == visit - 1 and shuttles[taker].noticed_at is none { freed.push(taker) }
    proof count_differs_at(
      range_list(0, progress.size),
      taker,
      other => is_woken(signals[..done], shuttles, progress, other),
      other => is_woken(signals[..done + 1], shuttles, progress, other),
    )
  }

  freed.size - earlier
}

// Only the visits that have begun have a tick, and the floor knows when an empty cell was last
// left.
spec fn agree(arrivals: Ticks, floor: Floor, plan: Plan, progress: [VisitId]) -> Bool {
  opaque

  progress.size == plan.routes.size
    and floor.tiles.size == plan.cells.size
    and every visit, cell in plan.visits {
      if not plan.has_begun(progress, visit) {
        arrivals.of(visit) == 0
      } else if visit < progress[plan.owner(visit)] and floor.tiles[cell] >= 0 {
        arrivals.of(visit + 1) <= floor.tiles[cell]
      } else {
        true
      }
    }
}

// The visits after `start`, as far as `end`, began after `tick`. No other's tick has changed.
spec fn has_leg(arrivals: Ticks, earlier: Ticks, start: Int, end: Int, tick: Int) -> Bool {
  every visit: Int {
    if start < visit <= end {
      arrivals.of(visit) > tick
    } else {
      arrivals.of(visit) == earlier.of(visit)
    }
  }
}

// Moves a shuttle over the floor, setting off at `tick` or later, and returns when it reaches
// `end`.
fn cross(
  plan: Plan,
  shuttle: ShuttleId,
  progress: [VisitId],
  end: VisitId,
  take tick: Int,
  edit floor: Floor,
  edit arrivals: Ticks,
) -> Int {
  proved require floor.shows(plan, progress) and plan.has_clear_way(progress, shuttle, end)
  proved require arrivals.keep_apart(plan, progress) and agree(arrivals, floor, plan, progress)
  proved require tick >= arrivals.of(progress[shuttle])
  spec moved = progress.with_item_at(shuttle, end)
  claim floor.shows(plan, moved)
  claim arrivals.keep_apart(plan, moved) and agree(arrivals, floor, plan, moved)
  claim result >= arrivals.of(end)
  claim has_leg(arrivals, old arrivals, progress[shuttle], end, old tick)
  claim every other, at in progress { other == shuttle or arrivals.of(at) == (old arrivals).of(at) }

  for visit in progress[shuttle]..end {
    spec now = progress.with_item_at(shuttle, visit)

    invariant floor.shows(plan, now)
    invariant arrivals.keep_apart(plan, now) and agree(arrivals, floor, plan, now)
    invariant tick >= arrivals.of(visit) and tick >= old tick
    invariant has_leg(arrivals, old arrivals, progress[shuttle], visit, old tick)

    prove plan.owner(visit) == shuttle and plan.owner(visit + 1) == shuttle

    plan.visits.prefetch(Int(visit) + 32)
    arrivals.prefetch(Int(visit) + 32)

    // While it moves, a shuttle is in both cells.
    tick = max(tick, floor.enter(plan.visits[visit + 1], shuttle)) + 1
    floor.leave(plan.visits[visit], shuttle, tick)
    arrivals.set(visit + 1, tick)
  }

  tick
}

// Takes one of the shuttles that have stopped.
pub fn Board.next_stopped(edit self) -> ShuttleId? {
  claim identical(self, Board { ..old self, stopped: @stopped })
  claim every shuttle in 0..@progress.size {
    if (old self).has_just_stopped(shuttle) {
      @has_just_stopped(shuttle) or result is some(taken) and taken == shuttle
    }
  }

  claim if result is none { @stopped.size == 0 }

  @stopped.pop()
}

// Returns the tick at which the cell that a shuttle enters next was last left.
pub fn Board.next_cell_left_at(self, shuttle: ShuttleId) -> Int? {
  @floor.left_at(@plan.visits[@progress[shuttle] + 1])
}

// These three are for a visit that has begun. They return when its stall is over, when its job is,
// and when the shuttle is done with whichever of those it has.
pub fn Board.stall_end(self, visit: VisitId) -> Int { @arrivals.at(visit) + @stalls.at(visit) }
pub fn Board.job_end(self, job: Job) -> Int { job.end(@stall_end(job.visit)) }

pub fn Board.done_at(self, visit: VisitId) -> Int {
  if @plan.jobs.at(visit) is some(job) { @job_end(job) } else { @stall_end(visit) }
}

// Returns by how many ticks a job missed its DUE, which is 0 if it isn't overdue.
pub fn Board.overdue_by(self, job: Job) -> Int {
  due = job.due else return 0
  max(@job_end(job) - due, 0)
}

// Ends a held shuttle's stall. It may still have a job to do, and have to wait for its turn.
pub fn Board.thaw(edit self, shuttle: ShuttleId) {
  require @state(shuttle) is :held
  claim @progress == old @progress and not @is_held(shuttle)
  claim every other in 0..@progress.size {
    other == shuttle or @is_held(other) == (old self).is_held(other)
  }

  claim every other in 0..@progress.size {
    other == shuttle or @is_free(other) == (old self).is_free(other)
  }

  @shuttles[shuttle].noticed_at = none
  state = @shuttles[shuttle].state(@progress[shuttle], @turns.waits, @progress)
  proof count_differs_at(
    range_list(0, @progress.size),
    shuttle,
    other => (old self).is_free(other),
    other => is_free(@shuttles, @turns.waits, @progress, other),
  )
  @free_count += Int(goes_on(state, edit @handoffs))
}

// Swaps turns so that a waiting shuttle can set off at `tick`, or fails with the reason not to.
pub fn Board.take_turn(edit self, shuttle: ShuttleId, tick: Int) -> List<Swap> {
  // A shuttle that's still free could be due in the stretch before `tick`.
  require @free_count == 0, @state(shuttle) is :waiting(_)
  proved require shuttle < @shuttles.size and tick >= @shuttles[shuttle].ready
  claim @progress == old @progress
  claim every other in 0..@progress.size { @is_held(other) == (old self).is_held(other) }
  claim every other in 0..@progress.size { @is_free(other) == (succeeds and other == shuttle) }
  claim if fails { @turns.places == old @turns.places }
  claim if succeeds {
    @turns.places.differ_only_by(old @turns.places, @plan, result)
      and every swap in result { swap.is_allowed(@plan, @progress) }
  }

  claim if succeeds {
    @turns.places.are_safely_reached(old @turns.places, @plan, result)
  }

  proof free_count_is_right(self)
  swaps = @turns.take_turn(@plan, @progress, @progress[shuttle] + 1, edit @search)
  @handoffs.revise(@plan, @turns, @progress, swaps)
  @shuttles[shuttle].ready = tick
  prove every swap in swaps {
    @plan.owner(swap.leader) == shuttle and every visit in 0..@plan.visits.size {
      if swap.is_leaders(visit) or swap.is_yielders(visit) { not @plan.has_begun(@progress, visit) }
    }
  }

  prove every other, at in @progress {
    if at < @plan.routes[other].last { @plan.owner(at + 1) == other }
  }

  prove every other in 0..@progress.size {
    is_free(@shuttles, @turns.waits, @progress, other) == (other == shuttle)
  }

  proof count_differs_at(
    range_list(0, @progress.size),
    shuttle,
    other => (old self).is_free(other),
    other => is_free(@shuttles, @turns.waits, @progress, other),
  )
  @free_count += 1
  swaps
}
