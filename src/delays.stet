// Traces each shuttle's delay to the stalls that caused it.
//
// A shuttle is late by how much later it arrives than in a run with no stalls. Each move began when
// the last thing that it needed had happened, and a trace follows those back from the shuttle's
// last move to one that was on time.
//
// A swap isn't blamed for a delay that was there before it. Where one ended a wait, the trace goes
// on with the shuttle that was waited for. Where one began a wait, the trace covers that wait, and
// then goes on with the shuttle that gave way.
//
// A job is in the run with no stalls too, so a trace passes over it. One that had to wait for READY
// ended on time, and so a trace stops there.
import ./board { Board }
import ./jobs { Job }
import ./plan { Plan, VisitId }
import ./schedule { Schedule }
import ./supervisor { Decision }
import ./ticks { Ticks }

// One reason why `visit` began late. It added `ticks` to the delay.
pub data Link { visit: VisitId, reason: Reason, ticks: Size = 0 }

// The links, latest first, add up to the delay plus the ticks that were made up on the way, as
// where a shuttle would have had to wait anyway.
pub data Trace { links: List<Link>, made_up: Size }

fn Trace.of(take links: List<Link>, delay: Int) -> Trace {
  Trace { made_up: links.sum(link => link.ticks) - delay, links }
}

pub type Reason =
  | stalled                    // in the visit before
  | waited(VisitId)            // for this visit to end, which only passes a delay on
  | waited_for_swap(Decision)  // for the yielder's, which also only passes one on
  | gave_way(Decision)

// Where a trace has got to: it has to explain why `visit` didn't begin before `tick`.
data Point { visit: VisitId, tick: Int }

fn Point.departure(self) -> Int { @tick - 1 }

pub type Delays {
  board: read Board,
  pub readonly on_time: Ticks,  // each visit's tick in a run with no stalls
  decisions: [Decision],
  by_leader: List<Lead>,  // sorted, and for one visit in the order that they were made
}

// The visit that a swap let begin, and the swap's position among the decisions.
data Lead { visit: VisitId, decision: u32 }

// Returns the tick at which each visit begins if nothing stalls.
pub fn on_time_arrivals(plan: Plan, schedule: Schedule) -> Ticks {
  var arrivals = Ticks.zeros(plan.visits.size)
  var latest = List.filled_by(plan.cells.size, _ => Latest {})
  for route in plan.routes { latest[plan.visits[route.first]].visit = route.first }
  for batch in 0..schedule.batch_count() {
    for move in schedule.batch(batch) {
      visit = latest[move.from].visit + 1
      ready = plan.jobs.done(visit - 1, latest[move.from].tick)
      tick = max(ready, latest[move.to].tick) + 1
      latest[move.from].tick = tick
      latest[move.to] = Latest { visit, tick }
      arrivals.prefetch(Int(visit) + 16)
      arrivals.set(visit, tick)
    }
  }

  arrivals
}

// A cell's latest visit, and the tick of the last move into or out of it.
data Latest { visit: VisitId = 0, tick: Int = 0 }

pub fn Delays.new(board: Board, decisions: [Decision], take on_time: Ticks) -> Delays {
  var by_leader = List.filled_by(decisions.size, index => {
    Lead { visit: decisions[index].swap.leader, decision: u32(index) }
  })

  by_leader.sort_by_int(lead => lead.visit)
  Delays { board, on_time, decisions, by_leader }
}

// Returns the swap that gave `ahead` its turn before `visit`, or none if the plan did. Two turns
// are never swapped back, since the leader enters the stretch at once.
fn Delays.swap_of(self, ahead: VisitId, visit: VisitId) -> Decision? {
  if @on_time.at(ahead) < @on_time.at(visit) { return none }
  for lead in reverse @by_leader[..@by_leader.partition_point(lead => lead.visit <= ahead)] {
    swap = @decisions[lead.decision].swap
    if ahead < swap.leader_exit() and swap.visits(ahead - swap.leader).1 == visit {
      return @decisions[lead.decision]
    }
  }

  panic("only a swap changes the order of turns")
}

// Returns the first of the swaps that let `visit` begin, which was with the turn just ahead of it.
fn Delays.swap_for(self, visit: VisitId) -> Decision {
  lead = @by_leader[@by_leader.partition_point(lead => lead.visit < visit)]
  if lead.visit != visit { panic("a wait ends with the turn ahead or with a swap") }
  @decisions[lead.decision]
}

// This is negative if a swap has let the shuttle get there early.
pub fn Delays.lateness(self, visit: VisitId) -> Int {
  @board.arrivals.at(visit) - @on_time.at(visit)
}

// Returns why `end` began late.
pub fn Delays.trace(self, end: VisitId) -> Trace {
  require @lateness(end) > 0

  Trace.of(@links_to(end), @lateness(end))
}

// Returns when a job ends in a run with no stalls.
pub fn Delays.on_time_end(self, job: Job) -> Int { job.end(@on_time.at(job.visit)) }

// Returns why a job ended later than in a run with no stalls, or none if it didn't.
pub fn Delays.job_trace(self, job: Job) -> Trace? {
  delay = @board.job_end(job) - @on_time_end(job)
  if delay <= 0 { return none }
  var links = @links_to(job.visit)
  stall = @board.stalls.at(job.visit)
  if stall > 0 {
    links.insert(0, Link { visit: job.visit + 1, reason: :stalled, ticks: stall })
  }

  Trace.of(links, delay)
}

// Returns no links unless `end` began late.
fn Delays.links_to(self, end: VisitId) -> List<Link> {
  var links = List<Link>(), point = Point { visit: end, tick: @board.arrivals.at(end) }
  while point.tick > @on_time.at(point.visit) {
    @on_time.prefetch(Int(point.visit) - 32)
    @board.arrivals.prefetch(Int(point.visit) - 32)
    (earlier, link) = @cause_of(point)
    if link is some(Link { visit, reason: :gave_way(decision), .. }) {
      since = max(decision.tick, @board.done_at(visit - 1))
      meanwhile = @links_since(since, earlier)
      ticks = point.departure() - since - meanwhile.sum(other => other.ticks)
      links.push(Link { visit, reason: :gave_way(decision), ticks })
      links.append(meanwhile)
      point = Point { visit, tick: since + 1 }
    } else {
      if link is some(found) { links.push(found) }
      point = earlier
    }
  }

  links
}

// Returns what led up to `end` from tick `since` on. Only the stalls have ticks.
fn Delays.links_since(self, since: Int, end: Point) -> List<Link> {
  var links = List<Link>(), point = end
  while point.departure() > since and not @has_awaited_ready(point) {
    (earlier, link) = @cause_of(point)
    if link is some(Link { visit, reason: :stalled, ticks }) {
      part = ticks - max(since - earlier.tick, 0)
      if part > 0 { links.push(Link { visit, reason: :stalled, ticks: part }) }
    } else if link is some(found) {
      links.push(found)
    }

    point = earlier
  }

  links
}

// Whether the shuttle was last kept by a job that had to wait for READY.
fn Delays.has_awaited_ready(self, point: Point) -> Bool {
  job = @board.plan.jobs.at(point.visit - 1) else return false
  @board.stall_end(job.visit) < min(point.departure(), job.ready else 0)
    and point.departure() <= @board.job_end(job)
}

// Returns the point that led to this one, and what came between them.
inline fn Delays.cause_of(self, point: Point) -> (Point, Link?) {
  visit = point.visit
  arrival = Point { visit: visit - 1, tick: @board.arrivals.at(visit - 1) }
  stayed = point.departure() - arrival.tick
  if stayed == 0 { return (arrival, none) }
  if point.departure() <= @board.done_at(visit - 1) {
    ticks = min(stayed, @board.stalls.at(visit - 1))
    if ticks == 0 { return (arrival, none) }
    return (arrival, Link { visit, reason: :stalled, ticks })
  }

  (ahead, reason) = @awaited_until(point.departure(), visit)
  (@on_its_way_out(ahead, point.departure()), Link { visit, reason })
}

// Returns a turn that kept a shuttle from setting off for `visit` before `tick`.
fn Delays.awaited_until(self, tick: Int, visit: VisitId) -> (VisitId, Reason) {
  var turn = visit
  while @board.turns.ahead_of(turn) is some(ahead) and @board.arrivals.at(ahead + 1) >= tick {
    decision = @swap_of(ahead, visit) else return (ahead, :waited(ahead))
    if decision.tick < tick { return (ahead, :gave_way(decision)) }
    turn = ahead  // That one wasn't ahead of it yet.
  }

  decision = @swap_for(visit)
  (decision.swap.yielder, :waited_for_swap(decision))
}

// Returns how far a shuttle had got by `tick`, given that it hadn't ended `turn` any earlier.
fn Delays.on_its_way_out(self, turn: VisitId, tick: Int) -> Point {
  if @board.arrivals.at(turn + 1) == tick { return Point { visit: turn + 1, tick } }
  first = @board.plan.route_of(turn).first
  steps =
    Int(turn + 1 - first).partition_point(step => @board.arrivals.at(first + u32(step)) < tick)
  visit = first + u32(steps)
  Point { visit, tick: min(@board.arrivals.at(visit), tick + 1) }
}
