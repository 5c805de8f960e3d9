// Traces each shuttle's delay to the stalls that caused it.
//
// A shuttle is late by how much later it arrives than in a run with no stalls. Each move began when
// the last thing that it needed had happened, and a trace follows those back from the shuttle's
// last move to one that was on time.
import ./board { Board }
import ./plan { Plan, VisitId }
import ./schedule { Schedule }
import ./supervisor { Decision }
import ./turns { Swap }

// One reason why `visit` began late. It added `ticks` to the delay.
pub data Link { visit: VisitId, reason: Reason, ticks: Int }

// The links, latest first, add up to the delay plus the ticks that were made up on the way, as
// where a shuttle would have had to wait anyway.
pub data Trace { links: List<Link>, made_up: Int }

pub type Reason =
  | stalled          // in the visit before
  | waited(VisitId)  // for this visit to end, which only passes a delay on
  | gave_way(Decision)
  | waited_for_swap(Decision)

pub type Delays {
  board: read Board,
  pub readonly on_time: List<u32>,  // each visit's tick in a run with no stalls
  decisions: [Decision],
  by_leader: List<Lead>,  // sorted, and for one visit in the order that they were made
}

// The visit that a swap let begin, and the swap's position among the decisions.
data Lead { visit: VisitId, decision: u32 }

// Returns the tick at which each visit begins if nothing stalls.
pub fn on_time_arrivals(plan: Plan, schedule: Schedule) -> List<u32> {
  var arrivals = List<u32>.filled(plan.visits.size, 0)
  var latest = List.filled_by(plan.cells.size, _ => Latest {})
  for route in plan.routes { latest[plan.visits[route.first]].visit = route.first }
  for batch in 0..schedule.batch_count() {
    for move in schedule.batch(batch) {
      visit = latest[move.from].visit + 1
      tick = max(latest[move.from].tick, latest[move.to].tick) + 1
      latest[move.from].tick = tick
      latest[move.to] = Latest { visit, tick }
      arrivals.prefetch(Int(visit) + 16)
      arrivals[visit] = tick
    }
  }

  arrivals
}

// A cell's latest visit, and the tick of the last move into or out of it.
data Latest { visit: VisitId = 0, tick: u32 = 0 }

pub fn Delays.new(board: Board, decisions: [Decision], take on_time: List<u32>) -> Delays {
  var by_leader = List.filled_by(decisions.size, index => {
    Lead { visit: decisions[index].swap.leader, decision: u32(index) }
  })

  by_leader.sort_by_int(lead => lead.visit)
  Delays { board, on_time, decisions, by_leader }
}

// Returns the latest swap that `matches`, of those whose leader set off for `visit` or before it.
inline fn Delays.find_swap(self, visit: VisitId, matches: fn(Swap) -> Bool) -> Decision? {
  leads = @by_leader[..@by_leader.partition_point(lead => lead.visit <= visit)]
  @decisions[(try leads.last_where(lead => matches(@decisions[lead.decision].swap))).decision]
}

// This is negative if a swap has let the shuttle get there early.
pub fn Delays.lateness(self, visit: VisitId) -> Int { @board.arrivals.at(visit) - @on_time[visit] }

// Returns why `end` began late.
pub fn Delays.trace(self, end: VisitId) -> Trace {
  require @lateness(end) > 0

  var links = List<Link>(), visit = end
  while @lateness(visit) > 0 {
    @on_time.prefetch(Int(visit) - 32)
    @board.arrivals.prefetch(Int(visit) - 32)
    (earlier, link) = @cause_of(visit)
    if link is some(found) { links.push(found) }
    visit = earlier
  }

  Trace { links, made_up: links.sum(link => link.ticks) - @lateness(end) }
}

// Returns the last visit that had to begin before this one could, and what came between them.
fn Delays.cause_of(self, visit: VisitId) -> (VisitId, Link?) {
  departure = @board.arrivals.at(visit) - 1
  stayed = departure - @board.arrivals.at(visit - 1)
  if stayed == 0 { return (visit - 1, none) }
  if stayed == @board.stalls.at(visit - 1) {
    return (visit - 1, Link { visit, reason: :stalled, ticks: stayed })
  }

  if @board.turns.ahead_of(visit) is some(ahead) and departure == @board.arrivals.at(ahead + 1) {
    ticks = @lateness(visit) - @lateness(ahead + 1)
    if ticks <= 0 {
      return (ahead + 1, Link { visit, reason: :waited(ahead), ticks: 0 })
    }

    decision = @find_swap(
      ahead,
      swap => ahead < swap.leader_exit() and swap.visits(ahead - swap.leader).1 == visit,
    ) else panic("only a swapped turn adds to a delay")
    return (ahead + 1, Link { visit, reason: :gave_way(decision), ticks })
  }

  decision = @find_swap(visit, swap => swap.leader == visit)
    else panic("nothing else keeps a shuttle waiting")
  ticks = @lateness(visit) - @lateness(visit - 1)
  (
    visit - 1,
    if ticks > 0 { Link { visit, reason: :waited_for_swap(decision), ticks } } else { none },
  )
}
