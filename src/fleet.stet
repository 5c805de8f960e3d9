// Runs each shuttle on a thread of its own, and the supervisor on another.
import cores
import tasks
import ./board { Board }
import ./floor { Floor }
import ./plan { Plan, ShuttleId, VisitId }
import ./supervisor { Decision, Supervisor }

// The runtime allows 256 threads. In a larger fleet, some shuttles share one.
const max_shuttle_threads = 255

// A finished run.
pub data Outcome { board: Board, decisions: List<Decision> }

// A shuttle calls this only between legs.
locked port Counters = SharedRun { next_leg, finish_leg, is_at_standstill, supervise, outcome }

// Each thread sleeps on its own bell, so a signal wakes one thread at most. Don't ring one in these
// methods. The woken thread can take the CPU from the one that holds the lock, and hundreds then
// pile up on it, which has made a run of one second take minutes.
type SharedRun {
  board: Board,
  supervisor: Supervisor,
  bells: List<tasks.Notify>,
  supervisor_bell: tasks.Notify,
}

fn SharedRun.next_leg(self, shuttle: ShuttleId) -> VisitId? { @board.next_leg(shuttle) }

// Returns the bell that the caller has to ring.
fn SharedRun.finish_leg(edit self, shuttle: ShuttleId, end: VisitId) -> tasks.Notify? {
  if @board.finish_leg(shuttle, end) is some(taker) { return @bells[taker] }
  if @is_at_standstill() { @supervisor_bell } else { none }
}

fn SharedRun.is_at_standstill(self) -> Bool { @board.free_count == 0 }

// Returns the bell of the shuttle that's now free, or none once they have all parked.
fn SharedRun.supervise(edit self) -> tasks.Notify? { @bells[try @supervisor.free_one(edit @board)] }

fn SharedRun.outcome(self) -> Outcome {
  Outcome { board: @board, decisions: @supervisor.decisions }
}

pub fn run(take board: Board, max_threads: Int = max_shuttle_threads) -> Outcome {
  require 1 <= max_threads <= max_shuttle_threads

  plan = copy board.plan
  if plan.routes.is_empty() { return Outcome { board, decisions: [] } }
  bells = plan.routes.map(_ => tasks.Notify.new())
  supervisor_bell = tasks.Notify.new()
  threads = min(max_threads, bells.size)
  shared = SharedRun { supervisor: Supervisor.new(board), board, bells, supervisor_bell }
  with Counters = shared, Floor = floor.tiles(plan) {
    cores.each(threads + 1, thread => {
      if thread == threads { return supervise(supervisor_bell) }
      tasks.each_index((bells.size - thread).ceil_div(threads), index => {
        shuttle = u32(thread + index * threads)
        drive(plan, shuttle, bells[shuttle])
      })
    })

    Counters.outcome()
  }
}

fn supervise(bell: tasks.Notify) {
  loop {
    if not bell.wait_until(forever, () => Counters.is_at_standstill()) {
      panic("nothing cancels a run")
    }

    shuttle_bell = Counters.supervise() else return
    shuttle_bell.wake_all()
  }
}

fn drive(plan: Plan, shuttle: ShuttleId, bell: tasks.Notify) {
  // The shuttle enters exactly its planned cells, in order.
  claim Floor.enter.calls.map(call => call.args._cell)
    == range_list(plan.routes[shuttle].first, plan.routes[shuttle].last)
      .map(visit => Int(plan.visits[visit + 1].cell))

  route = plan.routes[shuttle]
  var leg_end = route.first
  for visit in route.first..route.last {
    if visit == leg_end { leg_end = wait_for_leg(shuttle, bell) }

    // While it moves, a shuttle is in both cells.
    Floor.enter(plan.visits[visit + 1].cell, shuttle)
    Floor.leave(plan.visits[visit].cell, shuttle)
    if visit + 1 == leg_end and Counters.finish_leg(shuttle, leg_end) is some(other) {
      other.wake_all()
    }
  }
}

fn wait_for_leg(shuttle: ShuttleId, bell: tasks.Notify) -> VisitId {
  :ok(end) =
    bell.wait_for_item(() => Counters.next_leg(shuttle)) else panic("nothing cancels a run")
  end
}
