// Gives each shuttle a thread of its own, which sleeps until a counter that it waits for is raised.
import cores
import tasks
import ./board { Board }
import ./floor { Floor }
import ./plan { Plan, ShuttleId, VisitId }
import ./supervisor { Decision, Supervisor }

// A shuttle's thread is a task, and this many of the system's threads carry them. Any number up to
// 256 gives the same run, but a leg takes far less time than waking another processor does.
const default_carriers = 1

// A finished run.
pub data Outcome { board: Board, decisions: List<Decision> }

// A shuttle calls this only between legs.
locked port Counters = SharedRun { next_leg, finish_leg, outcome }

type SharedRun { board: Board, supervisor: Supervisor }

fn SharedRun.next_leg(self, shuttle: ShuttleId) -> VisitId? { @board.next_leg(shuttle) }

// Returns the shuttle that the caller has to wake. Don't wake it here. It can take the CPU from the
// thread that holds the lock, and hundreds then pile up on it, which has made a run take minutes.
fn SharedRun.finish_leg(edit self, shuttle: ShuttleId, end: VisitId) -> ShuttleId? {
  @board.finish_leg(shuttle, end) else @supervise()
}

// The supervisor works on the thread of the last shuttle to stop.
fn SharedRun.supervise(edit self) -> ShuttleId? {
  if @board.free_count == 0 { @supervisor.free_one(edit @board) } else { none }
}

fn SharedRun.outcome(self) -> Outcome {
  Outcome { board: @board, decisions: @supervisor.decisions }
}

pub fn run(take board: Board, carriers: Int = default_carriers) -> Outcome {
  require 1 <= carriers <= 256

  plan = copy board.plan
  if plan.routes.is_empty() { return Outcome { board, decisions: [] } }
  bells = plan.routes.map(_ => tasks.Notify.new())
  var shared = SharedRun { supervisor: Supervisor.new(board), board }
  _ = shared.supervise()  // Every shuttle may be stalled from the start.
  with Counters = take shared, Floor = floor.tiles(plan) {
    cores.each(carriers, carrier => {
      tasks.each_index((bells.size - carrier).ceil_div(carriers), index => {
        drive(plan, u32(carrier + index * carriers), bells)
      })
    })

    Counters.outcome()
  }
}

fn drive(plan: Plan, shuttle: ShuttleId, bells: [tasks.Notify]) {
  // The shuttle enters exactly its planned cells, in order.
  claim Floor.enter.calls.map(call => call.args._cell)
    == range_list(plan.routes[shuttle].first, plan.routes[shuttle].last)
      .map(visit => Int(plan.visits[visit + 1].cell))

  route = plan.routes[shuttle]
  var leg_end = route.first
  for visit in route.first..route.last {
    if visit == leg_end { leg_end = wait_for_leg(shuttle, bells[shuttle]) }

    // While it moves, a shuttle is in both cells.
    Floor.enter(plan.visits[visit + 1].cell, shuttle)
    Floor.leave(plan.visits[visit].cell, shuttle)
    if visit + 1 == leg_end and Counters.finish_leg(shuttle, leg_end) is some(other) {
      bells[other].wake_one()
    }
  }
}

fn wait_for_leg(shuttle: ShuttleId, bell: tasks.Notify) -> VisitId {
  :ok(end) =
    bell.wait_for_item(() => Counters.next_leg(shuttle)) else panic("nothing cancels a run")
  end
}
