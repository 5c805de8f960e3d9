// Runs each shuttle on a thread of its own.
import cores
import tasks
import ./board { Board }
import ./floor { Floor }
import ./plan { Plan, ShuttleId, VisitId }

// The runtime allows no more than this. In a larger fleet, some shuttles share a thread.
const max_threads = 256

// A shuttle calls this only between legs.
locked port Counters = SharedBoard { next_leg, finish_leg, snapshot }

// Each shuttle sleeps on its own bell, so a signal wakes one thread at most.
type SharedBoard { board: Board, bells: List<tasks.Notify> }

fn SharedBoard.next_leg(self, shuttle: ShuttleId) -> VisitId? { @board.next_leg(shuttle) }

fn SharedBoard.finish_leg(edit self, shuttle: ShuttleId, end: VisitId) {
  if @board.finish_leg(shuttle, end) is some(taker) { @bells[taker].wake_all() }
}

fn SharedBoard.snapshot(self) -> Board { @board }

// Returns the board once every shuttle has parked.
pub fn run(take board: Board, threads: Int = max_threads) -> Board {
  require 1 <= threads <= max_threads

  plan = copy board.plan
  if plan.routes.is_empty() { return board }
  bells = plan.routes.map(_ => tasks.Notify.new())
  with Counters = SharedBoard { board, bells }, Floor = floor.tiles(plan) {
    cores.each(min(threads, bells.size), thread => {
      tasks.each_index((bells.size - thread).ceil_div(threads), turn => {
        shuttle = u32(thread + turn * threads)
        drive(plan, shuttle, bells[shuttle])
      })
    })

    Counters.snapshot()
  }
}

fn drive(plan: Plan, shuttle: ShuttleId, bell: tasks.Notify) {
  route = plan.routes[shuttle]
  var leg_end = route.first
  for visit in route.first..route.last {
    if visit == leg_end { leg_end = wait_for_leg(shuttle, bell) }

    // While it moves, a shuttle is in both cells.
    Floor.enter(plan.visits[visit + 1].cell, shuttle)
    Floor.leave(plan.visits[visit].cell, shuttle)
    if visit + 1 == leg_end { Counters.finish_leg(shuttle, leg_end) }
  }
}

fn wait_for_leg(shuttle: ShuttleId, bell: tasks.Notify) -> VisitId {
  :ok(end) =
    bell.wait_for_item(() => Counters.next_leg(shuttle)) else panic("nothing cancels a run")
  end
}
