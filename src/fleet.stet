// Gives each shuttle a thread of its own, which sleeps until a counter that it waits for is raised.
import cores
import tasks
import ./board { Board, free_count_is_right }
import ./plan { ShuttleId }
import ./supervisor { Decision, Supervisor }

// A shuttle's thread is a task, and this many of the system's threads carry them. Any number up to
// 256 gives the same run, but a leg takes far less time than waking another processor does.
const default_carriers = 1

// A finished run.
pub data Outcome { board: Board, decisions: List<Decision> }

locked port Counters = SharedRun { drive_on, take_outcome }

type SharedRun { board: Board, supervisor: Supervisor }
  claim @supervisor.minds(@board)

// Drives a shuttle as far as it can go, and returns whether it has finished. The caller has to wake
// those in `freed`. Don't wake them here. One can take the CPU from the thread that holds the lock,
// and hundreds then pile up on it, which has made a run take minutes.
fn SharedRun.drive_on(edit self, shuttle: ShuttleId, edit freed: List<ShuttleId>) -> Bool {
  claim result == (@board.progress[shuttle] == @board.shuttles[shuttle].last)
  claim result == @board.has_driven_route(shuttle)

  // A thread only stops once its shuttle can't move, and any other that's come free is to be woken.
  claim not @board.is_free(shuttle)
  claim every other: ShuttleId {
    if @board.is_free(other) { (old @board).is_free(other) or freed.has(other) }
  }

  // It leaves some shuttle free to carry the run on, unless they have all finished.
  claim @board.progress == @board.plan.ends
    or any other in 0..@board.progress.size { @board.is_free(other) }

  // A thread moves no shuttle but its own, and changes neither the plan nor a swap's record.
  claim identical(@board.plan, old @board.plan)
    and (old @supervisor.decisions).is_prefix_of(@supervisor.decisions)
  claim @board.progress == (old @board.progress).with_item_at(shuttle, @board.progress[shuttle])

  loop {
    invariant every other: ShuttleId {
      if other != shuttle and @board.is_free(other) {
        (old @board).is_free(other) or freed.has(other)
      }
    }

    while @board.next_leg(shuttle) is some(end) { @board.drive_leg(shuttle, end, edit freed) }

    proof free_count_is_right(@board)

    // The supervisor works on the thread of the last shuttle to stop.
    if @board.free_count > 0 { break }
    next = @supervisor.free_one(edit @board) else break
    if next != shuttle {
      freed.push(next)
      break
    }
  }

  for other in freed { @board.prefetch(other) }
  @board.state(shuttle) is :finished
}

fn SharedRun.take_outcome(edit self) -> Outcome {
  claim identical(result.board, old @board) and result.decisions == old @supervisor.decisions

  Outcome { board: replace(edit @board, Board.empty()), decisions: @supervisor.decisions }
}

pub fn run(take board: Board, carriers: Int = default_carriers) -> Outcome {
  require 1 <= carriers <= 256
  proved require every shuttle in 0..board.progress.size {
    board.is_free(shuttle) or board.has_just_stopped(shuttle)
  }

  claim every shuttle in 0..result.board.progress.size { result.board.has_driven_route(shuttle) }

  // That would be true of the empty board that's left behind, too.
  claim SharedRun.take_outcome.calls.size == 1
  claim every SharedRun.take_outcome returned taken { identical(taken, result) }

  shuttle_count = board.progress.size
  bells = Bells { by_shuttle: List.filled_by(shuttle_count, _ => tasks.Notify.new()) }
  outcome = with Counters = SharedRun { supervisor: Supervisor.new(board), board } {
    cores.each(carriers, carrier => {
      tasks.each_index((shuttle_count - carrier).ceil_div(carriers), index => {
        drive(u32(carrier + index * carriers), bells)
      })
    })

    Counters.take_outcome()
  }

  if outcome.board.progress != outcome.board.plan.ends { panic("a shuttle had no thread") }
  outcome
}

// Each thread sleeps on a bell of its own, so a signal wakes one at most.
type Bells { by_shuttle: List<tasks.Notify> }

fn Bells.ring(self, shuttle: ShuttleId) { @by_shuttle[shuttle].wake_one() }

fn Bells.ring_all(self, shuttles: [ShuttleId]) {
  claim every shuttle in shuttles { Bells.ring(shuttle: shuttle) called }

  for shuttle in shuttles { @ring(shuttle) }
}

fn Bells.sleep(self, shuttle: ShuttleId) {
  if @by_shuttle[shuttle].wait() is not :woke { panic("nothing cancels a run") }
}

spec fn has_rung_for_all_freed() -> Bool {
  after Counters.drive_on(_, freed) returned _ { Bells.ring_all(shuttles: freed) called }
}

// A shuttle's thread.
fn drive(shuttle: ShuttleId, bells: Bells) uses Counters, tasks {
  // It drives only its own shuttle, and ends only once that has finished.
  claim before Counters.drive_on(driven, _) { driven == shuttle }
  claim last Counters.drive_on(shuttle, _) returned true

  // It wakes each shuttle that it has set free, before it sleeps or ends.
  claim before Bells.sleep(_, _) { has_rung_for_all_freed() }
  claim has_rung_for_all_freed()

  // A ring isn't missed if there's no other wait between looking at the counters and sleeping. So
  // the thread waits for nothing but its own bell, and looks again before each sleep.
  claim never uses tasks except [Bells.ring, Bells.sleep]
  claim before Bells.sleep(_, sleeper) {
    sleeper == shuttle
      and last Counters.drive_on(shuttle, _) returned false
      and after Bells.sleep(_, _) returned _ { Counters.drive_on called }
  }

  var freed = List<ShuttleId>()
  loop {
    has_finished = Counters.drive_on(shuttle, edit freed)
    bells.ring_all(freed)
    freed.clear()
    if has_finished { return }
    bells.sleep(shuttle)
  }
}
