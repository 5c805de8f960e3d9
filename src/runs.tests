// Compares a finished run with the plain version's, whether threads drove it or a test did.
import ./board { Board }
import ./fleet { Outcome }
import ./plain
import ./plan { VisitId }
import ./samples
import ./supervisor { Decision }

// `board` is as it was before the run.
pub fn expect_plain_run(board: Board, patience: u32?, outcome: Outcome) {
  expected = plain.run(board.plan, samples.stall_ticks(board), patience)
  expect outcome.board.progress == board.plan.ends
  expect samples.arrivals(outcome.board) == expected.arrivals
  expect outcome.board.signal_count == expected.signal_count

  decisions = outcome.decisions
  expect decisions.map(decision => decision.tick) == expected.swap_ticks
  expect decisions.map(decision => Int(decision.stall)) == expected.swap_stalls
  expect decisions.map(decision => samples.pairs_of(decision.swap)) == expected.swap_stretches
  for decision in decisions { expect_stall_to_blame(outcome.board, decision) }
}

// A swap's stall is going on at the time. If the yielder is stalled too, it's no other shuttle's.
fn expect_stall_to_blame(board: Board, decision: Decision) {
  expect is_stalled_at(board, decision.stall, decision.tick)
  route = board.plan.route_of(decision.swap.yielder)
  for visit in route.first..route.last {
    expect visit == decision.stall or not is_stalled_at(board, visit, decision.tick)
  }
}

fn is_stalled_at(board: Board, visit: VisitId, tick: Int) -> Bool {
  0 <= tick - board.arrivals.at(visit) < board.stalls.at(visit)
}
