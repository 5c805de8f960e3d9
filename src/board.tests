import random
import ./plain
import ./samples { Traffic }

fn Board.freed_by(edit self, shuttle: ShuttleId, end: VisitId) -> List<ShuttleId> {
  var freed = List<ShuttleId>()
  @drive_leg(shuttle, end, edit freed)
  freed
}

test "a shuttle waits for the one ahead, however late that is" {
  var board = samples.board(samples.crossing, [(1, 1000)])
  expect board.state(1) == :waiting(Wait { giver: 0, needs: 2 })
  expect board.freed_by(0, 1).is_empty() and board.next_leg(1) is none
  expect board.freed_by(0, 2) == [1] and board.next_leg(1) == 5
  expect board.freed_by(1, 5).is_empty()
  expect samples.arrivals(board) == [0, 1, 1002, 0, 1003, 1004]
}

test "an aisle is driven in one leg" { expect samples.board(samples.aisle, []).next_leg(0) == 4 }

test "a job begins at READY or after the stall, whichever is later" {
  (stall, arrival) = each((0, 9), (4, 9), (5, 10))
  var board = samples.board("a: 0,0 1,0>5+3 2,0", [(1, stall)]), rng = random.new(1)
  samples.drive_at_random(edit board, edit rng)
  expect samples.arrivals(board) == [0, 1, arrival]
}

test "in any order, shuttles keep apart and arrive as in the plain version" (traffic: Traffic) {
  var board = traffic.board(has_jobs: each(false, true)), rng = random.new(traffic.seed)
  samples.drive_at_random(edit board, edit rng)
  expect board.progress == board.plan.ends
  expect samples.arrivals(board) == plain.run(board.plan, samples.stall_ticks(board)).arrivals
  expect board.signal_count == samples.handoffs(board.plan).count()
}
