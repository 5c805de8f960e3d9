import random
import ./plain
import ./samples { Traffic }

// Lets shuttles drive their legs in a random order, as threads might, until none is free. A leg is
// driven a cell at a time, and no shuttle may enter a cell that another is in.
fn drive_at_random(edit board: Board, edit rng: random.Rng) {
  var at = copy board.progress
  var legs = List.filled_by(at.size, shuttle => board.next_leg(u32(shuttle)))
  while legs.any(leg => leg is not none) {
    shuttle = u32(rng.below(at.size))
    end = legs[shuttle] else continue
    expect at.all(visit => board.plan.cell_of(visit) != board.plan.cell_of(at[shuttle] + 1))
    at[shuttle] += 1
    if at[shuttle] < end { continue }

    // As with threads, a shuttle that's waiting only looks again when it's woken.
    if board.finish_leg(shuttle, end) is some(woken) {
      expect legs[woken] is none
      legs[woken] = board.next_leg(woken)
    }

    legs[shuttle] = board.next_leg(shuttle)
  }
}

test "a shuttle waits for the one ahead, however late that is" {
  var board = samples.board(samples.crossing, [(1, 1000)])
  expect board.state(1) == :waiting(1)
  expect board.finish_leg(0, 1) is none and board.next_leg(1) is none
  expect board.finish_leg(0, 2) == 1 and board.next_leg(1) == 5
  expect board.finish_leg(1, 5) is none
  expect board.arrivals == [0, 1, 1002, 0, 1003, 1004]
}

test "an aisle is driven in one leg" { expect samples.board(samples.aisle, []).next_leg(0) == 4 }

test "in any order, shuttles keep apart and arrive as in the plain version" (traffic: Traffic) {
  var board = traffic.board(), rng = random.new(traffic.seed)
  drive_at_random(edit board, edit rng)
  expect board.progress == board.plan.ends()
  expect board.arrivals == plain.run(board.plan, board.stalls).arrivals
  expect board.signal_count == board.handoffs.count()
}
