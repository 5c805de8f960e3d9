import random
import ./plain
import ./samples { Traffic }

fn supervise(edit board: Board, seed: u32 = 0) -> List<Decision> {
  var supervisor = Supervisor.new(board), rng = random.new(seed)
  loop {
    samples.drive_at_random(edit board, edit rng)
    if supervisor.free_one(edit board) is none { return supervisor.decisions }
  }
}

test "a waiting shuttle gets the turn once the stall has outlasted the supervisor's patience" {
  var board = samples.board(samples.crossing, [(0, 10)], patience: 3)
  expect supervise(edit board)
    == [Decision { tick: 3, swap: Swap { leader: 4, yielder: 1 }, stall: 0 }]
  expect board.arrivals == [0, 11, 12, 0, 4, 5]
}

test "no turn is swapped for a short stall, or one in the crossing" {
  var board = samples.board(samples.crossing, [each((0, 3), (1, 10))], patience: 3)
  expect supervise(edit board).is_empty()
}

test "a shuttle gets no turn until its own stall is over" {
  // Both shuttles stall short of the crossing, and bo's stall ends first.
  var board = samples.board(samples.crossing, [(0, 10), (3, 6)], patience: 3)
  expect supervise(edit board).map(decision => decision.tick) == [6]
}

fn expect_plain_run(take board: Board, patience: u32, seed: u32) -> Int {
  expected = plain.run(board.plan, board.stalls, patience)
  decisions = supervise(edit board, seed)
  expect board.arrivals == expected.arrivals
  expect decisions.map(decision => decision.tick) == expected.swap_ticks
  decisions.size
}

type Patience = u32 where it <= 4

test "swaps and arrivals are those of a run on one clock" (traffic: Traffic, patience: Patience) {
  _ = expect_plain_run(traffic.board(patience), patience, traffic.seed)
}

test "that holds in heavy traffic, with many swaps" {
  var swap_count = 0
  for seed in u32(0)..45 {
    text = samples.text_of(samples.random_walks(seed, 8, 8, 18, 20, is_careful: true))
    swap_count += expect_plain_run(samples.frosty_board(text, seed, seed % 3), seed % 3, seed)
  }

  expect swap_count > 300
}
