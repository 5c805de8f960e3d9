import random
import ./fleet { Outcome }
import ./runs { expect_plain_run }
import ./samples { Heavy, Traffic }

fn supervise(edit board: Board, seed: u32 = 0) -> List<Decision> {
  var supervisor = Supervisor.new(board), rng = random.new(seed)
  loop {
    samples.drive_at_random(edit board, edit rng)
    if supervisor.free_one(edit board) is none { return supervisor.decisions }
  }
}

// Returns a run's swaps, having compared the whole run with the plain version's.
fn checked_swaps(board: Board, patience: u32, seed: u32 = 0) -> List<Decision> {
  var driven = copy board
  decisions = supervise(edit driven, seed)
  expect_plain_run(board, patience, Outcome { board: driven, decisions })
  decisions
}

test "a waiting shuttle gets the turn once the stall has outlasted the supervisor's patience" {
  var board = samples.board(samples.crossing, [(0, 10)], patience: 3)
  expect supervise(edit board)
    == [Decision { tick: 3, swap: Swap { leader: 4, yielder: 1 }, stall: 0 }]
  expect samples.arrivals(board) == [0, 11, 12, 0, 4, 5]
}

test "no turn is swapped for a short stall, or one in the crossing" {
  var board = samples.board(samples.crossing, [each((0, 3), (1, 10))], patience: 3)
  expect supervise(edit board).is_empty()
}

test "a shuttle gets no turn until its own stall is over" {
  // Both shuttles stall short of the crossing, and bo's stall ends first.
  var board = samples.board(samples.crossing, [(0, 10), (3, 6)], patience: 3)
  expect supervise(edit board).map(decision => decision.tick) == [6]
}

test "after a swap, a shuttle waits for one whose thread has already run ahead" {
  // b follows x into 0,0, which a's turns at 1,0 and 1,1 imply. When b goes before a at tick 1,
  // x's thread has finished, though x leaves 0,0 only at tick 7.
  text = """
    x: -6,0 -5,0 -4,0 -3,0 -2,0 -1,0 0,0 1,0 2,0
    a: 1,-1 1,0@9 1,1 1,2
    b: 2,1 1,1@12 0,1 0,0
    """
  var board = samples.board(text, [(9, 20)], patience: 1)
  expect supervise(edit board).size == 1
  expect samples.arrivals(board)[13..] == [0, 2, 3, 8]
}

type Patience = u32 where it <= 4

test "swaps and arrivals are those of a run on one clock" (traffic: Traffic, patience: Patience) {
  board = traffic.board(patience, has_jobs: each(false, true))
  _ = checked_swaps(board, patience, traffic.seed)
}

test "in heavy traffic, swaps and arrivals are those of a run on one clock" {
  (kind, too_few) = each((Heavy.moves_only, 300), (Heavy.with_jobs, 150), (Heavy.with_lifts, 20))
  var swap_count = 0
  for seed in u32(0)..45 {
    board = kind.board(seed, seed % 3)
    swaps = checked_swaps(board, seed % 3, seed).map(decision => decision.swap)

    // With lifts, only a swap that lets a shuttle leave first counts.
    swap_count += swaps.count(
      swap => kind is not :with_lifts or board.plan.cell_of(swap.leader_exit()) is :out(_)
    )
  }

  expect swap_count > too_few
}

test "shuttles pass several at once as in a run on one clock" (seed: u32, patience: Patience) {
  board = samples.frosty_board(samples.shared_lanes(seed), seed, patience)
  _ = checked_swaps(board, patience, seed)
}

// A search of 100,000 plans found these. In the first, a swap makes another possible for a shuttle
// that has waited since earlier. In the rest, a request that was refused is allowed later.
test "one swap can make way for another" {
  seed: u32 = each(65, 3126, 4041, 7804)
  text = samples.text_of(samples.random_walks(seed, 6 + seed % 4, 7, 14, 16, is_careful: true))
  _ = checked_swaps(samples.frosty_board(text, seed, seed % 3), seed % 3, seed)
}

test "a swap that would have closed a circle is made once another has broken it" {
  // c can't pass b while it has to follow d out of 3,2, since d waits for a, and a for b.
  text = """
    a: 1,1 2,1@4 3,1 4,1
    b: 2,1 2,2 2,3
    c: 1,2 2,2@8 3,2@10
    d: 3,2 3,1@8 3,0
    """
  expect checked_swaps(samples.board(text, [(4, 25)], patience: 1), 1).size == 2
}

test "a shuttle that has given way to one can then be passed by another" {
  // a can't pass b in 0,1 and 1,1 until c, whose turn is between theirs, has gone first.
  text = """
    a: 0,2 0,1@7 1,1@11 1,2@14
    b: 2,1 1,1@3 0,1 0,0@6
    c: 1,2 1,1@7 1,0
    """
  expect checked_swaps(samples.board(text, [(4, 8)], patience: 2), 2).size == 2
}

test "a shuttle that passes two others passes each for its own stall" {
  // c passes b for the whole aisle at tick 2, whether or not a has stalled at its mouth.
  var board = samples.board(samples.busy_aisle, [(0, 3), (3, 4)], patience: 2)
  expect supervise(edit board).map(decision => (decision.swap.yielder, decision.stall))
    == [(6, 3), (1, 0)]
}

fn swap_ticks(text: Str, stalls: [(Int, Int)]) -> List<Int> {
  checked_swaps(samples.board(text, stalls, patience: 2), 2).map(decision => decision.tick)
}

test "nobody loses a turn for working or for awaiting READY" {
  text = "ann: 0,1{each("+20", ">20")} 1,1 2,1\nbo: 1,0 1,1@30 1,2"
  expect swap_ticks(text, [(0, each(0, 2))]).is_empty()
}

test "a stall before a job counts only while it lasts" {
  text = "ann: 0,1{each("+20", ">20")} 1,1 2,1\nbo: 1,0 1,1@30 1,2"
  expect swap_ticks(text, [(0, 6), (3, 5)]) == [5]
  expect swap_ticks(text, [(0, 6), (3, 6)]).is_empty()
}

test "until its job ends, a shuttle passes nobody" {
  text = "ann: 0,1 1,1 2,1\nbo: 1,0{each("+7", ">7")} 1,1 1,2"
  expect swap_ticks(text, [(0, 20)]) == [7]
}

test "until its job ends, a shuttle isn't stuck in line" {
  text = "a: -1,0 -1,1\nb: -2,0{each("+7", ">7")} -1,0 0,0 1,0\nc: 0,-1 0,0@20 0,1"
  expect swap_ticks(text, [(0, 20)]) == [7]
  expect swap_ticks(text, [(0, 7)]).is_empty()
}
