import random
import ./plain
import ./samples { Traffic }

fn supervise(edit board: Board, seed: u32 = 0) -> List<Decision> {
  var supervisor = Supervisor.new(board), rng = random.new(seed)
  loop {
    samples.drive_at_random(edit board, edit rng)
    if supervisor.free_one(edit board) is none { return supervisor.decisions }
  }
}

test "a waiting shuttle gets the turn once the stall has outlasted the supervisor's patience" {
  var board = samples.board(samples.crossing, [(0, 10)], patience: 3)
  expect supervise(edit board)
    == [Decision { tick: 3, swap: Swap { leader: 4, yielder: 1 }, stall: 0 }]
  expect samples.arrivals(board) == [0, 11, 12, 0, 4, 5]
}

test "no turn is swapped for a short stall, or one in the crossing" {
  var board = samples.board(samples.crossing, [each((0, 3), (1, 10))], patience: 3)
  expect supervise(edit board).is_empty()
}

test "a shuttle gets no turn until its own stall is over" {
  // Both shuttles stall short of the crossing, and bo's stall ends first.
  var board = samples.board(samples.crossing, [(0, 10), (3, 6)], patience: 3)
  expect supervise(edit board).map(decision => decision.tick) == [6]
}

test "after a swap, a shuttle waits for one whose thread has already run ahead" {
  // b follows x into 0,0, which a's turns at 1,0 and 1,1 imply. When b goes before a at tick 1,
  // x's thread has finished, though x leaves 0,0 only at tick 7.
  text = """
    x: -6,0 -5,0 -4,0 -3,0 -2,0 -1,0 0,0 1,0 2,0
    a: 1,-1 1,0@9 1,1 1,2
    b: 2,1 1,1@12 0,1 0,0
    """
  var board = samples.board(text, [(9, 20)], patience: 1)
  expect supervise(edit board).size == 1
  expect samples.arrivals(board)[13..] == [0, 2, 3, 8]
}

// A swap's stall is going on at the time. If the yielder is stalled too, it's no other shuttle's.
fn expect_stall_to_blame(board: Board, decision: Decision) {
  expect is_stalled_at(board, decision.stall, decision.tick)
  route = board.plan.route_of(decision.swap.yielder)
  for visit in route.first..route.last {
    expect visit == decision.stall or not is_stalled_at(board, visit, decision.tick)
  }
}

fn is_stalled_at(board: Board, visit: VisitId, tick: Int) -> Bool {
  0 <= tick - board.arrivals.at(visit) < board.stalls.at(visit)
}

fn expect_plain_run(take board: Board, patience: u32, seed: u32) -> Int {
  expected = plain.run(board.plan, samples.stall_ticks(board), patience)
  decisions = supervise(edit board, seed)
  expect samples.arrivals(board) == expected.arrivals
  expect decisions.map(decision => decision.tick) == expected.swap_ticks
  for decision in decisions { expect_stall_to_blame(board, decision) }
  expect decisions.map(decision => Int(decision.stall)) == expected.swap_stalls
  expect decisions.map(decision => samples.pairs_of(decision.swap)) == expected.swap_stretches
  expect board.signal_count == expected.signal_count
  decisions.size
}

type Patience = u32 where it <= 4

test "swaps and arrivals are those of a run on one clock" (traffic: Traffic, patience: Patience) {
  board = traffic.board(patience, has_jobs: each(false, true))
  _ = expect_plain_run(board, patience, traffic.seed)
}

test "that holds in heavy traffic, with many swaps" {
  var swap_count = 0
  for seed in u32(0)..45 {
    text = samples.text_of(samples.random_walks(seed, 8, 8, 18, 20, is_careful: true))
    swap_count += expect_plain_run(samples.frosty_board(text, seed, seed % 3), seed % 3, seed)
  }

  expect swap_count > 300
}

test "and in heavy traffic with jobs" {
  var swap_count = 0
  for seed in u32(0)..45 {
    swap_count += expect_plain_run(samples.busy_board_with_jobs(seed, seed % 3), seed % 3, seed)
  }

  expect swap_count > 150
}

test "and in heavy traffic with lifts" {
  var first_to_leave = 0
  for seed in u32(0)..45 {
    var board = samples.busy_board_with_lifts(seed, seed % 3)
    _ = expect_plain_run(board, seed % 3, seed)
    decisions = supervise(edit board, seed)
    first_to_leave += decisions.count(
      made => board.plan.cell_of(made.swap.leader_exit()) is :out(_)
    )
  }

  expect first_to_leave > 20
}

test "and on shared lanes, where a shuttle passes several at once" (seed: u32, patience: Patience) {
  board = samples.frosty_board(samples.shared_lanes(seed), seed, patience)
  _ = expect_plain_run(board, patience, seed)
}

// A search of 100,000 plans found these. In the first, a swap makes another possible for a shuttle
// that has waited since earlier. In the rest, a request that was refused is allowed later.
test "one swap can make way for another" {
  seed: u32 = each(65, 3126, 4041, 7804)
  text = samples.text_of(samples.random_walks(seed, 6 + seed % 4, 7, 14, 16, is_careful: true))
  _ = expect_plain_run(samples.frosty_board(text, seed, seed % 3), seed % 3, seed)
}

test "a swap that would have closed a circle is made once another has broken it" {
  // c can't pass b while it has to follow d out of 3,2, since d waits for a, and a for b.
  text = """
    a: 1,1 2,1@4 3,1 4,1
    b: 2,1 2,2 2,3
    c: 1,2 2,2@8 3,2@10
    d: 3,2 3,1@8 3,0
    """
  expect expect_plain_run(samples.board(text, [(4, 25)], patience: 1), 1, 0) == 2
}

test "a shuttle that has given way to one can then be passed by another" {
  // a can't pass b in 0,1 and 1,1 until c, whose turn is between theirs, has gone first.
  text = """
    a: 0,2 0,1@7 1,1@11 1,2@14
    b: 2,1 1,1@3 0,1 0,0@6
    c: 1,2 1,1@7 1,0
    """
  expect expect_plain_run(samples.board(text, [(4, 8)], patience: 2), 2, 0) == 2
}

test "a shuttle that passes two others passes each for its own stall" {
  // c passes b for the whole aisle at tick 2, whether or not a has stalled at its mouth.
  var board = samples.board(samples.busy_aisle, [(0, 3), (3, 4)], patience: 2)
  expect supervise(edit board).map(decision => (decision.swap.yielder, decision.stall))
    == [(6, 3), (1, 0)]
}

fn swap_ticks(text: Str, stalls: [(Int, Int)]) -> List<Int> {
  var board = samples.board(text, stalls, patience: 2)
  _ = expect_plain_run(board, 2, 0)
  supervise(edit board).map(decision => decision.tick)
}

test "nobody loses a turn for working or for awaiting READY" {
  text = "ann: 0,1{each("+20", ">20")} 1,1 2,1\nbo: 1,0 1,1@30 1,2"
  expect swap_ticks(text, [(0, each(0, 2))]).is_empty()
}

test "a stall before a job counts only while it lasts" {
  text = "ann: 0,1{each("+20", ">20")} 1,1 2,1\nbo: 1,0 1,1@30 1,2"
  expect swap_ticks(text, [(0, 6), (3, 5)]) == [5]
  expect swap_ticks(text, [(0, 6), (3, 6)]).is_empty()
}

test "until its job ends, a shuttle passes nobody" {
  text = "ann: 0,1 1,1 2,1\nbo: 1,0{each("+7", ">7")} 1,1 1,2"
  expect swap_ticks(text, [(0, 20)]) == [7]
}

test "until its job ends, a shuttle isn't stuck in line" {
  text = "a: -1,0 -1,1\nb: -2,0{each("+7", ">7")} -1,0 0,0 1,0\nc: 0,-1 0,0@20 0,1"
  expect swap_ticks(text, [(0, 20)]) == [7]
  expect swap_ticks(text, [(0, 7)]).is_empty()
}
