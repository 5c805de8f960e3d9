import ./runs { expect_plain_run }
import ./samples { Traffic }

test "threads arrive as in the plain version" (traffic: Traffic, has_swaps: Bool) {
  patience: u32? = if has_swaps { 1 } else { none }
  board = traffic.board(patience, has_jobs: each(false, true))
  expect_plain_run(board, patience, run(board, each(1, traffic.shuttles)))
}

test "a run is the same however the threads take turns, on any number of carriers" {
  patience: u32? = each(none, 1)
  walks = samples.random_walks(2, 4, 4, 5, 12, is_careful: true)
  text = each(samples.text_of(walks), samples.text_with_jobs(walks, 1))
  board = samples.frosty_board(text, 1, patience)
  carriers = each(1, 3, 5)
  outcome = simulate(only: [], () => run(board, carriers))
  expect_plain_run(board, patience, outcome)
}

test "however the threads take turns, an ordering that a swap brings back is honored" {
  // a stalls in 1,1, so b crosses 2,1 first, and c no longer learns from b that a has left.
  board = samples.board(samples.through_a_third, [(1, 20)], patience: 1)
  outcome = simulate(only: [], () => run(board, 3))
  expect_plain_run(board, 1, outcome)
  expect outcome.decisions.size == 1
}
