import ./plain
import ./samples { Traffic }

fn expect_plain_run(board: Board, finished: Board) {
  expect finished.progress == board.plan.ends()
  expect finished.arrivals == plain.run(board.plan, board.stalls).arrivals
}

test "threads arrive as in the plain version" (traffic: Traffic) {
  board = traffic.board()
  expect_plain_run(board, run(board))
}

test "however the threads take turns, and if shuttles share them" {
  walks = samples.random_walks(1, 3, 3, 4, 8, is_careful: true)
  board = samples.frosty_board(samples.text_of(walks), 1)
  threads = each(3, 4)
  expect_plain_run(board, simulate(only: [], () => run(board, threads)))
}
