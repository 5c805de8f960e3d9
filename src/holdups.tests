import ./samples

// a stalls at the head of a line, in which c has a job until tick 7.
const line = "a: 3,0 4,0\nb: 2,0 3,0\nc: 1,0+7 2,0\nd: 0,0 1,0@9"

test "a shuttle is held up once all ahead of it are ready, whoever was asked about first" {
  board = samples.board(line, [(0, 20)], patience: 2)
  var holdups = Holdups.new(4)
  _ = holdups.of(board, u32(each(0..4)))
  for shuttle, tick in [2, 2, 7, 7] {
    expect holdups.of(board, u32(shuttle)) == Holdup { tick, stall: 0 }
  }
}

test "what's forgotten is found afresh" {
  var holdups = Holdups.new(4)
  _ = holdups.of(samples.board(line, [(0, 20)], patience: 2), 3)
  holdups.forget()
  board = samples.board(line, [(0, 20), (2, 20)], patience: 9)
  expect holdups.of(board, 3) == Holdup { tick: 9, stall: 2 }
}
