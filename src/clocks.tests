import ./samples

test "byte counters find what full ones do, unless they give up" {
  var finished = 0, abandoned = 0
  for seed in u32(0)..14 {
    // On the larger floors, some cells are left alone for hundreds of ticks.
    side = 8 + 3 * seed
    plan =
      Plan.parse(samples.text_of(samples.random_walks(seed, side, side, 18, 600, is_careful: true)))
    moves = Schedule.of(plan).moves
    var narrow = List<u8>.filled(moves.size.ceil_div(8), 0), wide = copy narrow
    for routes in plan.routes.chunks(wide_lanes) { wide_pass(plan, moves, routes, edit wide) }
    if narrow_pass(plan, moves, plan.routes, edit narrow) {
      expect narrow == wide
      finished += 1
    } else {
      for index, word in narrow { expect (word & ~wide[index]) == 0 }
      abandoned += 1
    }
  }

  expect finished > 2 and abandoned > 2
}

test "a pass that may cut its counters back no more gives up, and full ones find the handoff" {
  // a never comes back to a cell, so there are too many cells for its moves to pay for the cuts.
  var text = ""
  for other in 0..wide_lanes { text.add("s{other}: {other},8\n") }
  text.add("a: {List.filled_by(1000, x => "{x},0").join(" ")}\nb: 990,1 990,0@2000")
  plan = Plan.parse(text)
  moves = Schedule.of(plan).moves
  var news = List<u8>.filled(moves.size.ceil_div(8), 0)
  expect not narrow_pass(plan, moves, plan.routes, edit news)
  expect samples.handoffs(plan).count() == 1
}
