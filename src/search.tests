import ./plan { Plan }
import ./samples

test "only the moves that a goal needs are found" {
  plan = Plan.parse("a: 0,1 1,1 2,1 3,1\nb: 1,0 1,1@3 1,2\nc: 5,5 5,6")
  progress: List<VisitId> = [1, 4, 7]
  turns = samples.turns(plan)
  var search = Search.new(3)
  search.add_goal(turns, progress, 1, 5)
  search.finish(turns, progress)
  expect search.spans == [Span { shuttle: 1, from: 4, to: 5 }, Span { shuttle: 0, from: 1, to: 2 }]
}

test "with a shuttle absent, a wait for its turn is for the one before" {
  // a, b and c cross 1,1 in that order.
  plan = Plan.parse("a: 0,1 1,1 2,1\nb: 1,0 1,1@3 1,2\nc: 1,-1 1,0@4 1,1@6 0,1")
  progress: List<VisitId> = [0, 3, 7]
  turns = samples.turns(plan)
  var search = Search.new(3)
  search.clear(absent: 1)
  search.add_goal(turns, progress, 2, 8)
  search.finish(turns, progress)
  expect search.needed == [2, 0, 8]
  expect search.chain_from(plan, turns, 1) == [1, 8]
}
