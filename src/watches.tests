import ./samples

fn Watches.ended_by(edit self, shuttle: ShuttleId, reached: VisitId) -> List<ShuttleId> {
  var watchers = List<ShuttleId>()
  @end(shuttle, reached, edit watchers)
  watchers
}

test "a watch ends with the first of its visits, and the rest don't end a later one" {
  plan = Plan.parse(samples.through_a_third)
  var watches = Watches.new(3)
  watches.start(plan, 2, [2, 5])
  expect watches.ended_by(0, 1).is_empty() and watches.has(2)
  expect watches.ended_by(0, each(2, 3)) == [2] and not watches.has(2)

  watches.start(plan, 2, [7])
  expect watches.ended_by(1, 6).is_empty()
  expect watches.ended_by(1, 7) == [2]
}
