test "each visit has the sum of its stalls" (given: List<(u8, u8)>) {
  stalls = Stalls.of(256, given.map(((visit, ticks)) => Stall { visit, ticks: ticks % 4 }))
  var expected = List.filled(256, 0), next: Stall? = none
  for (visit, ticks) in given { expected[visit] += ticks % 4 }
  for visit in reverse u32(0)..256 {
    if expected[visit] > 0 { next = Stall { visit, ticks: expected[visit] } }
    expect stalls.at(visit) == expected[visit] and stalls.next_from(visit) == next
  }

  expect stalls.count() == expected.count(ticks => ticks > 0)
}
