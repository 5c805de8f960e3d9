test "ticks of any size are kept, and can be set again" (given: List<(u32, u16, Bool)>) {
  expected =
    given.map(((low, high, is_large)) => Int(low) + if is_large { Int(high) << 32 } else { 0 })
  var ticks = Ticks.zeros(expected.size)
  if each(false, true) {
    for visit, tick in expected.reversed() { ticks.set(u32(visit), tick) }
  }

  for visit, tick in expected { ticks.set(u32(visit), tick) }
  for visit, tick in expected { expect ticks.at(u32(visit)) == tick }
}
