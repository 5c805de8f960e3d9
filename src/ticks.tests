test "ticks of any size are kept" (given: List<(u32, u16, Bool)>) {
  expected =
    given.map(((low, high, is_large)) => Int(low) + if is_large { Int(high) << 32 } else { 0 })
  var ticks = Ticks.zeros(expected.size)
  for visit, tick in expected { ticks.set(u32(visit), tick) }
  for visit, tick in expected { expect ticks.at(u32(visit)) == tick }
}
