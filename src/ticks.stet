// A tick for each visit. Few runs get past 2^32, so the high halves are only kept if one does.
import ./plan { VisitId }

pub type Ticks { low: List<u32>, high: List<u32> = [] }

pub fn Ticks.zeros(count: Size) -> Ticks { Ticks { low: List.filled(count, 0) } }

pub inline fn Ticks.at(self, visit: VisitId) -> Int {
  if @high.is_empty() { @low[visit] } else { (Int(@high[visit]) << 32) + @low[visit] }
}

// A visit's tick may only be set once.
pub inline fn Ticks.set(edit self, visit: VisitId, tick: Int) {
  if u32.of(tick) is some(low) { @low[visit] = low } else { @set_large(visit, tick) }
}

fn Ticks.set_large(edit self, visit: VisitId, tick: Int) {
  @high.grow_to(@low.size, 0)
  @high[visit] = u32(tick >> 32)
  @low[visit] = u32(tick % (1 << 32))
}

pub inline fn Ticks.prefetch(self, visit: Int) { @low.prefetch(visit) }
