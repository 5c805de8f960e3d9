// A tick for each visit. Few runs get past 2^32, so the high halves are only kept if one does.
import ./plan { Plan, VisitId }

pub type Ticks { low: List<u32>, high: List<u32> = [] }
  claim @high.size == 0 or @high.size == @low.size

pub spec fn Ticks.of(self, visit: Int) -> Int {
  Int(@high.get(visit) else 0) * (1 << 32) + (@low.get(visit) else 0)
}

// The visit has ended, and its shuttle was in its next cell before the other set off for this one.
spec fn Ticks.is_over_before(
  self,
  plan: Plan,
  progress: [VisitId],
  visit: Int,
  other: Int,
) -> Bool {
  require progress.size == plan.routes.size, 0 <= visit < plan.visits.size

  visit < progress[plan.owner(visit)] and @of(visit + 1) <= @of(other) - 1
}

// Each move so far has taken time, and no two visits to a cell have a tick in common.
pub spec fn Ticks.keep_apart(self, plan: Plan, progress: [VisitId]) -> Bool {
  opaque

  progress.size == plan.routes.size
    and (every visit in 0..plan.visits.size {
      if visit < progress[plan.owner(visit)] { @of(visit) < @of(visit + 1) }
    })
    and every a in 0..plan.visits.size {
      every b in 0..plan.visits.size {
        if a != b
            and plan.visits[a] == plan.visits[b]
            and plan.has_begun(progress, a)
            and plan.has_begun(progress, b) {
          @is_over_before(plan, progress, a, b) or @is_over_before(plan, progress, b, a)
        }
      }
    }
}

pub fn Ticks.zeros(count: Size) -> Ticks {
  claim every visit: Int { result.of(visit) == 0 }

  Ticks { low: List.filled(count, 0) }
}

pub inline fn Ticks.at(self, visit: VisitId) -> Int {
  claim result == @of(visit)

  if @high.is_empty() { @low[visit] } else { (Int(@high[visit]) << 32) + @low[visit] }
}

pub inline fn Ticks.set(edit self, visit: VisitId, tick: Int) {
  claim every other: Int {
    @of(other) == if other == visit { tick } else { (old self).of(other) }
  }

  if @high.is_empty() and u32.of(tick) is some(low) {
    @low[visit] = low
  } else {
    @set_large(visit, tick)
  }
}

fn Ticks.set_large(edit self, visit: VisitId, tick: Int) {
  @high.grow_to(@low.size, 0)
  @high[visit] = u32(tick >> 32)
  @low[visit] = u32(tick % (1 << 32))
}

pub inline fn Ticks.prefetch(self, visit: Int) { @low.prefetch(visit) }
