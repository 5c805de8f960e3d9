// For how many ticks each shuttle is stuck when it gets to each visit. Most visits have no stall.
import ./plan { VisitId }

pub data Pause { visit: VisitId, ticks: Size }

pub type Stalls { pauses: List<Pause>, blocks: List<Block> }

// For 32 visits, a bit for each that has a stall, and how many stalls come before them all.
data Block { bits: u32 = 0, before: u32 = 0 }

// Pauses at one visit add up.
pub fn Stalls.of(visit_count: Size, take pauses: List<Pause>) -> Stalls {
  if not pauses.is_sorted_by(pause => pause.visit) { pauses.sort_by_int(pause => pause.visit) }
  var blocks = List.filled_by(visit_count.ceil_div(32), _ => Block {}), count = 0
  for index in 0..pauses.size {
    pause = pauses[index]
    if count > 0 and pauses[count - 1].visit == pause.visit {
      pauses[count - 1].ticks += pause.ticks
    } else if pause.ticks > 0 {
      blocks[pause.visit / 32].bits |= u32(1) << (pause.visit % 32)
      pauses[count] = pause
      count += 1
    }
  }

  pauses.truncate(count)
  for index in 1..blocks.size {
    blocks[index].before = blocks[index - 1].before + u32(blocks[index - 1].bits.count_ones())
  }

  Stalls { pauses, blocks }
}

pub fn Stalls.count(self) -> Size { @pauses.size }

// Returns the first stall that's at this visit or a later one.
pub fn Stalls.next_from(self, visit: VisitId) -> Pause? {
  block = @blocks[visit / 32]
  earlier = block.bits & ((u32(1) << (visit % 32)) - 1)
  @pauses.get(block.before + earlier.count_ones())
}

pub fn Stalls.prefetch(self, visit: VisitId) { @blocks.prefetch(visit / 32) }

pub fn Stalls.at(self, visit: VisitId) -> Size {
  if ((@blocks[visit / 32].bits >> (visit % 32)) & 1) == 0 { return 0 }
  (@next_from(visit) else panic("its bit is set")).ticks
}
