// For how many ticks each shuttle is stuck when it gets to each visit. Most visits have no stall.
import ./plan { VisitId }

pub data Stall { visit: VisitId, ticks: Size }

pub type Stalls { all: List<Stall>, blocks: List<Block> }

// For 32 visits, a bit for each that has a stall, and how many stalls come before them all.
data Block { bits: u32 = 0, before: u32 = 0 }

// Stalls at one visit add up.
pub fn Stalls.of(visit_count: Size, take all: List<Stall>) -> Stalls {
  if not all.is_sorted_by(stall => stall.visit) { all.sort_by_int(stall => stall.visit) }
  var blocks = List.filled_by(visit_count.ceil_div(32), _ => Block {}), count = 0
  for index in 0..all.size {
    stall = all[index]
    if count > 0 and all[count - 1].visit == stall.visit {
      all[count - 1].ticks += stall.ticks
    } else if stall.ticks > 0 {
      blocks[stall.visit / 32].bits |= u32(1) << (stall.visit % 32)
      all[count] = stall
      count += 1
    }
  }

  all.truncate(count)
  for index in 1..blocks.size {
    blocks[index].before = blocks[index - 1].before + u32(blocks[index - 1].bits.count_ones())
  }

  Stalls { all, blocks }
}

pub fn Stalls.count(self) -> Size { @all.size }

// Returns the first stall that's at this visit or a later one.
pub fn Stalls.next_from(self, visit: VisitId) -> Stall? {
  block = @blocks[visit / 32]
  earlier = block.bits & ((u32(1) << (visit % 32)) - 1)
  @all.get(block.before + earlier.count_ones())
}

pub fn Stalls.prefetch(self, visit: VisitId) { @blocks.prefetch(visit / 32) }

pub fn Stalls.at(self, visit: VisitId) -> Size {
  if ((@blocks[visit / 32].bits >> (visit % 32)) & 1) == 0 { return 0 }
  (@next_from(visit) else panic("its bit is set")).ticks
}
