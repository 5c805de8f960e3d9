// Finds which of a shuttle's swaps makes a circular wait, and the waits that the circle is made of.
//
// It's asked once the turns have all the swaps, which are listed in the order that they were made.
// They don't change how the other shuttles wait for each other, so its searches leave out the
// leader.
import ./passing { Passing }
import ./plan { Plan, ShuttleId, VisitId }
import ./refusals { Refusal }
import ./search { Search }
import ./stretches { Swap }
import ./turns { Turns }

pub data Yielders { plan: read Plan, turns: read Turns, progress: [VisitId], passing: read Passing }

fn Yielders.leading(self) -> ShuttleId { @plan.shuttle_of(@passing.entry) }

fn Yielders.start(self, edit search: Search) { search.clear(@passing.rank, absent: @leading()) }

// The leader can't end `stuck` until a turn behind it has begun. Of the yielders that this could be
// put down to, the nearest goes through last, so its refusal stands for the longest.
pub fn Yielders.refusal_for_circle(self, stuck: VisitId, edit search: Search) -> Refusal {
  proved require @turns.lead_to_front()

  @start(edit search)
  search.add_goal(@turns, @progress, @leading(), stuck + 1)
  search.finish(@turns, @progress)
  for swap in @passing.swaps {
    if @circle(swap, stuck - swap.leader, search) is some(refusal) { return refusal }
  }

  panic("a new circle goes through a yielder")
}

// Fails if there was a circle partway through the swaps, given that there's none after them all.
// The leader was then between two yielders, and the one in front had to wait for the one behind.
pub fn Yielders.check_partway(self, edit search: Search) {
  proved require @turns.lead_to_front()

  if @passing.swaps.size < 2 { return }

  // For each swap, how many cells at the start of its stretch might have a circle. A sweep usually
  // clears them all, and costs about as much as checking one swap.
  var unchecked = @passing.swaps.map(swap => swap.length), sweeps = 0
  while sweeps < unchecked.count(cells => cells > 0) and @sweep(edit unchecked, edit search) {
    sweeps += 1
  }

  for index, cells in unchecked {
    if cells > 0 { @check_after(index, cells, edit search) }
  }
}

// Lets the yielders through one by one, from the front, as far as any behind is unchecked. A cell
// that one hasn't had to enter before its own go has no circle. Returns whether that cleared any.
fn Yielders.sweep(self, edit unchecked: [u32], edit search: Search) -> Bool {
  proved require @turns.lead_to_front()

  var furthest_behind: List<u32> = [0], has_cleared = false
  for index, cells in unchecked { furthest_behind.push(max(furthest_behind[index], cells)) }

  @start(edit search)
  for index, swap in reverse @passing.swaps {
    cells = @cells_entered(swap, search)
    if cells < unchecked[index] { (unchecked[index], has_cleared) = (cells, true) }
    if furthest_behind[index] == 0 { break }
    @let_through(swap, min(furthest_behind[index], swap.length - 1), edit search)
  }

  has_cleared
}

// Fails if there was a circle at one of a stretch's first `cells`, just after its swap.
fn Yielders.check_after(self, index: Size, cells: u32, edit search: Search) {
  proved require @turns.lead_to_front()

  var in_front = index + 1
  @start(edit search)
  for offset in 0..=cells {
    while in_front < @passing.swaps.size and @passing.swaps[in_front].length <= offset {
      in_front += 1
    }

    if @passing.swaps.get(in_front) is some(swap) { @let_through(swap, offset, edit search) }
    if offset > 0 and @circle(@passing.swaps[index], offset - 1, search) is some(refusal) {
      fail refusal
    }
  }
}

// The search has what the leader needs to leave the cell at `offset`. Returns a refusal if that
// takes the yielder into that cell, or one further along.
fn Yielders.circle(self, swap: Swap, offset: u32, search: Search) -> Refusal? {
  if @cells_entered(swap, search) <= offset { return none }
  visit = if swap.is_head_on { swap.yielder_entry() } else { swap.yielder + offset }
  Refusal(swap, :circular_wait, search.chain_from(@plan, @turns, visit))
}

// Finds all that the yielder needs to leave the stretch's cells, up to the one at `offset`.
fn Yielders.let_through(self, swap: Swap, offset: u32, edit search: Search) {
  proved require search.is_under_way(@turns, @progress)
  claim search.is_under_way(@turns, @progress)

  last = max(swap.yielder, swap.visits(offset).1)
  search.add_goal(@turns, @progress, @plan.shuttle_of(swap.yielder), last + 1)
  search.finish(@turns, @progress)
}

// Counts the stretch's cells, up to the furthest that the yielder has been found to have to enter.
fn Yielders.cells_entered(self, swap: Swap, search: Search) -> u32 {
  needed = search.needed[@plan.shuttle_of(swap.yielder)]
  if needed < swap.yielder_entry() { return 0 }
  if swap.is_head_on { swap.length } else { min(needed + 1 - swap.yielder, swap.length) }
}
