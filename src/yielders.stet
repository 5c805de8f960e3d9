// Finds which of a shuttle's swaps makes a circular wait, and the waits that the circle is made of.
//
// It's asked once the turns have all the swaps, which are listed in the order that they were made.
// They don't change how the other shuttles wait for each other, so its searches leave out the
// leader.
part proofs/yielders, proofs/partway

import ./passing { Passing, later_yielder_is_in_front, only_leader_overtakes, yielder_stays_behind }
import ./plan { Plan, ShuttleId, VisitId }
import ./refusals { Refusal }
import ./search { Search }
import ./stretches { Swap }
import ./turns { Places, Timetable, Turns, low_ranks_can_go_early, swap_reverses_its_pairs }

pub data Yielders { plan: read Plan, turns: read Turns, progress: [VisitId], passing: read Passing }

fn Yielders.leading(self) -> ShuttleId { @plan.shuttle_of(@passing.entry) }

fn Yielders.start(self, edit search: Search) {
  claim search.is_clear()
  claim if @are_as_swapped() { @have_finished(search) }

  search.clear(@passing.rank, absent: @leading())
}

// The leader can't end `stuck` until a turn behind it has begun. Of the yielders that this could be
// put down to, the nearest goes through last, so its refusal stands for the longest.
pub fn Yielders.refusal_for_circle(self, stuck: VisitId, edit search: Search) -> Refusal {
  proved require @turns.lead_to_front()

  @start(edit search)
  search.add_goal(@turns, @progress, @leading(), stuck + 1)
  search.finish(@turns, @progress)
  for swap in @passing.swaps {
    if @circle(swap, stuck - swap.leader, search) is some(refusal) { return refusal }
  }

  panic("a new circle goes through a yielder")
}

// Fails if there was a circle partway through the swaps, given that there's none after them all.
// The leader was then between two yielders, and the one in front had to wait for the one behind.
pub fn Yielders.check_partway(self, edit search: Search) {
  proved require @turns.are_sound_but_for(@plan, @progress, @passing)
  proved require @passing.is_recorded(@plan) and @passing.is_allowed(@plan, @progress, @turns.ranks)
  proved require @passing.orders[@passing.swaps.size] == @turns.places
  proved require @passing.orders[0].have_no_circle(@plan) and @turns.places.have_no_circle(@plan)
  claim if succeeds {
    every order in @passing.orders { order.have_no_circle(@plan) }
  }

  if @passing.swaps.size < 2 { return }
  proof yielders_are_as_swapped(self)

  // For each swap, how many cells at the start of its stretch might have a circle. A sweep usually
  // clears them all, and costs about as much as checking one swap.
  var unchecked = @passing.swaps.map(swap => swap.length), sweeps = 0
  while sweeps < unchecked.count(cells => cells > 0) and @sweep(edit unchecked, edit search) {
    invariant @are_clear_beyond(unchecked)

    sweeps += 1
  }

  for index, cells in unchecked {
    if cells > 0 { @check_after(index, cells, edit search) }
  }

  proof no_circle_partway(self)
}

// Lets the yielders through one by one, from the front, as far as any behind is unchecked. A cell
// that one hasn't had to enter before its own go has no circle. Returns whether that cleared any.
fn Yielders.sweep(self, edit unchecked: [u32], edit search: Search) -> Bool {
  proved require @are_as_swapped() and @are_clear_beyond(unchecked)
  claim @are_clear_beyond(unchecked)

  var furthest_behind: List<u32> = [0], has_cleared = false
  for index, cells in unchecked {
    invariant furthest_behind.size == index + 1 and every later in 0..index + 1 {
      every earlier in 0..later { unchecked[earlier] <= furthest_behind[later] }
    }

    furthest_behind.push(max(furthest_behind[index], cells))
  }

  @start(edit search)
  for index, swap in reverse @passing.swaps {
    invariant every later in index..@passing.swaps.size {
      @has_left(search, @passing.swaps[later], furthest_behind[later])
    }

    cells = @cells_entered(swap, search)
    prove every offset in Int(cells)..Int(unchecked[index]) { @is_clear(index, offset) } by {
      search_clears_cell(self, search, index, offset)
    }

    if cells < unchecked[index] { (unchecked[index], has_cleared) = (cells, true) }
    if furthest_behind[index] == 0 { break }
    @let_through(swap, min(furthest_behind[index], swap.length - 1), edit search)
  }

  has_cleared
}

// Fails if there was a circle at one of a stretch's first `cells`, just after its swap.
fn Yielders.check_after(self, index: Size, cells: u32, edit search: Search) {
  proved require @are_as_swapped() and index < @passing.swaps.size
  claim if succeeds { @are_clear(index, 0, cells) }

  swaps = @passing.swaps
  var in_front = index + 1
  @start(edit search)
  for offset in 0..cells + 1 {
    // A cell is clear once those in front have left the next, since the leader has to enter that.
    invariant @are_clear(index, 0, offset - 1)
    invariant offset == 0 or @have_left(search, index, offset - 1)

    while in_front < swaps.size and swaps[in_front].length <= offset { in_front += 1 }

    // To get through the cell, that one needs all those that are further in front to.
    if swaps.get(in_front) is some(swap) { @let_through(swap, offset, edit search) }
    proof nearest_brings_the_rest(self, search, index, in_front, offset)
    if offset == 0 { continue }
    if @circle(swaps[index], offset - 1, search) is some(refusal) { fail refusal }
  }
}

// The search has what the leader needs to leave the cell at `offset`. Returns a refusal if that
// takes the yielder into that cell, or one further along.
fn Yielders.circle(self, swap: Swap, offset: u32, search: Search) -> Refusal? {
  claim if result is none and @gives_way(swap) { @stays_out(search, swap, offset) }

  if @cells_entered(swap, search) <= offset { return none }
  visit = if swap.is_head_on { swap.yielder_entry() } else { swap.yielder + offset }
  Refusal(swap, :circular_wait, search.chain_from(@plan, @turns, visit))
}

// Finds all that the yielder needs to leave the stretch's cells, up to the one at `offset`.
fn Yielders.let_through(self, swap: Swap, offset: u32, edit search: Search) {
  proved require @have_finished(search) and @gives_way(swap) and offset < swap.length
  claim @have_finished(search) and search.extends(old search) and @has_left(search, swap, offset)

  last = max(swap.yielder, swap.visits(offset).1)
  search.add_goal(@turns, @progress, @plan.shuttle_of(swap.yielder), last + 1)
  search.finish(@turns, @progress)
}

// Counts the stretch's cells, up to the furthest that the yielder has been found to have to enter.
fn Yielders.cells_entered(self, swap: Swap, search: Search) -> u32 {
  claim if @gives_way(swap) {
    every offset: Int {
      if offset >= result { @stays_out(search, swap, offset) }
    }
  }

  needed = search.needed[@plan.shuttle_of(swap.yielder)]
  if needed < swap.yielder_entry() { return 0 }
  if swap.is_head_on { swap.length } else { min(needed + 1 - swap.yielder, swap.length) }
}
