// Looks for a circular wait partway through a shuttle's swaps, when it has passed only some.
//
// The leader is then between a yielder that it has passed and one that it hasn't. If there's no
// circle once it has passed them all, there's only one now if it doesn't fit between those two:
// the one in front can't leave a cell until the other has entered the cell before it, or a later
// one.
//
// Swaps don't change how the other shuttles wait for each other, so that can be asked afterwards,
// by a search that leaves out the leader.
import ./plan { Plan, ShuttleId, VisitId }
import ./search { Search }
import ./turns { Swap, Turns }

type Passing {
  plan: read Plan,
  turns: read Turns,
  progress: [VisitId],
  leading: ShuttleId,
  swaps: [Swap],

  // For each swap, how many cells at the start of its stretch might still have a circle.
  doubts: List<u32>,
}

// `turns` already has the swaps, which are in the order that they were made, and has no circle.
pub fn check_each_swap(
  plan: Plan,
  turns: Turns,
  progress: [VisitId],
  swaps: [Swap],
  edit search: Search,
) {
  if swaps.size < 2 { return }
  leading = plan.shuttle_of(swaps[0].leader)
  doubts = swaps.map(swap => swap.length)
  var passing = Passing { plan, turns, progress, leading, swaps, doubts }

  // A sweep usually clears every swap, and costs about as much as checking one.
  var sweeps = 0
  while sweeps < passing.doubts.count(cells => cells > 0) and passing.sweep(edit search) {
    sweeps += 1
  }

  for index, cells in passing.doubts {
    if cells > 0 { passing.check(index, edit search) }
  }
}

// Lets the yielders through one by one, from the front, as far as any behind is in doubt. A cell
// that one hasn't had to enter before its own go has no circle. Returns whether that cleared any.
fn Passing.sweep(edit self, edit search: Search) -> Bool {
  var furthest_behind: List<u32> = [0], has_cleared = false
  for index, cells in @doubts { furthest_behind.push(max(furthest_behind[index], cells)) }

  search.clear()
  for index, swap in reverse @swaps {
    cells = @cells_entered(swap, search)
    if cells < @doubts[index] { (@doubts[index], has_cleared) = (cells, true) }
    if furthest_behind[index] == 0 { break }
    @let_through(swap, min(furthest_behind[index], swap.length - 1), edit search)
  }

  has_cleared
}

// Fails if there was a circle just after this swap.
fn Passing.check(self, index: Size, edit search: Search) {
  swap = @swaps[index]
  var in_front = index + 1
  search.clear()
  for offset in 0..=@doubts[index] {
    while in_front < @swaps.size and @swaps[in_front].length <= offset { in_front += 1 }

    @let_through(@swaps.get(in_front) else return, offset, edit search)

    // The yielder's first visit that has to wait until the leader is in the cell at `offset`.
    visit = if swap.is_head_on { swap.yielder_entry() } else { swap.yielder + max(offset, 1) - 1 }
    if search.needed[@plan.shuttle_of(visit)] >= visit {
      fail swap.refusal(:circular_wait, search.chain_from(@plan, @turns, visit, @leading))
    }
  }
}

// Finds all that the yielder needs to leave the stretch's cells, up to the one at `offset`.
fn Passing.let_through(self, swap: Swap, offset: u32, edit search: Search) {
  last = max(swap.yielder, swap.visits(offset).1)
  search.add_goal(@turns, @progress, @plan.shuttle_of(swap.yielder), last + 1)
  search.finish_without(@turns, @progress, @leading)
}

// Counts the stretch's cells, up to the furthest that the yielder has been found to have to enter.
fn Passing.cells_entered(self, swap: Swap, search: Search) -> u32 {
  needed = search.needed[@plan.shuttle_of(swap.yielder)]
  if needed < swap.yielder_entry() { return 0 }
  if swap.is_head_on { swap.length } else { min(needed + 1 - swap.yielder, swap.length) }
}
