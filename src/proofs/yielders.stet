// What a search without the leader shows about the yielders.
part of yielders

// The yielder isn't the leader and has yet to enter the stretch. No search stops at its ranks
// there, or where it leaves.
spec fn Yielders.gives_way(self, swap: Swap) -> Bool {
  entry = swap.their_entry()
  swap.length > 0
    and swap.leader == @passing.entry
    and @passing.entry + swap.length < @plan.visits.size
    and @plan.owner(@passing.entry + swap.length) == @plan.owner(@passing.entry)
    and 0 <= entry
    and entry + swap.length < @plan.visits.size
    and @turns.ranks.size == @plan.visits.size
    and @progress.size == @plan.routes.size
    and @plan.owner(swap.yielder) != @plan.owner(@passing.entry)
    and @progress[@plan.owner(swap.yielder)] < entry
    and every visit in entry..entry + swap.length + 1 {
      @plan.owner(visit) == @plan.owner(swap.yielder) and @turns.ranks[visit] >= @passing.rank
    }
}

// The turns are as the swaps left them, and what's below the lowest rank needn't be searched.
spec fn Yielders.are_as_swapped(self) -> Bool {
  opaque

  claim if result {
    @passing.entry < @plan.visits.size
      and @turns.lead_to_front()
      and @turns.ranks.size == @plan.visits.size
      and @turns.places.of.size == @plan.visits.size
      and @progress.size == @plan.routes.size
      and every swap in @passing.swaps { @gives_way(swap) }
  }

  @turns.are_linked(@plan)
    and @turns.lead_to_front()
    and @turns.ranks.size == @plan.visits.size
    and @progress.size == @plan.routes.size
    and @passing.entry < @plan.visits.size
    and @passing.is_recorded(@plan)
    and @passing.orders[@passing.swaps.size] == @turns.places
    and @turns.places.park_last(@plan)
    and @turns.can_go_early(@plan, @progress, @passing.rank)
    and every swap in @passing.swaps { @gives_way(swap) }
}

proof fn yielders_are_as_swapped(yielders: Yielders) {
  spec plan = yielders.plan
  spec turns = yielders.turns
  spec passing = yielders.passing

  require turns.are_sound_but_for(plan, yielders.progress, passing), passing.is_recorded(plan)
  require passing.is_allowed(plan, yielders.progress, turns.ranks)
  require passing.orders[passing.swaps.size] == turns.places

  claim yielders.are_as_swapped()

  low_ranks_can_go_early(turns, plan, yielders.progress, passing)
  prove turns.lead_to_front()
  prove every swap in passing.swaps { yielders.gives_way(swap) } by {
    prove swap.is_allowed(plan, yielders.progress)
    prove yielders.progress[plan.owner(swap.yielder)] < swap.their_entry()
    prove every visit in swap.their_entry()..swap.their_entry() + swap.length + 1 {
      plan.owner(visit) == plan.owner(swap.yielder)
    }
  }
}

// The search has left out the leader, and has found all that its goals wait for.
spec fn Yielders.have_finished(self, search: Search) -> Bool {
  search.lowest_rank == @passing.rank
    and search.absent is some(absent)
    and absent == @plan.owner(@passing.entry)
    and search.is_under_way(@turns, @progress)
    and search.is_complete(@turns, @progress)
}

// The search takes a yielder out of the cells of its stretch, up to the one at `offset`.
spec fn Yielders.has_left(self, search: Search, swap: Swap, offset: Int) -> Bool {
  last = max(swap.theirs(0), swap.theirs(min(offset, swap.length - 1)))
  search.has(@progress, @plan.owner(swap.yielder), last + 1)
}

// It does so for each that was still in front of the leader after one swap.
spec fn Yielders.have_left(self, search: Search, index: Int, offset: Int) -> Bool {
  every later, swap in @passing.swaps {
    if later > index { @has_left(search, swap, offset) }
  }
}

spec fn Yielders.stays_out(self, search: Search, swap: Swap, offset: Int) -> Bool {
  offset >= swap.length or not search.has(@progress, @plan.owner(swap.yielder), swap.theirs(offset))
}

// Those in front can get out of the leader's way to the next cell before this swap's yielder enters
// the one at `offset`.
spec fn Yielders.is_cleared_by(self, search: Search, index: Int, offset: Int) -> Bool {
  0 <= index < @passing.swaps.size
    and @have_finished(search)
    and @have_left(search, index, offset + 1)
    and @stays_out(search, @passing.swaps[index], offset)
}

spec fn Yielders.is_clear(self, index: Int, offset: Int) -> Bool {
  opaque

  any search: Search { @is_cleared_by(search, index, offset) }
}

spec fn Yielders.are_clear(self, index: Int, from: Int, to: Int) -> Bool {
  every offset in from..to { @is_clear(index, offset) }
}

// The cells of each stretch are clear, but for as many at its start as are unchecked.
spec fn Yielders.are_clear_beyond(self, unchecked: [u32]) -> Bool {
  unchecked.size == @passing.swaps.size
    and every index, swap in @passing.swaps { @are_clear(index, unchecked[index], swap.length) }
}

proof fn search_clears_cell(yielders: Yielders, search: Search, index: Int, offset: Int) {
  require yielders.is_cleared_by(search, index, offset)
  claim yielders.is_clear(index, offset)
}

// The visit has begun, or the search has found it or stopped above its rank.
spec fn Yielders.is_early(self, search: Search, visit: Int) -> Bool {
  0 <= visit < min(@plan.visits.size, @turns.ranks.size)
    and @progress.size == @plan.routes.size
    and (@plan.has_begun(@progress, visit)
      or search.covers(@turns, @progress, @plan.owner(visit), visit))
}

// An early visit comes after early ones on its route.
proof fn earlier_visit_is_early(yielders: Yielders, search: Search, first: Int, second: Int) {
  require yielders.are_as_swapped(), search.lowest_rank == yielders.passing.rank
  require 0 <= first <= second, yielders.is_early(search, second)
  require yielders.plan.owner(first) == yielders.plan.owner(second)
  claim yielders.is_early(search, first)
}

// It waits only for early visits too, other than the leader's.
proof fn turn_ahead_ends_early(yielders: Yielders, search: Search, first: Int, second: Int) {
  spec plan = yielders.plan
  spec turns = yielders.turns

  require yielders.are_as_swapped(), yielders.have_finished(search)
  require 0 <= first < plan.visits.size, 0 <= second < plan.visits.size
  require turns.places.is_before(plan, first, second),
    plan.owner(first) != plan.owner(yielders.passing.entry)
  require yielders.is_early(search, second)
    or search.covers_wait(turns, yielders.progress, turns.waits[second])
  decreases turns.places.of[second]

  claim yielders.is_early(search, first + 1)

  if not turns.is_early(plan, yielders.progress, yielders.passing.rank, second) {
    wait = turns.waits[second]
    ahead = wait.needs - 1
    prove search.covers_wait(turns, yielders.progress, wait)
    prove turns.places.is_just_before(plan, ahead, second)
      and plan.owner(ahead + 1) == wait.giver
      and plan.owner(ahead) == wait.giver
    if wait.giver == plan.owner(yielders.passing.entry)
        and yielders.progress[wait.giver] < wait.needs {
      prove turns.depth(turns.waits[ahead]) < turns.depth(wait)
      prove search.covers_wait(turns, yielders.progress, turns.waits[ahead])
      turn_ahead_ends_early(yielders, search, first, ahead)
    } else {
      prove yielders.is_early(search, ahead + 1)
      if ahead != first {
        earlier_visit_is_early(yielders, search, ahead, ahead + 1)
        turn_ahead_ends_early(yielders, search, first, ahead)
      }
    }
  }
}

// The nearest yielder in front that has a turn in the cell has left it, so they all have.
proof fn nearest_brings_the_rest(
  yielders: Yielders,
  search: Search,
  index: Int,
  nearest: Int,
  offset: Int,
) {
  spec swaps = yielders.passing.swaps

  require yielders.are_as_swapped(),
    yielders.have_finished(search),
    0 <= index < nearest,
    offset >= 0
  require offset == 0 or yielders.have_left(search, index, offset - 1)
  require every later in index + 1..min(nearest, swaps.size) { swaps[later].length <= offset }
  require nearest >= swaps.size
    or (offset < swaps[nearest].length and yielders.has_left(search, swaps[nearest], offset))

  claim yielders.have_left(search, index, offset)

  prove every later, swap in swaps {
    if later > nearest and offset < swap.length {
      search.has(yielders.progress, yielders.plan.owner(swap.yielder), swap.theirs(offset) + 1)
    }
  } by {
    prove yielders.gives_way(swap) and yielders.gives_way(swaps[nearest])
    later_yielder_is_in_front(yielders.passing, yielders.plan, nearest, later, offset)
    turn_ahead_ends_early(yielders, search, swap.theirs(offset), swaps[nearest].theirs(offset))
  }
}
