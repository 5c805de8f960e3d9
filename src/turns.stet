// The order in which shuttles take their turns in each cell.
part linking, queues, swaps, relinking, circles, ranks, proofs/swaps

import ./passing { Passing, passing_is_safe }
import ./plan { Plan, ShuttleId, VisitId }
import ./refusals { Refusal }
import ./schedule { Move, Schedule }
import ./search { Search, Span }
import ./stretches { Swap, shared_stretch }
import ./yielders { Yielders }

// Each cell's visits, as a doubly linked list. A visit may begin once the one ahead has ended.
pub type Turns {
  pub readonly waits: List<Wait>,
  behind: List<VisitId>,  // This is 0 for a cell's last turn, since visit 0 is behind no other.

  // No visit is still waiting for one of a higher rank, which cuts searches short. Ranks begin as
  // the planned ticks, and a swap lowers those of the moves that it brings forward.
  pub readonly ranks: List<u32>,

  // For proofs: the order that the links stand for, and a way for all the shuttles to keep to it.
  pub readonly places: ProofOnly<Places>,
  pub readonly timetable: ProofOnly<Timetable>,
}

// A visit waits for the giver's counter to reach `needs`, which ends the turn ahead of it. For a
// cell's first turn that's 0, which any counter has reached.
pub data Wait { giver: ShuttleId = 0, needs: VisitId = 0 }

pub fn Wait.is_met(self, progress: [VisitId]) -> Bool { progress[@giver] >= @needs }

// The lists are made apart, since only a run needs these two, and not until later.
pub fn Turns.new(
  take planned: Planned,
  take behind: List<VisitId>,
  take ranks: List<u32>,
) -> Turns {
  require planned.waits.size == behind.size

  Turns {
    places: planned.places,
    timetable: planned.timetable,
    waits: take planned.waits,
    behind,
    ranks,
  }
}

pub fn Turns.ahead_of(self, visit: VisitId) -> VisitId? { @waits[visit].needs.checked_sub(1) }

pub fn Turns.behind_of(self, visit: VisitId) -> VisitId? {
  if @behind[visit] == 0 { none } else { @behind[visit] }
}

pub inline fn Turns.prefetch_behind(self, visit: Int) { @behind.prefetch(visit) }

// Returns how many times a cell passes from one shuttle to another.
pub fn ordering_count(plan: Plan, waits: [Wait]) -> Int {
  var count = 0
  for shuttle, route in plan.routes {
    for wait in waits[route.first..route.last + 1] {
      count += Int((wait.needs != 0) & (wait.giver != shuttle))
    }
  }

  count
}

// Returns the visit that keeps `visit` from beginning, given each shuttle's progress counter.
pub fn Turns.blocker(self, progress: [VisitId], visit: VisitId) -> VisitId? {
  wait = @waits[visit]
  if wait.is_met(progress) { none } else { wait.needs - 1 }
}

// Goes up a queue from `nearest`, past any turns of the absent shuttle's that have yet to end.
pub inline fn Turns.skip_turns_of(
  self,
  progress: [VisitId],
  absent: ShuttleId,
  nearest: Wait,
) -> Wait {
  claim if @lead_to_front() { result == @wait_past(progress, absent, nearest) }

  var wait = nearest
  while wait.giver == absent and not wait.is_met(progress) { wait = @waits[wait.needs - 1] }

  wait
}
