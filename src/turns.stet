// The order in which shuttles take their turns in each cell.
import ./plan { Plan, VisitId }

// Each cell's visits, as a doubly linked list. A visit may begin once the one ahead has ended.
pub type Turns { ahead: List<VisitId?>, behind: List<VisitId?> }

// The plan has `second` begin while `first` is still in the cell.
pub data Collision { first: VisitId, second: VisitId }

// Returns the turns in the order of the plan's ticks.
pub fn Turns.of(plan: Plan) -> Turns {
  var by_tick = List.filled_by(plan.visits.size, visit => u32(visit))
  by_tick.sort_by_int(visit => plan.visits[visit].tick)

  unlinked = List<VisitId?>.filled(plan.visits.size, none)
  var turns = Turns { ahead: unlinked, behind: unlinked }
  var latest = List<VisitId?>.filled(plan.cells.size, none)
  for second in by_tick {
    visit = plan.visits[second]
    if latest[visit.cell] is some(first) {
      // A shuttle stays in its last cell for good.
      if plan.is_last(first) or plan.visits[first + 1].tick > visit.tick {
        fail Collision { first, second }
      }

      turns.link(first, second)
    }

    latest[visit.cell] = second
  }

  turns
}

pub fn Turns.ahead_of(self, visit: VisitId) -> VisitId? { @ahead[visit] }
pub fn Turns.behind_of(self, visit: VisitId) -> VisitId? { @behind[visit] }

// Returns how many times a cell passes from one shuttle to another.
pub fn Turns.ordering_count(self, plan: Plan) -> Int {
  var count = 0
  for visit, ahead in @ahead {
    if ahead is some(other) and plan.shuttle_of(other) != plan.visits[visit].shuttle { count += 1 }
  }

  count
}

fn Turns.link(edit self, first: VisitId?, second: VisitId?) {
  if first is some(visit) { @behind[visit] = second }
  if second is some(visit) { @ahead[visit] = first }
}
