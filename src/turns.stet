// The order in which shuttles take their turns in each cell.
part swaps

import ./plan { Plan, VisitId }

// Each cell's visits, as a doubly linked list. A visit may begin once the one ahead has ended.
pub type Turns { ahead: List<VisitId?>, behind: List<VisitId?> }

// The plan has `second` begin while `first` is still in the cell.
pub data Collision { first: VisitId, second: VisitId }

// Each of these visits waits for the shuttle of the next one to move, and the last for the first's.
pub data CircularWait { visits: List<VisitId> }

// Returns the turns in the order of the plan's ticks.
pub fn Turns.of(plan: Plan) -> Turns {
  var by_tick = List.filled_by(plan.visits.size, visit => u32(visit))
  by_tick.sort_by_int(visit => plan.visits[visit].tick)

  unlinked = List<VisitId?>.filled(plan.visits.size, none)
  var turns = Turns { ahead: unlinked, behind: unlinked }
  var latest = List<VisitId?>.filled(plan.cells.size, none)
  for second in by_tick {
    visit = plan.visits[second]
    if latest[visit.cell] is some(first) {
      // A shuttle stays in its last cell for good.
      if plan.is_last(first) or plan.visits[first + 1].tick > visit.tick {
        fail Collision { first, second }
      }

      turns.link(first, second)
    }

    latest[visit.cell] = second
  }

  turns
}

pub fn Turns.ahead_of(self, visit: VisitId) -> VisitId? { @ahead[visit] }
pub fn Turns.behind_of(self, visit: VisitId) -> VisitId? { @behind[visit] }

// Returns how many times a cell passes from one shuttle to another.
pub fn Turns.ordering_count(self, plan: Plan) -> Int {
  var count = 0
  for visit, ahead in @ahead {
    if ahead is some(other) and plan.shuttle_of(other) != plan.visits[visit].shuttle { count += 1 }
  }

  count
}

// Returns the visit that keeps `visit` from beginning, given each shuttle's progress counter.
pub fn Turns.blocker(self, plan: Plan, progress: [VisitId], visit: VisitId) -> VisitId? {
  ahead = try @ahead[visit]
  if progress[plan.shuttle_of(ahead)] > ahead { none } else { ahead }
}

// Returns the visits that have yet to begin for all of `goals` to be reached, in an order in which
// they can. It looks at no others, so it's quick if the goals are near.
pub fn Turns.moves_toward(
  self,
  plan: Plan,
  progress: [VisitId],
  goals: [VisitId],
) -> List<VisitId> {
  var reached = copy progress, moves = List<VisitId>()

  // Each goal on the stack is what the shuttle of the one below it is waiting for.
  var stack = List<VisitId>(), is_on_stack = List.filled(progress.size, false)
  for outer_goal in goals {
    stack.push(outer_goal)
    while stack.last() is some(goal) {
      shuttle = plan.shuttle_of(goal)
      is_on_stack[shuttle] = true
      next = reached[shuttle] + 1
      if next > goal {
        is_on_stack[shuttle] = false
        stack.pop()
      } else if @blocker(plan, reached, next) is some(ahead) {
        if is_on_stack[plan.shuttle_of(ahead)] { fail circle_from(plan, reached, stack, ahead) }
        stack.push(ahead + 1)
      } else {
        reached[shuttle] = next
        moves.push(next)
      }
    }
  }

  moves
}

// Returns the waits of the shuttles on the stack, from the one that makes `visit` to the top.
fn circle_from(plan: Plan, reached: [VisitId], stack: [VisitId], visit: VisitId) -> CircularWait {
  shuttles = stack.map(goal => plan.shuttle_of(goal))
  start = shuttles.find(plan.shuttle_of(visit)) else panic("its shuttle is on the stack")
  CircularWait { visits: shuttles[start..].map(shuttle => reached[shuttle] + 1) }
}

fn Turns.link(edit self, first: VisitId?, second: VisitId?) {
  if first is some(visit) { @behind[visit] = second }
  if second is some(visit) { @ahead[visit] = first }
}
