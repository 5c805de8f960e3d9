// The order in which shuttles take their turns in each cell.
part swaps

import ./plan { Plan, ShuttleId, VisitId }
import ./search { Search }

// Each cell's visits, as a doubly linked list. A visit may begin once the one ahead has ended.
pub type Turns {
  pub readonly waits: List<Wait>,
  behind: List<VisitId>,  // This is 0 for a cell's last turn, since visit 0 is behind no other.
}

// A visit waits for the giver's counter to reach `needs`, which ends the turn ahead of it. For a
// cell's first turn that's 0, which any counter has reached.
pub data Wait { giver: ShuttleId = 0, needs: VisitId = 0 }

// The plan has `second` begin while `first` is still in the cell.
pub data Collision { first: VisitId, second: VisitId }

// Each of these visits waits for the shuttle of the next one to move, and the last for the first's.
pub data CircularWait { visits: List<VisitId> }

// Returns the turns in the order of the plan's ticks.
pub fn Turns.of(plan: Plan) -> Turns {
  var ticks = List<u32>()
  for index, spurt in plan.spurts {
    for offset in 0..plan.end_of_spurt(index) - spurt.visit { ticks.push(spurt.tick + offset) }
  }

  var by_tick = List.filled_by(plan.visits.size, visit => u32(visit))
  by_tick.sort_by_int(visit => ticks[visit])

  count = plan.visits.size
  var turns = Turns { waits: List.filled(count, Wait {}), behind: List.filled(count, 0) }
  var latest = List<VisitId?>.filled(plan.cells.size, none)
  for second in by_tick {
    cell = plan.visits[second]
    if latest[cell] is some(first) {
      // A shuttle stays in its last cell for good.
      if plan.is_last(first) or ticks[first + 1] > ticks[second] {
        fail Collision { first, second }
      }

      turns.link(Wait { giver: plan.shuttle_of(first), needs: first + 1 }, second)
    }

    latest[cell] = second
  }

  turns
}

pub fn Turns.ahead_of(self, visit: VisitId) -> VisitId? { @waits[visit].needs.checked_sub(1) }

pub fn Turns.behind_of(self, visit: VisitId) -> VisitId? {
  if @behind[visit] == 0 { none } else { @behind[visit] }
}

// Returns how many times a cell passes from one shuttle to another.
pub fn Turns.ordering_count(self, plan: Plan) -> Int {
  var count = 0
  for shuttle, route in plan.routes {
    for wait in @waits[route.first..route.last + 1] {
      count += Int((wait.needs != 0) & (wait.giver != shuttle))
    }
  }

  count
}

// Returns the visit that keeps `visit` from beginning, given each shuttle's progress counter.
pub fn Turns.blocker(self, progress: [VisitId], visit: VisitId) -> VisitId? {
  wait = @waits[visit]
  if progress[wait.giver] >= wait.needs { none } else { wait.needs - 1 }
}

// Returns the visits that have yet to begin for all of `goals` to be reached, in an order in which
// they can. It looks at no others, so it's quick if the goals are near.
pub fn Turns.moves_toward(
  self,
  plan: Plan,
  progress: [VisitId],
  goals: [VisitId],
) -> List<VisitId> {
  var reached = copy progress, moves = List<VisitId>()

  // Each goal on the stack is what the shuttle of the one below it is waiting for.
  var stack = List<VisitId>(), is_on_stack = List.filled(progress.size, false)
  for outer_goal in goals {
    stack.push(outer_goal)
    while stack.last() is some(goal) {
      shuttle = plan.shuttle_of(goal)
      is_on_stack[shuttle] = true
      next = reached[shuttle] + 1
      if next > goal {
        is_on_stack[shuttle] = false
        stack.pop()
      } else if @blocker(reached, next) is some(ahead) {
        if is_on_stack[plan.shuttle_of(ahead)] { fail circle_from(plan, reached, stack, ahead) }
        stack.push(ahead + 1)
      } else {
        reached[shuttle] = next
        moves.push(next)
      }
    }
  }

  moves
}

// Returns the waits of the shuttles on the stack, from the one that makes `visit` to the top.
fn circle_from(plan: Plan, reached: [VisitId], stack: [VisitId], visit: VisitId) -> CircularWait {
  shuttles = stack.map(goal => plan.shuttle_of(goal))
  start = shuttles.find(plan.shuttle_of(visit)) else panic("its shuttle is on the stack")
  CircularWait { visits: shuttles[start..].map(shuttle => reached[shuttle] + 1) }
}

// Gives `visit` the turn after the one whose end `wait` is for. It can be 0, for no visit.
fn Turns.link(edit self, wait: Wait, visit: VisitId) {
  if wait.needs != 0 { @behind[wait.needs - 1] = visit }
  if visit != 0 { @waits[visit] = wait }
}
