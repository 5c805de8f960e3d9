// Names what's wrong with a plan that can't be scheduled. It needn't be quick for one that can.
import ./plan { Plan, VisitId }

// The plan has `second` begin while `first` is still in the cell.
pub data Collision { first: VisitId, second: VisitId }

// Each of these visits waits for the shuttle of the next one to move, and the last for the first's.
pub data CircularWait { visits: List<VisitId> }

// Fails with the plan's earliest collision, or else with a circular wait.
pub fn refuse(plan: Plan) { refuse_circle(plan, turns_ahead(plan)) }

// Returns, for each visit, the one that's planned before it in its cell.
fn turns_ahead(plan: Plan) -> List<VisitId?> {
  ticks = plan.ticks()
  var by_tick = List.filled_by(plan.visits.size, visit => u32(visit))
  by_tick.sort_by_int(visit => ticks[visit])

  var ahead = List<VisitId?>.filled(plan.visits.size, none)
  var latest = List<VisitId?>.filled(plan.cells.size, none)
  for second in by_tick {
    first = replace(edit latest[plan.visits[second]], second) else continue

    // A shuttle stays in its last cell for good.
    if plan.is_last(first) or ticks[first + 1] > ticks[second] { fail Collision { first, second } }
    ahead[second] = first
  }

  ahead
}

// Drives each shuttle to its end, after whatever it has to wait for.
fn refuse_circle(plan: Plan, turns_ahead: [VisitId?]) {
  var reached = plan.starts()

  // Each goal on the stack is what the shuttle of the one below it is waiting for.
  var stack = List<VisitId>(), is_on_stack = List.filled(reached.size, false)
  for end in plan.ends {
    stack.push(end)
    while stack.last() is some(goal) {
      shuttle = plan.shuttle_of(goal)
      is_on_stack[shuttle] = true
      next = reached[shuttle] + 1
      if next > goal {
        is_on_stack[shuttle] = false
        stack.pop()
      } else if turns_ahead[next] is some(ahead) and reached[plan.shuttle_of(ahead)] <= ahead {
        if is_on_stack[plan.shuttle_of(ahead)] { fail circle_from(plan, reached, stack, ahead) }
        stack.push(ahead + 1)
      } else {
        reached[shuttle] = next
      }
    }
  }
}

// Returns the waits of the shuttles on the stack, from the one that makes `visit` to the top.
fn circle_from(plan: Plan, reached: [VisitId], stack: [VisitId], visit: VisitId) -> CircularWait {
  shuttles = stack.map(goal => plan.shuttle_of(goal))
  start = shuttles.find(plan.shuttle_of(visit)) else panic("its shuttle is on the stack")
  CircularWait { visits: shuttles[start..].map(shuttle => reached[shuttle] + 1) }
}
