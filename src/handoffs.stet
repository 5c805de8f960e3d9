// The handoffs: those orderings between shuttles that no others imply.
//
// Only two things come directly before a visit: its shuttle's previous visit, and the end of the
// turn ahead of it in the cell. So that turn's ordering is implied exactly when the shuttle already
// knows, from its earlier waits, that the turn has ended. Vector clocks find that out. Each shuttle
// carries what it knows of the others' progress, leaves a copy in each cell that it quits, and
// picks up the copy in each cell that it enters.
import parallel
import ./plan { Plan, ShuttleId, VisitId }
import ./turns { Swap, Turns }

pub type Handoffs { is_kept: List<Bool> }  // for each visit, whether it waits for the turn ahead

pub fn Handoffs.of(plan: Plan, turns: Turns) -> Handoffs {
  starts = plan.starts()
  moves = turns.moves_toward(plan, starts, plan.ends())
  var handoffs = Handoffs { is_kept: List.filled(plan.visits.size, false) }
  handoffs.decide(Replay.of(plan, turns, starts, moves), List.filled_by(starts.size, s => u32(s)))
  handoffs
}

// Returns the visit whose end `visit` has to wait for, if there's a handoff between them.
pub fn Handoffs.awaited_by(self, turns: Turns, visit: VisitId) -> VisitId? {
  if @is_kept[visit] { turns.ahead_of(visit) } else { none }
}

// Returns the visit that has to wait for the end of `visit`, if there's a handoff between them.
pub fn Handoffs.taker_of(self, turns: Turns, visit: VisitId) -> VisitId? {
  behind = try turns.behind_of(visit)
  if @is_kept[behind] { behind } else { none }
}

pub fn Handoffs.count(self) -> Int { @is_kept.count(is_kept => is_kept) }

// Brings the handoffs up to date with `swaps`, which `turns` already has. An ordering that they
// used to imply may now be needed, and the other way around. No ordering that's already met at
// `progress` is needed, so the caller must see that nobody acts at an earlier time than that.
pub fn Handoffs.revise(edit self, plan: Plan, turns: Turns, progress: [VisitId], swaps: [Swap]) {
  var exits = List<VisitId>()
  for swap in swaps {
    exits.extend([swap.leader_exit(), swap.yielder_exit()])
    for visit in swap.leader..swap.leader_exit() { @is_kept[visit] = false }
  }

  // An ordering can only be affected if the move that it waits for leads up to a swapped stretch.
  // So the replay stops at the last of those, and the rest of the plan isn't looked at.
  leading_up = swapped_moves_toward(plan, turns, progress, exits)
  affected = leading_up.filter_map(visit => turns.behind_of(visit - 1))
  replay = Replay.of(plan, turns, progress, swapped_moves_toward(plan, turns, progress, affected))
  @decide(replay, leading_up.map(visit => plan.shuttle_of(visit)))
}

fn swapped_moves_toward(
  plan: Plan,
  turns: Turns,
  progress: [VisitId],
  goals: [VisitId],
) -> List<VisitId> {
  turns.moves_toward(plan, progress, goals) catch _ { panic("a swap never makes a circular wait") }
}

// Keeps or drops each of the replay's orderings that waits for one of `givers`.
fn Handoffs.decide(edit self, replay: Replay, givers: [ShuttleId]) {
  groups = Set.of(givers.map(shuttle => shuttle / lanes)).keys()
  for verdicts in parallel.map(groups, group => replay.verdicts(group * lanes)) {
    for verdict in verdicts { @is_kept[verdict.visit] = verdict.is_kept }
  }
}

// A clock for every shuttle would take memory in proportion to shuttles times cells. So one pass
// follows only this many shuttles, whose counters fill a cache line, and passes run side by side.
const lanes = 16

type Clock = [VisitId; lanes]

// A position in a pass's list of clocks. The shuttles' come first.
type Slot = u32

data Move {
  visit: VisitId,
  shuttle: ShuttleId,
  entered: Slot,
  left: Slot,
  giver: ShuttleId = 0,  // The move waits for this shuttle
  needs: VisitId = 0,    // to get this far. It's 0 if there's no wait, as no move leads to visit 0.
}

// Moves in a possible order, with all that a pass needs looked up in advance.
type Replay { moves: List<Move>, slot_count: Size }

data Verdict { visit: VisitId, is_kept: Bool }

// `order` has to go on from `progress`, and leave out nothing that its moves wait for.
fn Replay.of(plan: Plan, turns: Turns, progress: [VisitId], order: [VisitId]) -> Replay {
  // Cells share one blank clock until a shuttle has left them.
  blank = u32(plan.routes.size)
  var slots = List.filled(plan.cells.size, blank), slot_count = blank + 1, moves = List<Move>()
  for visit in order {
    edit left = slots[plan.visits[visit - 1].cell]
    if left == blank {
      left = slot_count
      slot_count += 1
    }

    var move = Move { visit, shuttle: plan.shuttle_of(visit), entered: blank, left }
    if turns.blocker(plan, progress, visit) is some(ahead) {
      move.entered = slots[plan.visits[visit].cell]
      move.giver = plan.shuttle_of(ahead)
      move.needs = ahead + 1
    }

    moves.push(move)
  }

  Replay { moves, slot_count }
}

// Judges the orderings that wait for the `lanes` shuttles that begin with `first`.
simd fn Replay.verdicts(self, first: ShuttleId) -> List<Verdict> {
  var clocks = List<Clock>.filled(@slot_count, [0; lanes]), verdicts = List<Verdict>()
  for move in @moves {
    // The subtractions wrap, which puts an earlier group's shuttles outside the lanes too.
    giver_lane = move.giver -% first
    own_lane = move.shuttle -% first
    if giver_lane < lanes and move.needs != 0 {
      is_kept = clocks[move.shuttle][giver_lane] < move.needs
      verdicts.push(Verdict { visit: move.visit, is_kept })
    }

    var clock = clocks[move.shuttle]
    found = clocks[move.entered]
    for lane in 0..lanes {
      clock[lane] = if u32(lane) == own_lane { move.visit } else { max(clock[lane], found[lane]) }
    }

    clocks[move.shuttle] = clock
    clocks[move.left] = clock
  }

  verdicts
}
