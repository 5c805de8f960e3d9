// The handoffs: those orderings between shuttles that no others imply.
//
// Only two things come directly before a visit: its shuttle's previous visit, and the end of the
// turn ahead of it in the cell. So that turn's ordering is implied exactly when the shuttle already
// knows, from its earlier waits, that the turn has ended. Vector clocks find that out. Each shuttle
// carries what it knows of the others' progress, leaves a copy in each cell that it quits, and
// picks up the copy in each cell that it enters.
//
// A swap only casts doubt on the orderings near it. Each of those is settled by a search when its
// giver gets there, so that's done once, however many swaps have come between.
import parallel
import ./plan { Plan, ShuttleId, VisitId }
import ./search { Search }
import ./turns { Swap, Turns }

// What the end of a visit means for the turn behind it.
type Ordering =
  | dropped  // Others imply it, or there's no turn behind.
  | kept
  | awaited  // It's kept, and the taker is asleep until it's met.
  | in_doubt

pub type Handoffs { orderings: List<Ordering>, search: Search }

pub fn Handoffs.of(plan: Plan, turns: Turns) -> Handoffs {
  starts = plan.starts()
  moves = turns.moves_toward(plan, starts, plan.ends())
  orderings = List.filled(plan.visits.size, Ordering.dropped)
  var handoffs = Handoffs { orderings, search: Search.new(starts.size) }
  handoffs.decide(turns, Replay.of(plan, turns, starts, moves), starts.size)
  handoffs
}

// Returns the visit whose end `visit` has to wait for, if the plan has a handoff between them.
pub fn Handoffs.awaited_by(self, turns: Turns, visit: VisitId) -> VisitId? {
  ahead = try turns.ahead_of(visit)
  if @orderings[ahead] is :kept { ahead } else { none }
}

pub fn Handoffs.count(self) -> Int { @orderings.count(ordering => ordering is :kept) }

// Notes that a shuttle is asleep until `visit` ends. That's never implied, since everything else
// that the shuttle waits for has happened.
pub fn Handoffs.await(edit self, visit: VisitId) { @orderings[visit] = :awaited }

// Signals the handoffs that a shuttle meets on its way from its counter to `end`, and returns how
// many there are. It calls `notify` for those that a taker may be asleep for.
pub inline fn Handoffs.signal(
  edit self,
  plan: Plan,
  turns: Turns,
  progress: [VisitId],
  giver: ShuttleId,
  end: VisitId,
  notify: fn(ShuttleId, VisitId),
) -> Int {
  var count = 0, searched: (ShuttleId, VisitId)? = none
  for visit in progress[giver]..end {
    ordering = @orderings[visit]
    count += Int(ordering is :kept)
    if ordering is :dropped | :kept { continue }
    behind = turns.behind_of(visit) else continue
    taker = plan.shuttle_of(behind)
    if ordering is :in_doubt {
      // All that was found for an earlier visit of the same taker comes before this one too.
      if not (searched is some((shuttle, earlier)) and shuttle == taker and earlier < behind) {
        @search.clear()
      }

      searched = (taker, behind)
      @search.add_goal(progress, taker, behind - 1)
      if @search.waits_for(turns, progress, giver, visit + 1) { continue }
    }

    count += 1
    notify(taker, behind)
  }

  count
}

// Casts doubt on the orderings that `swaps` may have changed, which `turns` already has.
pub fn Handoffs.revise(edit self, plan: Plan, turns: Turns, progress: [VisitId], swaps: [Swap]) {
  // A move that leads up to the leader's exit has a new taker, or a new way to reach its taker.
  @search.clear()
  for swap in swaps {
    @search.add_goal(progress, plan.shuttle_of(swap.leader), swap.leader_exit())
  }

  @search.finish(turns, progress)
  for span in @search.spans { @orderings[span.from..span.to].fill(:in_doubt) }

  // One that only leads up to a yielder's exit may have lost the way that went through the leader.
  done = @search.spans.size
  for swap in swaps {
    @orderings[swap.yielder_entry()..swap.yielder_exit()].fill(:in_doubt)
    @search.add_goal(progress, plan.shuttle_of(swap.yielder), swap.yielder_exit())
  }

  @search.finish(turns, progress)
  for span in @search.spans[done..] {
    for edit ordering in @orderings[span.from..span.to] {
      ordering = if ordering is :dropped { :in_doubt } else { ordering }
    }
  }
}

// Keeps the replay's orderings that aren't implied.
fn Handoffs.decide(edit self, turns: Turns, replay: Replay, shuttle_count: Size) {
  groups = shuttle_count.ceil_div(lanes)
  for verdicts in parallel.filled_by(groups, group => replay.verdicts(u32(group * lanes))) {
    for verdict in verdicts {
      if verdict.is_kept { @orderings[turns.waits[verdict.visit].needs - 1] = :kept }
    }
  }
}

// A clock for every shuttle would take memory in proportion to shuttles times cells. So one pass
// follows only this many shuttles, whose counters fill a cache line, and passes run side by side.
const lanes = 16

type Clock = [VisitId; lanes]

// A position in a pass's list of clocks. The shuttles' come first.
type Slot = u32

data Move {
  visit: VisitId,
  shuttle: ShuttleId,
  entered: Slot,
  left: Slot,
  giver: ShuttleId = 0,  // The move waits for this shuttle
  needs: VisitId = 0,    // to get this far. It's 0 if there's no wait, as no move leads to visit 0.
}

// Moves in a possible order, with all that a pass needs looked up in advance.
type Replay { moves: List<Move>, slot_count: Size }

data Verdict { visit: VisitId, is_kept: Bool }

// `order` has to go on from `progress`, and leave out nothing that its moves wait for.
fn Replay.of(plan: Plan, turns: Turns, progress: [VisitId], order: [VisitId]) -> Replay {
  // Cells share one blank clock until a shuttle has left them.
  blank = u32(plan.routes.size)
  var slots = List.filled(plan.cells.size, blank), slot_count = blank + 1, moves = List<Move>()
  for visit in order {
    edit left = slots[plan.visits[visit - 1]]
    if left == blank {
      left = slot_count
      slot_count += 1
    }

    var move = Move { visit, shuttle: plan.shuttle_of(visit), entered: blank, left }
    if turns.blocker(progress, visit) is some(ahead) {
      move.entered = slots[plan.visits[visit]]
      move.giver = plan.shuttle_of(ahead)
      move.needs = ahead + 1
    }

    moves.push(move)
  }

  Replay { moves, slot_count }
}

// Judges the orderings that wait for the `lanes` shuttles that begin with `first`.
simd fn Replay.verdicts(self, first: ShuttleId) -> List<Verdict> {
  var clocks = List<Clock>.filled(@slot_count, [0; lanes]), verdicts = List<Verdict>()
  for move in @moves {
    // The subtractions wrap, which puts an earlier group's shuttles outside the lanes too.
    giver_lane = move.giver -% first
    own_lane = move.shuttle -% first
    if giver_lane < lanes and move.needs != 0 {
      is_kept = clocks[move.shuttle][giver_lane] < move.needs
      verdicts.push(Verdict { visit: move.visit, is_kept })
    }

    var clock = clocks[move.shuttle]
    found = clocks[move.entered]
    for lane in 0..lanes {
      clock[lane] = if u32(lane) == own_lane { move.visit } else { max(clock[lane], found[lane]) }
    }

    clocks[move.shuttle] = clock
    clocks[move.left] = clock
  }

  verdicts
}
