// The handoffs: those orderings between shuttles that no others imply.
//
// Only two things come directly before a visit: its shuttle's previous visit, and the end of the
// turn ahead of it in the cell. So that turn's ordering is implied exactly when the shuttle already
// knows, from its earlier waits, that the turn has ended. For the plan, vector clocks find that
// out.
//
// A swap only casts doubt on the orderings near it. Each of those is settled by a search when its
// giver gets there, so that's done once, however many swaps have come between.
import masks
import ./clocks
import ./plan { Plan, ShuttleId, VisitId }
import ./schedule { Schedule, batch_size }
import ./search { Search }
import ./turns { Swap, Turns, Wait }

// What the end of a visit means for the turn behind it.
type Ordering =
  | dropped  // Others imply it, or there's no turn behind.
  | kept
  | awaited  // It's kept, and the taker is asleep until it's met.
  | in_doubt

pub type Handoffs { orderings: List<Ordering>, search: Search }

// `news` has a bit for each of the schedule's moves, as `clocks.moves_with_news` returns it.
pub fn Handoffs.of(plan: Plan, schedule: Schedule, news: [u8]) -> Handoffs {
  var orderings = List.filled(plan.visits.size, Ordering.dropped)
  schedule.each_batch_of_turns(plan, (batch, turns) => {
    var bits = news[batch * batch_size / clocks.word_size..].load_le64_padded()
    while bits != 0 {
      orderings[turns[masks.first_set_bit(bits)].needs - 1] = :kept
      bits = masks.clear_first_set_bit(bits)
    }
  })

  Handoffs { orderings, search: Search.new(plan.routes.size) }
}

// Sets `takers` to the visits from `start` up to `end` that wait for one of the plan's handoffs.
pub fn Handoffs.find_takers(
  self,
  waits: [Wait],
  start: VisitId,
  end: VisitId,
  edit takers: List<VisitId>,
) {
  takers.grow_to(end - start, 0)
  var count = 0
  for visit in start..end {
    waits.prefetch(Int(visit) + 256)
    if waits.get(Int(visit) + 32) is some(coming) { @orderings.prefetch(coming.needs) }
    needs = waits[visit].needs
    takers[count] = visit
    count += Int((needs != 0) & (@orderings[max(needs, 1) - 1] is :kept))
  }

  takers.truncate(count)
}

pub fn Handoffs.count(self) -> Int { @orderings.count(ordering => ordering is :kept) }

pub fn Handoffs.prefetch(self, visit: Int) { @orderings.prefetch(visit) }

// Notes that a shuttle is asleep until `visit` ends. That's never implied, since everything else
// that the shuttle waits for has happened.
pub fn Handoffs.await(edit self, visit: VisitId) { @orderings[visit] = :awaited }

// Signals the handoffs that a shuttle meets on its way from its counter to `end`, and returns how
// many there are. It calls `notify` for those that a taker may be asleep for.
pub inline fn Handoffs.signal(
  edit self,
  plan: Plan,
  turns: Turns,
  progress: [VisitId],
  giver: ShuttleId,
  end: VisitId,
  notify: fn(ShuttleId, VisitId),
) -> Int {
  var count = 0, searched: (ShuttleId, VisitId)? = none
  @orderings.prefetch(Int(end) + 64)
  turns.prefetch_behind(Int(end) + 16)
  for visit in progress[giver]..end {
    invariant searched is none or @search.is_under_way(turns.waits, progress)

    ordering = @orderings[visit]
    count += Int(ordering is :kept)
    if ordering is :dropped | :kept { continue }
    behind = turns.behind_of(visit) else continue
    taker = plan.shuttle_of(behind)
    if ordering is :in_doubt {
      // All that was found for an earlier visit of the same taker comes before this one too.
      if not (searched is some((shuttle, earlier)) and shuttle == taker and earlier < behind) {
        @search.clear()
      }

      searched = (taker, behind)
      @search.add_goal(turns, progress, taker, behind - 1)
      if @search.waits_for(turns, progress, giver, visit + 1) { continue }
    }

    count += 1
    notify(taker, behind)
  }

  count
}

// Casts doubt on the orderings that `swaps` may have changed, which `turns` already has.
pub fn Handoffs.revise(edit self, plan: Plan, turns: Turns, progress: [VisitId], swaps: [Swap]) {
  // A move that leads up to the leader's exit has a new taker, or a new way to reach its taker.
  @search.clear()
  for swap in swaps {
    @search.add_goal(turns, progress, plan.shuttle_of(swap.leader), swap.leader_exit())
  }

  @search.finish(turns, progress)
  for span in @search.spans { @orderings[span.from..span.to].fill(:in_doubt) }

  // One that only leads up to a yielder's exit may have lost the way that went through the leader.
  done = @search.spans.size
  for swap in swaps {
    @orderings[swap.yielder_entry()..swap.yielder_exit()].fill(:in_doubt)
    @search.add_goal(turns, progress, plan.shuttle_of(swap.yielder), swap.yielder_exit())
  }

  @search.finish(turns, progress)
  for span in @search.spans[done..] {
    for edit ordering in @orderings[span.from..span.to] {
      ordering = if ordering is :dropped { :in_doubt } else { ordering }
    }
  }
}
