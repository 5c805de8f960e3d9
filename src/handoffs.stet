// The handoffs: those orderings between shuttles that no others imply.
//
// Only two things come directly before a visit: its shuttle's previous visit, and the end of the
// turn ahead of it in the cell. So that turn's ordering is implied exactly when the shuttle already
// knows, from its earlier waits, that the turn has ended. For the plan, vector clocks find that
// out.
//
// A swap only casts doubt on the orderings near it. Each of those is settled by a search when its
// giver gets there, so that's done once, however many swaps have come between.
import masks
import ./clocks
import ./plan { Plan, ShuttleId, VisitId }
import ./schedule { Schedule, batch_size }
import ./search { Search }
import ./stretches { Swap }
import ./turns { Turns, Wait }

// What the end of a visit means for the turn behind it.
type Ordering =
  | dropped  // Others imply it, or there's no turn behind.
  | kept
  | awaited  // It's kept, and the taker is asleep until it's met.
  | in_doubt

pub type Handoffs {
  orderings: List<Ordering>,
  search: Search,

  // How far along each route swaps have cast doubt on all the orderings, and on the dropped ones.
  all_doubted: Frontier,
  dropped_doubted: Frontier,
}

// `news` has a bit for each of the schedule's moves, as `clocks.moves_with_news` returns it.
pub fn Handoffs.of(plan: Plan, schedule: Schedule, news: [u8]) -> Handoffs {
  var orderings = List.filled(plan.visits.size, Ordering.dropped)
  schedule.each_batch_of_turns(plan, (batch, turns) => {
    var bits = news[batch * batch_size / clocks.word_size..].load_le64_padded()
    while bits != 0 {
      orderings[turns[masks.first_set_bit(bits)].needs - 1] = :kept
      bits = masks.clear_first_set_bit(bits)
    }
  })

  Handoffs {
    orderings,
    search: Search.new(plan.routes.size),
    all_doubted: Frontier { visits: plan.starts() },
    dropped_doubted: Frontier { visits: plan.starts() },
  }
}

// Sets `takers` to the visits from `start` up to `end` that wait for one of the plan's handoffs.
pub fn Handoffs.find_takers(
  self,
  waits: [Wait],
  start: VisitId,
  end: VisitId,
  edit takers: List<VisitId>,
) {
  takers.grow_to(end - start, 0)
  var count = 0
  for visit in start..end {
    waits.prefetch(Int(visit) + 256)
    if waits.get(Int(visit) + 32) is some(coming) { @orderings.prefetch(coming.needs) }
    needs = waits[visit].needs
    takers[count] = visit
    count += Int((needs != 0) & (@orderings[max(needs, 1) - 1] is :kept))
  }

  takers.truncate(count)
}

pub fn Handoffs.count(self) -> Int { @orderings.count(ordering => ordering is :kept) }

pub fn Handoffs.prefetch(self, visit: Int) { @orderings.prefetch(visit) }

// Notes that a shuttle is asleep until `visit` ends. That's never implied, since everything else
// that the shuttle waits for has happened.
pub fn Handoffs.await(edit self, visit: VisitId) {
  claim @would_wake(visit) and @wakes_all_of(old self)

  @orderings[visit] = :awaited
}

// A shuttle that's asleep until this visit ends will be signaled then.
pub spec fn Handoffs.would_wake(self, visit: Int) -> Bool {
  0 <= visit < @orderings.size and @orderings[visit] is :awaited | :in_doubt
}

pub spec fn Handoffs.wakes_all_of(self, earlier: Handoffs) -> Bool {
  every visit in 0..earlier.orderings.size {
    if earlier.would_wake(visit) { @would_wake(visit) }
  }
}

// The turn ahead of the taker's visit has ended.
pub data Signal { taker: ShuttleId, visit: VisitId }

// Each signal is for a turn that ends between these two counts, and no two are for the same one.
pub spec fn are_due(signals: [Signal], plan: Plan, waits: [Wait], from: Int, to: Int) -> Bool {
  (every signal in signals {
    signal.visit < waits.size
      and signal.taker == plan.owner(signal.visit)
      and from < waits[signal.visit].needs <= to
  })
    and every j in 0..signals.size {
      every i in 0..j { signals[i].visit != signals[j].visit }
    }
}

// Each shuttle that's asleep until one of these visits ends has a signal.
pub spec fn Handoffs.wakes_by(
  self,
  signals: [Signal],
  waits: [Wait],
  progress: [VisitId],
  plan: Plan,
  from: Int,
  to: Int,
) -> Bool {
  every shuttle, at in progress {
    if at + 1 < waits.size
        and plan.owner(at + 1) == shuttle
        and from < waits[at + 1].needs <= to
        and @would_wake(waits[at + 1].needs - 1) {
      any signal in signals { signal.visit == at + 1 }
    }
  }
}

// Signals the handoffs that a shuttle meets on its way from its counter to `end`, and returns how
// many there are. It sets `signals` to those that a taker may be asleep for.
pub inline fn Handoffs.signal(
  edit self,
  plan: Plan,
  turns: Turns,
  progress: [VisitId],
  giver: ShuttleId,
  end: VisitId,
  edit signals: List<Signal>,
) -> Int {
  proved require turns.are_sound(plan, progress)
    and giver < progress.size
    and progress[giver] <= end <= plan.routes[giver].last
  claim @wakes_all_of(old self)
  claim are_due(signals, plan, turns.waits, progress[giver], end)
  claim (old self).wakes_by(signals, turns.waits, progress, plan, progress[giver], end)

  // The orderings that have been met no longer matter.
  @all_doubted.raise(giver, end)
  @dropped_doubted.raise(giver, end)

  signals.clear()
  var count = 0, searched: (ShuttleId, VisitId)? = none
  @orderings.prefetch(Int(end) + 64)
  turns.prefetch_behind(Int(end) + 16)
  for visit in progress[giver]..end {
    invariant @orderings == old @orderings
    invariant if searched is some((shuttle, earlier)) {
      @search.is_under_way(turns, progress)
        and shuttle < progress.size
        and progress[shuttle] < earlier
    }

    invariant are_due(signals, plan, turns.waits, progress[giver], visit)
    invariant (old self).wakes_by(signals, turns.waits, progress, plan, progress[giver], visit)

    ordering = @orderings[visit]
    count += Int(ordering is :kept)
    if ordering is :dropped | :kept { continue }
    behind = turns.behind_of(visit) else continue
    taker = plan.shuttle_of(behind)
    prove turns.places.is_before(plan, visit, behind) and progress[taker] < behind
    if ordering is :in_doubt {
      // All that was found for an earlier visit of the same taker comes before this one too.
      if not (searched is some((shuttle, earlier)) and shuttle == taker and earlier < behind) {
        @search.clear()
      }

      searched = (taker, behind)
      @search.add_goal(turns, progress, taker, behind - 1)
      if @search.waits_for(turns, progress, giver, visit + 1) { continue }
    }

    count += 1
    signals.push(Signal { taker, visit: behind })
  }

  count
}

// Casts doubt on the orderings that `swaps` may have changed, which `turns` already has.
pub fn Handoffs.revise(edit self, plan: Plan, turns: Turns, progress: [VisitId], swaps: [Swap]) {
  proved require every swap in swaps { swap.is_allowed(plan, progress) }
  proved require turns.waits.size == plan.visits.size
    and every swap in swaps { swap.leader + swap.length < plan.visits.size }

  // Whoever now waits for a turn in one of the stretches is woken, and so is whoever would have
  // been.
  claim @wakes_all_of(old self)
  claim every swap in swaps {
    every visit in 0..plan.visits.size {
      if swap.is_leaders(visit) or swap.is_yielders(visit) { @would_wake(visit) }
    }
  }

  // The turns in a stretch have new takers, and so has each that's now ahead of the leader's.
  var longest: u32 = 0
  for filled, swap in swaps {
    invariant every earlier in swaps[..filled] {
      every visit in 0..plan.visits.size {
        if earlier.is_leaders(visit) or earlier.is_yielders(visit) { @would_wake(visit) }
      }
    }

    @orderings[swap.leader..swap.leader_exit()].fill(:in_doubt)
    @orderings[swap.yielder_entry()..swap.yielder_exit()].fill(:in_doubt)
    while longest < swap.length {
      if turns.blocker(progress, swap.leader + longest) is some(ahead) {
        @orderings[ahead] = :in_doubt
      }

      longest += 1
    }
  }

  @doubt_up_to_exits(plan, turns, swaps)
}

// Casts doubt on the orderings of the moves that lead up to the two shuttles' exits.
fn Handoffs.doubt_up_to_exits(edit self, plan: Plan, turns: Turns, swaps: [Swap]) {
  claim @wakes_all_of(old self)

  // A move that leads up to the leader's may have a new way to reach its taker.
  @all_doubted.advance(plan, turns, swaps, Swap.leader_exit, edit @search)
  for span in @search.spans {
    @orderings[span.from..span.to].fill(:in_doubt)
    @dropped_doubted.raise(span.shuttle, span.to)
  }

  // One that only leads up to a yielder's may have lost the way that went through the leader.
  @dropped_doubted.advance(plan, turns, swaps, Swap.yielder_exit, edit @search)
  for span in @search.spans {
    for edit ordering in @orderings[span.from..span.to] {
      ordering = if ordering is :dropped { :in_doubt } else { ordering }
    }
  }
}

// A visit on each route. Like the counters, it takes in all that its moves wait for, so a search
// can stop there.
type Frontier { visits: List<VisitId> }

inline fn Frontier.raise(edit self, shuttle: ShuttleId, visit: VisitId) {
  @visits[shuttle] = max(@visits[shuttle], visit)
}

// Takes in one exit of each swap, with all that it waits for. The search is left with the moves
// that are new.
inline fn Frontier.advance(
  edit self,
  plan: Plan,
  turns: Turns,
  swaps: [Swap],
  exit_of: fn(Swap) -> VisitId,
  edit search: Search,
) {
  search.clear()
  for swap in swaps {
    exit = exit_of(swap)
    search.add_goal(turns, @visits, plan.shuttle_of(exit), exit)
  }

  search.finish(turns, @visits)
  for span in search.spans { @visits[span.shuttle] = span.to }
}
