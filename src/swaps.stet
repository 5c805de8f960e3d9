// Swapping turns, so that a shuttle needn't wait for one that's stuck.
part of turns

// Two shuttles change places over all the consecutive cells that they share. Over any less, one
// would have to get past the other inside the stretch.
pub data Swap {
  leader: VisitId,   // where the shuttle that now goes first enters the stretch
  yielder: VisitId,  // the other shuttle's visit to that same cell
  length: u32 = 1,
  is_head_on: Bool = false,
}

// The shuttle would be refused again until one of the visits in `until` has begun, or a swap has
// let its shuttle go first as far as that visit.
pub data Refusal { reason: Reason, until: List<VisitId> }

pub type Reason =
  | entered       // One of the two has entered the stretch.
  | turn_between  // A third shuttle has a turn between theirs, further along it.
  | never_leaves  // The leader parks in it.
  | has_job       // The leader has a job in it with READY or WORK above 0.
  | circular_wait

// There's no need for the swap once the yielder has been through. `others` are the turns that could
// lift the refusal sooner, by going before the one ahead of them.
pub fn Swap.refusal(self, reason: Reason, take others: List<VisitId> = []) -> Refusal {
  others.push(@yielder + 1)
  Refusal { reason, until: others }
}

// Returns the leader's and the yielder's visits to the cell that's `offset` into the stretch.
pub fn Swap.visits(self, offset: u32) -> (VisitId, VisitId) {
  (@leader + offset, if @is_head_on { @yielder - offset } else { @yielder + offset })
}

// The first visits that each shuttle makes in the stretch, and after it.
pub fn Swap.yielder_entry(self) -> VisitId {
  if @is_head_on { @yielder - (@length - 1) } else { @yielder }
}

pub fn Swap.leader_exit(self) -> VisitId { @leader + @length }
pub fn Swap.yielder_exit(self) -> VisitId { @yielder_entry() + @length }

spec fn Swap.theirs(self, offset: Int) -> Int {
  if @is_head_on { @yielder - offset } else { @yielder + offset }
}

// Both routes go on for `offset` from the two visits, and get to the same cell.
spec fn Swap.shares(self, plan: Plan, offset: Int) -> Bool {
  @leader < plan.visits.size
    and @yielder < plan.visits.size
    and plan.routes[plan.owner(@leader)].has(@leader + offset)
    and plan.routes[plan.owner(@yielder)].has(@theirs(offset))
    and plan.visits[@leader + offset] == plan.visits[@theirs(offset)]
}

spec fn Swap.is_shared(self, plan: Plan) -> Bool {
  @length > 0
    and @shares(plan, 0)
    and @shares(plan, @length - 1)
    and every offset in 0..Int(@length) { @shares(plan, offset) }
}

// The same two visits, with the yielder's route followed the other way.
spec fn Swap.reversed(self) -> Swap { Swap { ..self, is_head_on: not @is_head_on } }

// In each cell of the stretch, the two shuttles' visits are partners. Any other is its own.
spec fn Swap.partner(self, visit: Int) -> Int {
  if @is_leaders(visit) { return @theirs(visit - @leader) }
  if @is_yielders(visit) { @leader + @offset_of(visit) } else { visit }
}

pub spec fn Swap.is_leaders(self, visit: Int) -> Bool { @leader <= visit < @leader + @length }
pub spec fn Swap.is_yielders(self, visit: Int) -> Bool { 0 <= @offset_of(visit) < @length }

// How far into the stretch one of the yielder's visits is.
spec fn Swap.offset_of(self, visit: Int) -> Int {
  if @is_head_on { @yielder - visit } else { visit - @yielder }
}

// The routes have no more cells in common next to the stretch, at either end or in either
// direction.
spec fn Swap.is_whole(self, plan: Plan) -> Bool {
  @is_shared(plan)
    and not @shares(plan, -1)
    and not @shares(plan, @length)
    and not @reversed().shares(plan, -1)
    and not @reversed().shares(plan, 1)
}

// The swap is of two shuttles, over the whole stretch that they share, and neither has entered it.
// The leader doesn't park in it, and has no READY or WORK there.
pub spec fn Swap.is_allowed(self, plan: Plan, progress: [VisitId]) -> Bool {
  @is_whole(plan)
    and plan.owner(@leader) != plan.owner(@yielder)
    and @leader + @length <= plan.routes[plan.owner(@leader)].last
    and (every job in plan.jobs.all {
      if @is_leaders(job.visit) { (job.ready else 0) == 0 and (job.work else 0) == 0 }
    })
    and progress.size == plan.routes.size
    and every offset in 0..Int(@length) {
      progress[plan.owner(@leader)] < @leader + offset
        and progress[plan.owner(@yielder)] < @theirs(offset)
    }
}

// A turn has only overtaken another where one of these swaps says so.
pub spec fn Places.differ_only_by(self, earlier: Places, plan: Plan, swaps: [Swap]) -> Bool {
  @of.size == plan.visits.size
    and earlier.of.size == plan.visits.size
    and every first in 0..@of.size {
      every second in 0..@of.size {
        if @is_before(plan, first, second) and not earlier.is_before(plan, first, second) {
          any swap in swaps { swap.is_leaders(first) and swap.partner(first) == second }
        }
      }
    }
}

// Apart from the leader's, a wait has only changed to one for a turn in a stretch.
pub spec fn change_only_near(waits: [Wait], earlier: [Wait], plan: Plan, swaps: [Swap]) -> Bool {
  waits.size == earlier.size and every visit, wait in waits {
    wait == earlier[visit] or any swap in swaps {
      plan.owner(visit) == plan.owner(swap.leader)
        or swap.is_leaders(wait.needs - 1)
        or swap.is_yielders(wait.needs - 1)
    }
  }
}

// Puts a shuttle's next visit at the front of its cell's queue, by swapping it with each unfinished
// turn ahead. If any of those swaps is refused, none is made.
pub fn Turns.take_turn(
  edit self,
  plan: Plan,
  progress: [VisitId],
  visit: VisitId,
  edit search: Search,
) -> List<Swap> {
  require visit == progress[plan.shuttle_of(visit)] + 1
  proved require @are_sound(plan, progress) and visit < plan.visits.size

  // Whether or not it's refused, the turns are still in queues, with no circular wait.
  claim @are_sound(plan, progress)
  claim if fails { @places == old @places and @waits == old @waits }
  claim if succeeds { change_only_near(@waits, old @waits, plan, result) }
  claim if succeeds {
    @places.differ_only_by(old @places, plan, result)
      and every swap in result { swap.leader == visit and swap.is_allowed(plan, progress) }
  }

  claim if succeeds { @blocker(progress, visit) is none }

  @check_for_oncoming(plan, progress, visit)
  var swaps = List<Swap>(), exit = visit, rank = @ranks[visit]
  spec var history: List<Places> = [@places]
  {
    while @blocker(progress, visit) is some(ahead) {
      invariant @are_sound_but_for(plan, progress, visit, exit, rank)
      invariant visit <= exit <= plan.routes[plan.owner(visit)].last
      invariant history.size == swaps.size + 1
        and history[0] == old @places
        and history[swaps.size] == @places
      invariant every index, made in swaps {
        made.can_exchange(plan, history[index + 1])
          and history[index + 1].exchanged(made) == history[index]
      }

      invariant @places.differ_only_by(old @places, plan, swaps)

      swap = shared_stretch(plan, visit, ahead)
      @try_swap(plan, progress, swap, proof_only(exit), proof_only(rank))
      swaps.push(swap)
      exit = max(exit, swap.leader_exit())
      rank = min(rank, @ranks[swap.yielder_entry()])
      spec history = history + [@places]
    }

    // To search after each swap would go over the same moves again and again.
    @bring_forward(plan, progress, swaps, visit, exit, rank, edit search)
  } catch refusal {
    for left, made in reverse swaps {
      invariant @are_linked(plan) and @places == history[left] and @ranks == old @ranks

      @exchange(plan, made)
    }

    proof places_decide_waits(plan, @places, @waits, old @waits)
    fail refusal
  }

  swaps
}

// Fails if a shuttle that's further ahead than the nearest has entered its stretch. To find that
// out first saves making all the swaps before that one's, and undoing them.
fn Turns.check_for_oncoming(self, plan: Plan, progress: [VisitId], visit: VisitId) {
  var turn = @blocker(progress, visit) else return
  while @blocker(progress, turn) is some(ahead) {
    at = progress[@waits[turn].giver]
    if plan.visits.get(Int(visit) + (ahead - at)) == plan.visits[at] {
      swap = shared_stretch(plan, visit, ahead)
      if at >= swap.yielder_entry() { fail swap.refusal(:entered) }
    }

    turn = ahead
  }
}

// The stretch begins at `leader`. Had its shuttle come through the same cell as the other's, that
// one would be in the stretch already, and the swap is refused anyway.
fn shared_stretch(plan: Plan, leader: VisitId, yielder: VisitId) -> Swap {
  claim if succeeds { result.leader == leader and result.yielder == yielder }

  // It goes on until the routes part, and they part at once the other way.
  claim if succeeds and result.shares(plan, 0) {
    result.is_shared(plan)
      and not result.shares(plan, result.length)
      and not result.reversed().shares(plan, 1)
  }

  along = extended(plan, Swap { leader, yielder })
  against = extended(plan, Swap { leader, yielder, is_head_on: true })

  // If the yielder turns back, its route meets the leader's both ways. To swap over only one of
  // them would make a circle.
  if min(along.length, against.length) > 1 { fail along.refusal(:circular_wait) }
  if against.length > 1 { against } else { along }
}

fn extended(plan: Plan, take swap: Swap) -> Swap {
  claim result == Swap { ..swap, length: result.length }
  claim if swap.is_shared(plan) {
    result.is_shared(plan) and not result.shares(plan, result.length)
  }

  leader_end = plan.ends[plan.shuttle_of(swap.leader)]
  route = plan.route_of(swap.yielder)
  yielder_end = if swap.is_head_on { route.first } else { route.last }
  loop {
    (leader, yielder) = swap.visits(swap.length - 1)
    if leader == leader_end or yielder == yielder_end { return swap }
    (next_leader, next_yielder) = swap.visits(swap.length)
    if plan.visits[next_leader] != plan.visits[next_yielder] { return swap }
    swap.length += 1
  }
}

// This doesn't look for a circle. `exit` and `rank` are those of the leader's earlier swaps.
fn Turns.try_swap(
  edit self,
  plan: Plan,
  progress: [VisitId],
  swap: Swap,
  exit: ProofOnly<VisitId>,
  rank: ProofOnly<u32>,
) {
  proved require @are_sound_but_for(plan, progress, swap.leader, exit, rank)
    and swap.is_shared(plan)
  proved require exit <= plan.routes[plan.owner(swap.leader)].last
  proved require not swap.shares(plan, swap.length) and not swap.reversed().shares(plan, 1)
  proved require @places.is_just_before(plan, swap.yielder, swap.leader)
    and progress[plan.owner(swap.leader)] + 1 == swap.leader
  claim @ranks == old @ranks
  claim if fails { identical(self, old self) }
  claim if succeeds {
    @are_sound_but_for(
      plan,
      progress,
      swap.leader,
      max(exit, swap.leader + swap.length),
      min(rank, @ranks[min(swap.theirs(0), swap.theirs(swap.length - 1))]),
    )
  }

  claim if succeeds {
    swap.can_exchange(plan, @places) and @places.exchanged(swap) == old @places
  }

  claim if succeeds {
    swap.is_allowed(plan, progress)
      and @places.differ_only_by(old @places, plan, [swap])
      and change_only_near(@waits, old @waits, plan, [swap])
  }

  leading = plan.shuttle_of(swap.leader)
  yielding = plan.shuttle_of(swap.yielder)
  if progress[leading] >= swap.leader or progress[yielding] >= swap.yielder_entry() {
    fail swap.refusal(:entered)
  }

  if swap.leader_exit() > plan.ends[leading] { fail swap.refusal(:never_leaves) }
  if plan.jobs.between(swap.leader, swap.leader_exit()).any(job => job.can_take_time()) {
    fail swap.refusal(:has_job)
  }

  for offset in 0..swap.length {
    invariant every done in 0..Int(offset) {
      @places.is_just_before(plan, swap.theirs(done), swap.leader + done)
    }

    (leader, yielder) = swap.visits(offset)

    // Where a yielder turns back, the leader may have passed that visit in the swap before.
    ahead = @ahead_of(leader) else fail swap.refusal(:circular_wait)
    if ahead != yielder { fail swap.refusal(:turn_between, [ahead]) }
  }

  proof exchange_can_be_undone(swap, plan, @places)
  proof exchange_keeps_other_turns(swap, plan, @places)
  proof stretch_begins_at_leader(swap, plan, self, progress, exit, rank)
  @exchange(plan, swap)
  prove @places.are_kept(plan, progress)
  proof exchange_keeps_timetable(swap, plan, old self, self, progress, exit, rank)
  proof exchange_keeps_other_waits(swap, plan, old self, self)
}

// The swaps have put a shuttle's visits from `entry` up to `exit` ahead of others, of which the
// lowest has `rank`. Gives them and all that they wait for that rank at most, or fails if there's a
// circle.
//
// A new circle would have to include a wait for the leader to leave one of those cells. So there's
// none if it can leave each before the turn behind has begun.
fn Turns.bring_forward(
  edit self,
  plan: Plan,
  progress: [VisitId],
  swaps: [Swap],
  entry: VisitId,
  exit: VisitId,
  rank: u32,
  edit search: Search,
) {
  proved require @are_sound_but_for(plan, progress, entry, exit, rank)
  proved require entry < plan.visits.size and progress[plan.owner(entry)] < entry
  proved require exit <= plan.routes[plan.owner(entry)].last
  claim identical(self, Turns { ..old self, timetable: @timetable, ranks: @ranks })
  claim if succeeds { @are_sound(plan, progress) } else { identical(self, old self) }

  leading = plan.shuttle_of(entry)
  passing = Passing { plan, turns: self, progress, swaps, rank }
  spec var timetable: Timetable = @timetable
  proof low_ranks_can_go_early(self, plan, progress, entry, exit, rank)
  search.clear(rank)
  for visit in entry..exit {
    invariant timetable.keeps_turns_but_for(plan, self, visit, exit, rank)
    invariant timetable.follows_ranks(
      plan,
      progress,
      @lowered(plan, progress, search.reach(progress), rank),
    )

    spec earlier = search.reach(progress)
    behind = @behind_of(visit) else panic("the leader has passed a turn in each cell")
    if @ranks[behind] < rank { panic("`rank` is the lowest of those that it has passed") }
    search.add_goal(self, progress, leading, visit + 1)
    if search.waits_for(self, progress, plan.shuttle_of(behind), behind) {
      fail passing.refusal_for_circle(visit, edit search)
    }

    spec reach = search.reach(progress)
    prove plan.owner(visit) == leading and plan.owner(visit + 1) == leading
    prove @places.is_just_before(plan, visit, behind)
    prove not plan.has_begun(progress, behind)
    proof found_visits_can_go_early(self, plan, progress, reach, rank)
    proof leader_can_go_first(self, timetable, plan, visit, behind, exit, reach, rank)
    proof early_visits_keep_ranks(self, timetable, plan, progress, earlier, reach, rank)
    spec timetable = timetable.putting_first(plan, self, reach, rank)
  }

  spec found = search.reach(progress)
  spans = search.last_spans()
  passing.check_partway(edit search)
  @lower_ranks(plan, progress, spans, proof_only(found), rank)
  @timetable = proof_only(timetable)
}

// Lowers the ranks of the moves from the counters to the ends of `spans`, which are at `reach`.
fn Turns.lower_ranks(
  edit self,
  plan: Plan,
  progress: [VisitId],
  spans: [Span],
  reach: ProofOnly<List<VisitId>>,
  rank: u32,
) {
  proved require plan.is_on_routes(progress)
    and reach.size == progress.size
    and @ranks.size == plan.visits.size
  proved require every span in spans {
    span.shuttle >= reach.size or reach[span.shuttle] == max(span.to, progress[span.shuttle])
  }

  proved require every shuttle, at in reach {
    at == progress[shuttle] or any span in spans { span.shuttle == shuttle }
  }

  claim identical(self, Turns { ..old self, ranks: @ranks })
  claim @ranks == (old self).lowered(plan, progress, reach, rank)

  for done, span in spans {
    invariant @ranks.size == plan.visits.size and every visit, now in @ranks {
      now == (old self).lowered(plan, progress, reach, rank)[visit]
        or (now == (old @ranks)[visit]
          and every made in spans[..done] { made.shuttle != plan.owner(visit) })
    }

    if span.to > plan.ends[span.shuttle] { panic("a span is on its shuttle's route") }
    for visit in progress[span.shuttle]..span.to {
      @ranks[visit + 1] = min(@ranks[visit + 1], rank)
    }
  }
}

// Reverses the two shuttles' neighboring turns in each cell. Doing it again undoes it.
fn Turns.exchange(edit self, plan: Plan, swap: Swap) {
  proved require @are_linked(plan) and swap.can_exchange(plan, @places)
  claim @are_linked(plan)
    and @places == (old @places).exchanged(swap)
    and @timetable == old @timetable
    and @ranks == old @ranks

  leading = plan.shuttle_of(swap.leader)
  yielding = plan.shuttle_of(swap.yielder)
  for offset in 0..swap.length {
    invariant @are_linked(plan) and @timetable == old @timetable
    invariant every visit, place in @places.of {
      place == ((old @places).of.get(Swap { ..swap, length: offset }.partner(visit)) else 0)
    }

    prove swap.shares(plan, offset)
    (leader, yielder) = swap.visits(offset)
    if @ahead_of(leader) == yielder {
      @put_before(plan, leader, leading)
    } else {
      @put_before(plan, yielder, yielding)
    }
  }
}

// Moves one of a shuttle's visits ahead of the turn before it.
fn Turns.put_before(edit self, plan: Plan, visit: VisitId, shuttle: ShuttleId) {
  spec ahead = (old @waits)[visit].needs - 1
  proved require @are_linked(plan) and visit < plan.visits.size and shuttle == plan.owner(visit)
  proved require ahead >= 0 and ahead > plan.routes[plan.owner(ahead)].first
  claim @are_linked(plan) and @timetable == old @timetable
  claim @places.of == (old @places).of
    .with_item_at(visit, (old @places).of[ahead])
    .with_item_at(ahead, (old @places).of[visit])

  passed = @waits[visit]
  (before, after) = (@waits[passed.needs - 1], @behind[visit])
  @link(before, visit)
  @link(Wait { giver: shuttle, needs: visit + 1 }, passed.needs - 1)
  @link(passed, after)
  @places = proof_only(
    Places {
      of: @places.of.with_item_at(visit, @places.of[ahead]).with_item_at(ahead, @places.of[visit]),
    }
  )
}
