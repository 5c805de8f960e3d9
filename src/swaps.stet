// Swapping turns, so that a shuttle needn't wait for one that's stuck.
part of turns

// Puts a shuttle's next visit at the front of its cell's queue, by swapping it with each unfinished
// turn ahead. If any of those swaps is refused, none is made.
pub fn Turns.take_turn(
  edit self,
  plan: Plan,
  progress: [VisitId],
  visit: VisitId,
  edit search: Search,
) -> List<Swap> {
  require visit == progress[plan.shuttle_of(visit)] + 1
  proved require @are_sound(plan, progress) and visit < plan.visits.size

  // Whether or not it's refused, the turns are still in queues, with no circular wait.
  claim @are_sound(plan, progress)
  claim if fails { @places == old @places and @waits == old @waits }
  claim if succeeds { change_only_near(@waits, old @waits, plan, result) }
  claim if succeeds {
    @places.differ_only_by(old @places, plan, result)
      and every swap in result { swap.leader == visit and swap.is_allowed(plan, progress) }
  }

  claim if succeeds { @blocker(progress, visit) is none }

  // No swap makes a circular wait, even one that the next would end.
  claim if succeeds { @places.are_safely_reached(old @places, plan, result) }

  @check_for_oncoming(plan, progress, visit)
  var passing = Passing.new(self, visit)
  {
    while @blocker(progress, visit) is some(ahead) {
      invariant @are_sound_but_for(plan, progress, passing)
      invariant passing.entry == visit and passing.orders[0] == old @places
      invariant passing.is_recorded(plan) and passing.orders[passing.swaps.size] == @places
      invariant @places.differ_only_by(old @places, plan, passing.swaps)

      swap = shared_stretch(plan, visit, ahead)
      @check_swap(plan, progress, swap, passing)
      @make_swap(plan, proof_only(progress), swap, edit passing)
    }

    // To search after each swap would go over the same moves again and again.
    head_start = @check_for_circle(plan, progress, passing, edit search)
    Yielders { plan, turns: self, progress, passing }.check_partway(edit search)
    proof passing_is_safe(passing, plan)
    @bring_forward(plan, progress, head_start)
  } catch refusal {
    @undo(plan, passing)
    proof places_decide_waits(plan, @places, @waits, old @waits)
    fail refusal
  }

  passing.into_swaps()
}

// Fails if a shuttle that's further ahead than the nearest has entered its stretch. To find that
// out first saves making all the swaps before that one's, and undoing them.
fn Turns.check_for_oncoming(self, plan: Plan, progress: [VisitId], visit: VisitId) {
  var turn = @blocker(progress, visit) else return
  while @blocker(progress, turn) is some(ahead) {
    // That shuttle is some moves short of the cell. If it's in the stretch, it's coming along the
    // leader's route, so the leader would be where it is as many moves after the cell. Testing that
    // first saves working out most of the stretches.
    at = progress[@waits[turn].giver]
    moves_short = ahead - at
    if plan.visits.get(Int(visit) + moves_short) == plan.visits[at] {
      swap = shared_stretch(plan, visit, ahead)
      if at >= swap.yielder_entry() { fail Refusal(swap, :entered) }
    }

    turn = ahead
  }
}

// Fails if there's any reason to refuse a swap, other than a circle that only a search would find.
fn Turns.check_swap(self, plan: Plan, progress: [VisitId], swap: Swap, passing: Passing) {
  proved require @are_sound_but_for(plan, progress, passing)
  proved require swap.leader == passing.entry and swap.is_shared(plan)
  proved require not swap.shares(plan, swap.length) and not swap.reversed().shares(plan, 1)
  proved require @places.is_just_before(plan, swap.yielder, swap.leader)
    and progress[plan.owner(swap.leader)] + 1 == swap.leader
  claim if succeeds {
    swap.is_allowed(plan, progress) and @places.await_swap(plan, swap)
  }

  leading = plan.shuttle_of(swap.leader)
  yielding = plan.shuttle_of(swap.yielder)
  if progress[leading] >= swap.leader or progress[yielding] >= swap.yielder_entry() {
    fail Refusal(swap, :entered)
  }

  if swap.leader_exit() > plan.ends[leading] { fail Refusal(swap, :never_leaves) }
  if plan.jobs.between(swap.leader, swap.leader_exit()).any(job => job.can_take_time()) {
    fail Refusal(swap, :has_job)
  }

  for offset in 0..swap.length {
    invariant every done in 0..Int(offset) {
      @places.is_just_before(plan, swap.theirs(done), swap.leader + done)
    }

    (leader, yielder) = swap.visits(offset)

    // Where a yielder turns back, the leader may have passed that visit in the swap before.
    ahead = @ahead_of(leader) else fail Refusal(swap, :circular_wait)
    if ahead != yielder { fail Refusal(swap, :turn_between, [ahead]) }
  }

  proof stretch_begins_at_leader(swap, plan, self, progress, passing)
}

// Makes one more swap, and adds it to `passing`.
fn Turns.make_swap(
  edit self,
  plan: Plan,
  progress: ProofOnly<List<VisitId>>,
  swap: Swap,
  edit passing: Passing,
) {
  proved require @are_sound_but_for(plan, progress, passing) and swap.leader == passing.entry
  proved require swap.is_allowed(plan, progress) and @places.await_swap(plan, swap)
  claim @are_sound_but_for(plan, progress, passing) and @ranks == old @ranks
  claim passing.entry == old passing.entry
    and passing.swaps == old passing.swaps + [swap]
    and passing.orders == old passing.orders + [@places]
  claim if (old passing).is_allowed(plan, progress, @ranks) {
    passing.is_allowed(plan, progress, @ranks)
  }

  claim @places.come_from(old @places, plan, swap)
  claim @places.differ_only_by(old @places, plan, [swap])
    and change_only_near(@waits, old @waits, plan, [swap])

  proof exchange_can_be_undone(swap, plan, @places)
  proof exchange_keeps_other_turns(swap, plan, @places)
  proof yielder_goes_on(swap, plan, self, progress, passing)
  @exchange(plan, swap)
  passing.add(self, swap)
  prove @places.differ_only_by(old @places, plan, [swap])
  proof exchange_keeps_progress(swap, plan, old @places, @places, progress)
  proof exchange_keeps_timetable(swap, plan, old self, self, progress, old passing, passing)
  proof exchange_keeps_other_waits(swap, plan, old self, self)
}
