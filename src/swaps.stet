// Swapping turns, so that a shuttle needn't wait for one that's stuck.
part of turns

// Puts a shuttle's next visit at the front of its cell's queue, by swapping it with each unfinished
// turn ahead. If any of those swaps is refused, none is made.
pub fn Turns.take_turn(
  edit self,
  plan: Plan,
  progress: [VisitId],
  visit: VisitId,
  edit search: Search,
) -> List<Swap> {
  require visit == progress[plan.shuttle_of(visit)] + 1
  proved require @are_sound(plan, progress) and visit < plan.visits.size

  // Whether or not it's refused, the turns are still in queues, with no circular wait.
  claim @are_sound(plan, progress)
  claim if fails { @places == old @places and @waits == old @waits }
  claim if succeeds { change_only_near(@waits, old @waits, plan, result) }
  claim if succeeds {
    @places.differ_only_by(old @places, plan, result)
      and every swap in result { swap.leader == visit and swap.is_allowed(plan, progress) }
  }

  claim if succeeds { @blocker(progress, visit) is none }

  @check_for_oncoming(plan, progress, visit)
  var swaps = List<Swap>(), exit = visit, rank = @ranks[visit]
  spec var history: List<Places> = [@places]
  {
    while @blocker(progress, visit) is some(ahead) {
      invariant @are_sound_but_for(plan, progress, visit, exit, rank)
      invariant visit <= exit <= plan.routes[plan.owner(visit)].last
      invariant history.size == swaps.size + 1
        and history[0] == old @places
        and history[swaps.size] == @places
      invariant every index, made in swaps {
        history[index + 1].can_exchange(plan, made)
          and history[index + 1].exchanged(made) == history[index]
      }

      invariant @places.differ_only_by(old @places, plan, swaps)

      swap = shared_stretch(plan, visit, ahead)
      @try_swap(plan, progress, swap, proof_only(exit), proof_only(rank))
      swaps.push(swap)
      exit = max(exit, swap.leader_exit())
      rank = min(rank, @ranks[swap.yielder_entry()])
      spec history = history + [@places]
    }

    // To search after each swap would go over the same moves again and again.
    @bring_forward(plan, progress, swaps, visit, exit, rank, edit search)
  } catch refusal {
    for left, made in reverse swaps {
      invariant @are_linked(plan) and @places == history[left] and @ranks == old @ranks

      @exchange(plan, made)
    }

    proof places_decide_waits(plan, @places, @waits, old @waits)
    fail refusal
  }

  swaps
}

// Fails if a shuttle that's further ahead than the nearest has entered its stretch. To find that
// out first saves making all the swaps before that one's, and undoing them.
fn Turns.check_for_oncoming(self, plan: Plan, progress: [VisitId], visit: VisitId) {
  var turn = @blocker(progress, visit) else return
  while @blocker(progress, turn) is some(ahead) {
    at = progress[@waits[turn].giver]
    if plan.visits.get(Int(visit) + (ahead - at)) == plan.visits[at] {
      swap = shared_stretch(plan, visit, ahead)
      if at >= swap.yielder_entry() { fail Refusal(swap, :entered) }
    }

    turn = ahead
  }
}

// This doesn't look for a circle. `exit` and `rank` are those of the leader's earlier swaps.
fn Turns.try_swap(
  edit self,
  plan: Plan,
  progress: [VisitId],
  swap: Swap,
  exit: ProofOnly<VisitId>,
  rank: ProofOnly<u32>,
) {
  proved require @are_sound_but_for(plan, progress, swap.leader, exit, rank)
    and swap.is_shared(plan)
  proved require exit <= plan.routes[plan.owner(swap.leader)].last
  proved require not swap.shares(plan, swap.length) and not swap.reversed().shares(plan, 1)
  proved require @places.is_just_before(plan, swap.yielder, swap.leader)
    and progress[plan.owner(swap.leader)] + 1 == swap.leader
  claim @ranks == old @ranks
  claim if fails { identical(self, old self) }
  claim if succeeds {
    @are_sound_but_for(
      plan,
      progress,
      swap.leader,
      max(exit, swap.leader + swap.length),
      min(rank, @ranks[min(swap.theirs(0), swap.theirs(swap.length - 1))]),
    )
  }

  claim if succeeds {
    @places.can_exchange(plan, swap) and @places.exchanged(swap) == old @places
  }

  claim if succeeds {
    swap.is_allowed(plan, progress)
      and @places.differ_only_by(old @places, plan, [swap])
      and change_only_near(@waits, old @waits, plan, [swap])
  }

  leading = plan.shuttle_of(swap.leader)
  yielding = plan.shuttle_of(swap.yielder)
  if progress[leading] >= swap.leader or progress[yielding] >= swap.yielder_entry() {
    fail Refusal(swap, :entered)
  }

  if swap.leader_exit() > plan.ends[leading] { fail Refusal(swap, :never_leaves) }
  if plan.jobs.between(swap.leader, swap.leader_exit()).any(job => job.can_take_time()) {
    fail Refusal(swap, :has_job)
  }

  for offset in 0..swap.length {
    invariant every done in 0..Int(offset) {
      @places.is_just_before(plan, swap.theirs(done), swap.leader + done)
    }

    (leader, yielder) = swap.visits(offset)

    // Where a yielder turns back, the leader may have passed that visit in the swap before.
    ahead = @ahead_of(leader) else fail Refusal(swap, :circular_wait)
    if ahead != yielder { fail Refusal(swap, :turn_between, [ahead]) }
  }

  proof exchange_can_be_undone(swap, plan, @places)
  proof exchange_keeps_other_turns(swap, plan, @places)
  proof stretch_begins_at_leader(swap, plan, self, progress, exit, rank)
  @exchange(plan, swap)
  prove @places.are_kept(plan, progress)
  proof exchange_keeps_timetable(swap, plan, old self, self, progress, exit, rank)
  proof exchange_keeps_other_waits(swap, plan, old self, self)
}
