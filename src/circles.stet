// Refuses swaps that would leave shuttles waiting for each other in a circle.
part of turns

// Fails if the turns have a circular wait, now that they have all of a shuttle's swaps. Otherwise
// returns the moves that have to come before those of the shuttles that it has passed.
//
// A new circle would have to include a wait for the leader to leave one of the stretches' cells. So
// there's none if it can leave each before the turn behind has begun.
fn Turns.check_for_circle(
  self,
  plan: Plan,
  progress: [VisitId],
  passing: Passing,
  edit search: Search,
) -> HeadStart {
  proved require @are_sound_but_for(plan, progress, passing)
  claim if succeeds { result.fits(plan, self, progress) }

  (leading, rank) = (plan.shuttle_of(passing.entry), passing.rank)
  spec var timetable: Timetable = @timetable
  proof low_ranks_can_go_early(self, plan, progress, passing)
  search.clear(rank)
  for visit in passing.entry..passing.exit {
    // Each pass mends the timetable in one more cell.
    invariant timetable.keeps_turns_but_for(plan, self, passing, visit)
    invariant timetable.follows_ranks(
      plan,
      progress,
      @lowered(plan, progress, search.reach(progress), rank),
    )

    spec earlier = search.reach(progress)
    behind = @behind_of(visit) else panic("the leader has passed a turn in each cell")
    if @ranks[behind] < rank { panic("`rank` is the lowest of those that it has passed") }
    search.add_goal(self, progress, leading, visit + 1)
    if search.waits_for(self, progress, plan.shuttle_of(behind), behind) {
      yielders = Yielders { plan, turns: self, progress, passing }
      fail yielders.refusal_for_circle(visit, edit search)
    }

    spec reach = search.reach(progress)
    prove @places.is_just_before(plan, visit, behind)
    prove not plan.has_begun(progress, behind)
    proof found_visits_can_go_early(self, plan, progress, reach, rank)
    proof leader_can_go_first(self, timetable, plan, passing, visit, behind, reach)
    proof early_visits_keep_ranks(self, timetable, plan, progress, earlier, reach, rank)
    spec timetable = timetable.putting_first(@early_visits(plan, reach, rank))
  }

  HeadStart {
    spans: search.last_spans(),
    rank,
    reach: proof_only(search.reach(progress)),
    timetable: proof_only(timetable),
  }
}
