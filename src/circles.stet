// Refuses swaps that would leave shuttles waiting for each other in a circle.
part of turns

// The swaps have put a shuttle's visits from `entry` up to `exit` ahead of others, of which the
// lowest has `rank`. Gives them and all that they wait for that rank at most, or fails if there's a
// circle.
//
// A new circle would have to include a wait for the leader to leave one of those cells. So there's
// none if it can leave each before the turn behind has begun.
fn Turns.bring_forward(
  edit self,
  plan: Plan,
  progress: [VisitId],
  swaps: [Swap],
  entry: VisitId,
  exit: VisitId,
  rank: u32,
  edit search: Search,
) {
  proved require @are_sound_but_for(plan, progress, entry, exit, rank)
  proved require entry < plan.visits.size and progress[plan.owner(entry)] < entry
  proved require exit <= plan.routes[plan.owner(entry)].last
  claim identical(self, Turns { ..old self, timetable: @timetable, ranks: @ranks })
  claim if succeeds { @are_sound(plan, progress) } else { identical(self, old self) }

  leading = plan.shuttle_of(entry)
  yielders = Yielders { plan, turns: self, progress, swaps, rank }
  spec var timetable: Timetable = @timetable
  proof low_ranks_can_go_early(self, plan, progress, entry, exit, rank)
  search.clear(rank)
  for visit in entry..exit {
    invariant timetable.keeps_turns_but_for(plan, self, visit, exit, rank)
    invariant timetable.follows_ranks(
      plan,
      progress,
      @lowered(plan, progress, search.reach(progress), rank),
    )

    spec earlier = search.reach(progress)
    behind = @behind_of(visit) else panic("the leader has passed a turn in each cell")
    if @ranks[behind] < rank { panic("`rank` is the lowest of those that it has passed") }
    search.add_goal(self, progress, leading, visit + 1)
    if search.waits_for(self, progress, plan.shuttle_of(behind), behind) {
      fail yielders.refusal_for_circle(visit, edit search)
    }

    spec reach = search.reach(progress)
    prove plan.owner(visit) == leading and plan.owner(visit + 1) == leading
    prove @places.is_just_before(plan, visit, behind)
    prove not plan.has_begun(progress, behind)
    proof found_visits_can_go_early(self, plan, progress, reach, rank)
    proof leader_can_go_first(self, timetable, plan, visit, behind, exit, reach, rank)
    proof early_visits_keep_ranks(self, timetable, plan, progress, earlier, reach, rank)
    spec timetable = timetable.putting_first(plan, self, reach, rank)
  }

  spec found = search.reach(progress)
  spans = search.last_spans()
  yielders.check_partway(edit search)
  @lower_ranks(plan, progress, spans, proof_only(found), rank)
  @timetable = proof_only(timetable)
}
