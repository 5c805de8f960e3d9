// Keeps the ranks in order after a swap.
part of turns

// The moves that the leader needs to get through its stretches, and so has to be able to make
// before any visit of this rank. Each shuttle's go from its counter to the end of its span.
type HeadStart {
  spans: List<Span>,
  rank: u32,

  // For proofs: the counters after those moves, and a timetable that has them first.
  reach: ProofOnly<List<VisitId>>,
  timetable: ProofOnly<Timetable>,
}

// The timetable keeps the turns, and will follow the ranks once those of the spans are lowered.
spec fn HeadStart.fits(self, plan: Plan, turns: Turns, progress: [VisitId]) -> Bool {
  plan.is_on_routes(progress)
    and @reach.size == progress.size
    and turns.ranks.size == plan.visits.size
    and (every span in @spans {
      span.shuttle >= @reach.size or @reach[span.shuttle] == max(span.to, progress[span.shuttle])
    })
    and (every shuttle, at in @reach {
      at == progress[shuttle] or any span in @spans { span.shuttle == shuttle }
    })
    and @timetable.keeps_turns(plan, turns.places)
    and @timetable.follows_ranks(plan, progress, turns.lowered(plan, progress, @reach, @rank))
}

// Gives the moves of a head start its rank at most.
fn Turns.bring_forward(edit self, plan: Plan, progress: [VisitId], head_start: HeadStart) {
  proved require head_start.fits(plan, self, progress)
  spec lowered = (old self).lowered(plan, progress, head_start.reach, head_start.rank)
  claim identical(self, Turns { ..old self, ranks: @ranks, timetable: head_start.timetable })
  claim @ranks == lowered

  (spans, rank) = (head_start.spans, head_start.rank)
  for done, span in spans {
    invariant @ranks.size == plan.visits.size and every visit, now in @ranks {
      now == lowered[visit]
        or (now == (old @ranks)[visit]
          and every made in spans[..done] { made.shuttle != plan.owner(visit) })
    }

    if span.to > plan.ends[span.shuttle] { panic("a span is on its shuttle's route") }
    for visit in progress[span.shuttle]..span.to {
      @ranks[visit + 1] = min(@ranks[visit + 1], rank)
    }
  }

  @timetable = head_start.timetable
}
