// Keeps the ranks in order after a swap.
part of turns

// Lowers the ranks of the moves from the counters to the ends of `spans`, which are at `reach`.
fn Turns.lower_ranks(
  edit self,
  plan: Plan,
  progress: [VisitId],
  spans: [Span],
  reach: ProofOnly<List<VisitId>>,
  rank: u32,
) {
  proved require plan.is_on_routes(progress)
    and reach.size == progress.size
    and @ranks.size == plan.visits.size
  proved require every span in spans {
    span.shuttle >= reach.size or reach[span.shuttle] == max(span.to, progress[span.shuttle])
  }

  proved require every shuttle, at in reach {
    at == progress[shuttle] or any span in spans { span.shuttle == shuttle }
  }

  claim identical(self, Turns { ..old self, ranks: @ranks })
  claim @ranks == (old self).lowered(plan, progress, reach, rank)

  for done, span in spans {
    invariant @ranks.size == plan.visits.size and every visit, now in @ranks {
      now == (old self).lowered(plan, progress, reach, rank)[visit]
        or (now == (old @ranks)[visit]
          and every made in spans[..done] { made.shuttle != plan.owner(visit) })
    }

    if span.to > plan.ends[span.shuttle] { panic("a span is on its shuttle's route") }
    for visit in progress[span.shuttle]..span.to {
      @ranks[visit + 1] = min(@ranks[visit + 1], rank)
    }
  }
}
