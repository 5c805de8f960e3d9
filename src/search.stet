// Finds the moves that have yet to be made before some visits can begin.
//
// It works back from those goals and stops at the counters, so it's quick if the goals are near.
// To ask whether they wait for some visit, it can also stop below that visit's rank.
import ./plan { Plan, ShuttleId, VisitId }
import ./turns { Turns }

// A shuttle's moves from one visit to a later one.
pub data Span { shuttle: ShuttleId, from: VisitId, to: VisitId }

pub type Search {
  pub readonly spans: List<Span> = [],  // the moves that have been found
  followed: Size = 0,                   // how many of those spans have had their waits followed up
  pub readonly needed: List<VisitId>,   // how far each shuttle has to get, or 0 if it needn't move
  pub readonly lowest_rank: u32 = 0,
}
  claim @followed <= @spans.size
  claim every shuttle, goal in @needed {
    goal == 0 or any span in @spans { span.shuttle == shuttle and span.to == goal }
  }

pub spec fn Search.is_clear(self) -> Bool {
  @spans.size == 0 and every goal in @needed { goal == 0 }
}

// The shuttle has reached this visit, or has been found to need to.
pub spec fn Search.has(self, progress: [VisitId], shuttle: Int, visit: Int) -> Bool {
  0 <= shuttle < min(@needed.size, progress.size)
    and visit <= max(@needed[shuttle], progress[shuttle])
}

// That's so, or the visit's rank is too low to matter.
pub spec fn Search.covers(
  self,
  turns: Turns,
  progress: [VisitId],
  shuttle: Int,
  visit: Int,
) -> Bool {
  @has(progress, shuttle, visit)
    or (0 <= visit < turns.ranks.size and turns.ranks[visit] < @lowest_rank)
}

// The counters once all the moves that have been found are made.
pub spec fn Search.reach(self, progress: [VisitId]) -> [VisitId] {
  claim result.size == progress.size
  claim every shuttle, at in result {
    shuttle >= @needed.size or at == max(@needed[shuttle], progress[shuttle])
  }

  range_list(0, progress.size).map(shuttle => max(@needed.get(shuttle) else 0, progress[shuttle]))
}

// Nothing that had been found is lost.
pub spec fn Search.extends(self, earlier: Search) -> Bool {
  earlier.spans.is_prefix_of(@spans)
    and @lowest_rank == earlier.lowest_rank
    and @needed.size == earlier.needed.size
    and every shuttle, goal in @needed { goal >= earlier.needed[shuttle] }
}

// Each move that's been found is in a span. The search has what it waits for too, unless that span
// has yet to be followed up.
pub spec fn Search.is_under_way(self, turns: Turns, progress: [VisitId]) -> Bool {
  waits = turns.waits
  every shuttle in 0..progress.size {
    every visit in progress[shuttle] + 1..waits.size {
      if @has(progress, shuttle, visit) {
        any index, span in @spans {
          span.from < visit <= span.to
            and (index >= @followed
              or @covers(turns, progress, waits[visit].giver, waits[visit].needs))
        }
      }
    }
  }
}

// The search has all that its moves wait for, so they can be made without any other.
pub spec fn Search.is_complete(self, turns: Turns, progress: [VisitId]) -> Bool {
  waits = turns.waits
  every shuttle in 0..progress.size {
    every visit in progress[shuttle] + 1..waits.size {
      if @has(progress, shuttle, visit) {
        @covers(turns, progress, waits[visit].giver, waits[visit].needs)
      }
    }
  }
}

pub fn Search.new(shuttle_count: Size) -> Search {
  Search { needed: List.filled(shuttle_count, 0) }
}

pub fn Search.clear(edit self, lowest_rank: u32 = 0) {
  claim @is_clear() and @lowest_rank == lowest_rank

  for span in @spans { @needed[span.shuttle] = 0 }
  @spans.clear()
  @followed = 0
  @lowest_rank = lowest_rank
}

pub inline fn Search.add_goal(
  edit self,
  turns: Turns,
  progress: [VisitId],
  shuttle: ShuttleId,
  goal: VisitId,
) {
  claim @covers(turns, progress, shuttle, goal) and @extends(old self)
  claim if shuttle < progress.size and goal <= progress[shuttle] { identical(self, old self) }
  claim if (old self).is_under_way(turns, progress) { @is_under_way(turns, progress) }

  from = max(@needed[shuttle], progress[shuttle])
  if goal <= from or (@lowest_rank > 0 and turns.ranks[goal] < @lowest_rank) { return }
  turns.waits.prefetch(goal)
  turns.waits.prefetch(Int(from) + 1)
  @needed[shuttle] = goal
  @spans.push(Span { shuttle, from, to: goal })
}

// Whether the goals wait for a visit that has yet to begin. It searches only until it knows, and a
// later call goes on from there.
pub fn Search.waits_for(
  edit self,
  turns: Turns,
  progress: [VisitId],
  shuttle: ShuttleId,
  visit: VisitId,
) -> Bool {
  proved require @is_under_way(turns, progress)
  claim @is_under_way(turns, progress) and @extends(old self)

  claim if (old self).is_clear() and visit > 0 { not result }

  // It only says no once it has looked everywhere.
  claim if not result and shuttle < progress.size and progress[shuttle] < visit {
    @is_complete(turns, progress) and not @has(progress, shuttle, visit)
  }

  while @needed[shuttle] < visit and @followed < @spans.size { @follow_span(turns, progress) }

  @needed[shuttle] >= visit
}

// Finds all the moves that the goals wait for.
pub fn Search.finish(edit self, turns: Turns, progress: [VisitId]) {
  proved require @is_under_way(turns, progress)
  claim @is_under_way(turns, progress) and @extends(old self)

  while @followed < @spans.size { @follow_span(turns, progress) }
}

// Returns the last span of each shuttle that has to move.
pub fn Search.last_spans(self) -> List<Span> {
  claim every span in result {
    span.shuttle < @needed.size and span.to == @needed[span.shuttle]
  }

  claim every shuttle, goal in @needed {
    goal == 0 or any span in result { span.shuttle == shuttle }
  }

  @spans.filter(span => @needed.get(span.shuttle) == span.to)
}

// Does as `finish` does, as if one shuttle weren't there, so a wait for its turn is for the one
// before.
pub fn Search.finish_without(edit self, turns: Turns, progress: [VisitId], absent: ShuttleId) {
  while @spans.get(@followed) is some(span) {
    for nearest in reverse turns.waits[span.from + 1..span.to + 1] {
      var wait = nearest
      while wait.giver == absent and not wait.is_met(progress) {
        wait = turns.waits[wait.needs - 1]
      }

      @add_goal(turns, progress, wait.giver, wait.needs)
    }

    @followed += 1
  }
}

// Returns a visit that `finish_without` has found, and those whose waits lead from it to a goal.
pub fn Search.chain_from(
  self,
  plan: Plan,
  turns: Turns,
  found: VisitId,
  absent: ShuttleId,
) -> List<VisitId> {
  var chain = List<VisitId>(), visit = found
  for span in reverse @spans {
    if not (span.from < visit <= span.to) { continue }
    chain.push(visit)

    // Unless it's a goal, the span was added for the turn behind its last, which was found earlier.
    visit = span.to - 1
    loop {
      visit = turns.behind_of(visit) else return chain
      if plan.shuttle_of(visit) != absent { break }
    }
  }

  chain
}

// The latest wait comes first, since it usually covers the earlier ones for the same shuttle.
inline fn Search.follow_span(edit self, turns: Turns, progress: [VisitId]) {
  proved require @is_under_way(turns, progress)
  claim @is_under_way(turns, progress) and @extends(old self)

  span = @spans[@followed]
  for at, wait in reverse turns.waits[span.from + 1..span.to + 1] {
    invariant every visit in span.from + 1 + at..span.to + 1 {
      @covers(turns, progress, turns.waits[visit].giver, turns.waits[visit].needs)
    }

    @add_goal(turns, progress, wait.giver, wait.needs)
  }

  @followed += 1
}
