// Finds the moves that have yet to be made before some visits can begin.
//
// It works back from those goals, and stops at a frontier: a visit on each route, up to which the
// moves are of no interest. That's usually the progress counters, so it's quick if the goals are
// near. Any other has to take in all that its own moves wait for, as the counters do.
//
// From one `clear` to the next, each call has to be given the same turns and the same frontier.
import ./plan { Plan, ShuttleId, VisitId }
import ./turns { Turns, Wait }

// A shuttle's moves from one visit to a later one.
pub data Span { shuttle: ShuttleId, from: VisitId, to: VisitId }

pub type Search {
  pub readonly spans: List<Span> = [],  // the moves that have been found
  followed: Size = 0,                   // how many of those spans have had their waits followed up
  pub readonly needed: List<VisitId>,   // how far each shuttle has to get, or 0 if it needn't move

  // To ask whether the goals wait for some visit, there's no need to look below that visit's rank.
  pub readonly lowest_rank: u32 = 0,

  // The search goes as if this shuttle weren't there, so a wait for its turn is for the one before.
  pub readonly absent: ShuttleId? = none,
}
  claim @followed <= @spans.size
  claim every shuttle, goal in @needed {
    goal == 0 or any span in @spans { span.shuttle == shuttle and span.to == goal }
  }

pub spec fn Search.is_clear(self) -> Bool {
  @spans.size == 0 and every goal in @needed { goal == 0 }
}

// The shuttle has reached this visit, or has been found to need to.
pub spec fn Search.has(self, frontier: [VisitId], shuttle: Int, visit: Int) -> Bool {
  0 <= shuttle < min(@needed.size, frontier.size)
    and visit <= max(@needed[shuttle], frontier[shuttle])
}

// That's so, or the visit's rank is too low to matter.
pub spec fn Search.covers(
  self,
  turns: Turns,
  frontier: [VisitId],
  shuttle: Int,
  visit: Int,
) -> Bool {
  @has(frontier, shuttle, visit)
    or (0 <= visit < turns.ranks.size and turns.ranks[visit] < @lowest_rank)
}

// It covers what a wait is for, once any absent shuttle's turns are passed over.
pub spec fn Search.covers_wait(self, turns: Turns, frontier: [VisitId], nearest: Wait) -> Bool {
  wait = if @absent is some(absent) { turns.wait_past(frontier, absent, nearest) } else { nearest }
  @covers(turns, frontier, wait.giver, wait.needs)
}

// The frontier once all the moves that have been found are made.
pub spec fn Search.reach(self, frontier: [VisitId]) -> [VisitId] {
  claim result.size == frontier.size
  claim every shuttle, at in result {
    shuttle >= @needed.size or at == max(@needed[shuttle], frontier[shuttle])
  }

  range_list(0, frontier.size).map(shuttle => max(@needed.get(shuttle) else 0, frontier[shuttle]))
}

// Nothing that had been found is lost.
pub spec fn Search.extends(self, earlier: Search) -> Bool {
  earlier.spans.is_prefix_of(@spans)
    and @lowest_rank == earlier.lowest_rank
    and @absent == earlier.absent
    and @needed.size == earlier.needed.size
    and every shuttle, goal in @needed { goal >= earlier.needed[shuttle] }
}

// Each move that's been found is in a span. The search has what it waits for too, unless that span
// has yet to be followed up.
pub spec fn Search.is_under_way(self, turns: Turns, frontier: [VisitId]) -> Bool {
  waits = turns.waits
  (@absent is none or turns.lead_to_front()) and every shuttle in 0..frontier.size {
    every visit in frontier[shuttle] + 1..waits.size {
      if @has(frontier, shuttle, visit) {
        any index, span in @spans {
          span.from < visit <= span.to
            and (index >= @followed or @covers_wait(turns, frontier, waits[visit]))
        }
      }
    }
  }
}

// The search has all that its moves wait for, so they can be made without any other.
pub spec fn Search.is_complete(self, turns: Turns, frontier: [VisitId]) -> Bool {
  waits = turns.waits
  every shuttle in 0..frontier.size {
    every visit in frontier[shuttle] + 1..waits.size {
      if @has(frontier, shuttle, visit) { @covers_wait(turns, frontier, waits[visit]) }
    }
  }
}

pub fn Search.new(shuttle_count: Size) -> Search {
  Search { needed: List.filled(shuttle_count, 0) }
}

pub fn Search.clear(edit self, lowest_rank: u32 = 0, absent: ShuttleId? = none) {
  claim @is_clear() and @lowest_rank == lowest_rank and @absent == absent

  for span in @spans { @needed[span.shuttle] = 0 }
  @spans.clear()
  @followed = 0
  @lowest_rank = lowest_rank
  @absent = absent
}

pub inline fn Search.add_goal(
  edit self,
  turns: Turns,
  frontier: [VisitId],
  shuttle: ShuttleId,
  goal: VisitId,
) {
  claim @covers(turns, frontier, shuttle, goal) and @extends(old self)
  claim if shuttle < frontier.size and goal <= frontier[shuttle] { identical(self, old self) }
  claim if (old self).is_under_way(turns, frontier) { @is_under_way(turns, frontier) }

  from = max(@needed[shuttle], frontier[shuttle])
  if goal <= from { return }

  // No rank is below 0, so the first test is only for speed. It saves the many short searches that
  // settle signals from waiting for a rank to come from memory.
  if @lowest_rank > 0 and turns.ranks[goal] < @lowest_rank { return }
  turns.waits.prefetch(goal)
  turns.waits.prefetch(Int(from) + 1)
  @needed[shuttle] = goal
  @spans.push(Span { shuttle, from, to: goal })
}

// Whether the goals wait for a visit that has yet to begin. It searches only until it knows, and a
// later call goes on from there.
pub inline fn Search.waits_for(
  edit self,
  turns: Turns,
  frontier: [VisitId],
  shuttle: ShuttleId,
  visit: VisitId,
) -> Bool {
  proved require @is_under_way(turns, frontier)
  claim @is_under_way(turns, frontier) and @extends(old self)

  claim if (old self).is_clear() and visit > 0 { not result }

  // It only says no once it has looked everywhere.
  claim if not result and shuttle < frontier.size and frontier[shuttle] < visit {
    @is_complete(turns, frontier) and not @has(frontier, shuttle, visit)
  }

  while @needed[shuttle] < visit and @followed < @spans.size { @follow_span(turns, frontier) }

  @needed[shuttle] >= visit
}

// Finds all the moves that the goals wait for.
pub fn Search.finish(edit self, turns: Turns, frontier: [VisitId]) {
  proved require @is_under_way(turns, frontier)
  claim @is_under_way(turns, frontier) and @extends(old self)
  claim @is_complete(turns, frontier)

  while @followed < @spans.size { @follow_span(turns, frontier) }
}

// Returns the last span of each shuttle that has to move.
pub fn Search.last_spans(self) -> List<Span> {
  claim every span in result {
    span.shuttle < @needed.size and span.to == @needed[span.shuttle]
  }

  claim every shuttle, goal in @needed {
    goal == 0 or any span in result { span.shuttle == shuttle }
  }

  @spans.filter(span => @needed.get(span.shuttle) == span.to)
}

// Returns a visit that a finished search has found, and those whose waits lead from it to a goal.
pub fn Search.chain_from(self, plan: Plan, turns: Turns, found: VisitId) -> List<VisitId> {
  require @followed == @spans.size and found <= @needed[plan.shuttle_of(found)]

  var chain = List<VisitId>(), visit = found
  for span in reverse @spans {
    if not (span.from < visit <= span.to) { continue }
    chain.push(visit)

    // Unless it's a goal, the span was added for the turn behind its last, which was found earlier.
    visit = span.to - 1
    loop {
      visit = turns.behind_of(visit) else return chain
      if plan.shuttle_of(visit) != @absent { break }
    }
  }

  chain
}

// Each branch gets its own copy of the loop, so that most searches never test for an absent
// shuttle.
inline fn Search.follow_span(edit self, turns: Turns, frontier: [VisitId]) {
  if @absent is some(absent) {
    @follow_waits(turns, frontier, absent)
  } else {
    @follow_waits(turns, frontier, none)
  }
}

// The latest wait comes first, since it usually covers the earlier ones for the same shuttle.
inline fn Search.follow_waits(edit self, turns: Turns, frontier: [VisitId], absent: ShuttleId?) {
  proved require @is_under_way(turns, frontier) and absent == @absent
  claim @is_under_way(turns, frontier) and @extends(old self)

  span = @spans[@followed]
  for at, nearest in reverse turns.waits[span.from + 1..span.to + 1] {
    invariant every visit in span.from + 1 + at..span.to + 1 {
      @covers_wait(turns, frontier, turns.waits[visit])
    }

    var wait = nearest
    if absent is some(shuttle) { wait = turns.skip_turns_of(frontier, shuttle, nearest) }
    @add_goal(turns, frontier, wait.giver, wait.needs)
  }

  @followed += 1
}
