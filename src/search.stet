// Finds the moves that have yet to be made before some visits can begin.
//
// It works back from those goals and stops at the counters, so it's quick if the goals are near.
import ./plan { ShuttleId, VisitId }
import ./turns { Turns }

// A shuttle's moves from one visit to a later one.
pub data Span { shuttle: ShuttleId, from: VisitId, to: VisitId }

pub type Search {
  pub readonly spans: List<Span> = [],  // the moves that have been found
  followed: Size = 0,                   // how many of those spans have had their waits followed up
  needed: List<VisitId>,                // how far each shuttle has to get, or 0 if it needn't move
}

pub fn Search.new(shuttle_count: Size) -> Search {
  Search { needed: List.filled(shuttle_count, 0) }
}

pub fn Search.clear(edit self) {
  for span in @spans { @needed[span.shuttle] = 0 }
  @spans.clear()
  @followed = 0
}

pub inline fn Search.add_goal(
  edit self,
  turns: Turns,
  progress: [VisitId],
  shuttle: ShuttleId,
  goal: VisitId,
) {
  from = max(@needed[shuttle], progress[shuttle])
  if goal <= from { return }
  turns.waits.prefetch(goal)
  turns.waits.prefetch(Int(from) + 1)
  @needed[shuttle] = goal
  @spans.push(Span { shuttle, from, to: goal })
}

// Whether the goals wait for a visit that has yet to begin. It searches only until it knows, and a
// later call goes on from there.
pub fn Search.waits_for(
  edit self,
  turns: Turns,
  progress: [VisitId],
  shuttle: ShuttleId,
  visit: VisitId,
) -> Bool {
  while @needed[shuttle] < visit and @followed < @spans.size { @follow_span(turns, progress) }
  @needed[shuttle] >= visit
}

// Finds all the moves that the goals wait for.
pub fn Search.finish(edit self, turns: Turns, progress: [VisitId]) {
  while @followed < @spans.size { @follow_span(turns, progress) }
}

// The latest wait comes first, since it usually covers the earlier ones for the same shuttle.
inline fn Search.follow_span(edit self, turns: Turns, progress: [VisitId]) {
  span = @spans[@followed]
  @followed += 1
  for wait in reverse turns.waits[span.from + 1..span.to + 1] {
    @add_goal(turns, progress, wait.giver, wait.needs)
  }
}
