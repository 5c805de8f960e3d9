// What it means to share a stretch, and for a swap over it to be allowed. Only proofs read this.
part of stretches

// The yielder's visit to the cell that's `offset` into the stretch.
pub spec fn Swap.theirs(self, offset: Int) -> Int {
  if @is_head_on { @yielder - offset } else { @yielder + offset }
}

pub spec fn Swap.their_entry(self) -> Int { min(@theirs(0), @theirs(@length - 1)) }

// Both routes go on for `offset` from the two visits, and get to the same cell.
pub spec fn Swap.shares(self, plan: Plan, offset: Int) -> Bool {
  @leader < plan.visits.size
    and @yielder < plan.visits.size
    and plan.routes[plan.owner(@leader)].has(@leader + offset)
    and plan.routes[plan.owner(@yielder)].has(@theirs(offset))
    and plan.visits[@leader + offset] == plan.visits[@theirs(offset)]
}

pub spec fn Swap.is_shared(self, plan: Plan) -> Bool {
  @length > 0
    and @shares(plan, 0)
    and @shares(plan, @length - 1)
    and every offset in 0..Int(@length) { @shares(plan, offset) }
}

// The same two visits, with the yielder's route followed the other way.
pub spec fn Swap.reversed(self) -> Swap { Swap { ..self, is_head_on: not @is_head_on } }

// In each cell of the stretch, the two shuttles' visits are partners. Any other is its own.
pub spec fn Swap.partner(self, visit: Int) -> Int {
  if @is_leaders(visit) { return @theirs(visit - @leader) }
  if @is_yielders(visit) { @leader + @offset_of(visit) } else { visit }
}

pub spec fn Swap.is_leaders(self, visit: Int) -> Bool { @leader <= visit < @leader + @length }
pub spec fn Swap.is_yielders(self, visit: Int) -> Bool { 0 <= @offset_of(visit) < @length }

// In one cell of the stretch, these are the leader's visit and the yielder's.
pub spec fn Swap.pairs(self, leaders: Int, yielders: Int) -> Bool {
  @is_leaders(leaders) and yielders == @theirs(leaders - @leader)
}

// How far into the stretch one of the yielder's visits is.
pub spec fn Swap.offset_of(self, visit: Int) -> Int {
  if @is_head_on { @yielder - visit } else { visit - @yielder }
}

// The routes have no more cells in common next to the stretch, at either end or in either
// direction.
spec fn Swap.is_whole(self, plan: Plan) -> Bool {
  @is_shared(plan)
    and not @shares(plan, -1)
    and not @shares(plan, @length)
    and not @reversed().shares(plan, -1)
    and not @reversed().shares(plan, 1)
}

// The swap is of two shuttles, over the whole stretch that they share, and neither has entered it.
// The leader doesn't park in it, and has no READY or WORK there.
pub spec fn Swap.is_allowed(self, plan: Plan, progress: [VisitId]) -> Bool {
  @is_whole(plan)
    and plan.owner(@leader) != plan.owner(@yielder)
    and @leader + @length <= plan.routes[plan.owner(@leader)].last
    and (every job in plan.jobs.all {
      if @is_leaders(job.visit) { (job.ready else 0) == 0 and (job.work else 0) == 0 }
    })
    and progress.size == plan.routes.size
    and every offset in 0..Int(@length) {
      progress[plan.owner(@leader)] < @leader + offset
        and progress[plan.owner(@yielder)] < @theirs(offset)
    }
}
