// The jobs that shuttles stop for, such as loading a pallet. Most visits have none.
import ./plan { VisitId }

// It has the marks that the plan gave it, and so at least one.
pub data Job { visit: VisitId, ready: u32? = none, work: u32? = none, due: u32? = none }

// Returns when the job ends, if its shuttle has arrived and is over any stall at `tick`.
pub fn Job.end(self, tick: Int) -> Int {
  claim @fits(tick, result) and not @fits(tick, result - 1)

  max(tick, @ready else 0) + (@work else 0)
}

// There's time for all of its WORK between these ticks, with none of it before READY.
pub spec fn Job.fits(self, from: Int, to: Int) -> Bool {
  to - (@work else 0) >= from and to - (@work else 0) >= (@ready else 0)
}

pub fn Job.can_take_time(self) -> Bool { (@ready else 0) > 0 or (@work else 0) > 0 }

pub type Jobs { pub readonly all: List<Job> = [] }
  claim every j in 0..@all.size {
    every i in 0..j { @all[i].visit < @all[j].visit }
  }

pub fn Jobs.new() -> Jobs { Jobs {} }

pub fn Jobs.push(edit self, job: Job) {
  require @all.is_empty() or @all[@all.size - 1].visit < job.visit

  @all.push(job)
}

// Returns the jobs that are at this visit or a later one.
pub fn Jobs.from(self, visit: VisitId) -> [Job] {
  @all[@all.partition_point(job => job.visit < visit)..]
}

// Returns the jobs at the visits from `start` up to `end`.
pub fn Jobs.between(self, start: VisitId, end: VisitId) -> [Job] {
  claim every job in @all { result.has(job) == (start <= job.visit < end) }

  later = @from(start)
  later[..later.partition_point(job => job.visit < end)]
}

pub inline fn Jobs.at(self, visit: VisitId) -> Job? {
  claim every job in @all { (result == job) == (job.visit == visit) }

  if @all.is_empty() { return none }  // This keeps the search out of the loops over every move.
  job = try @from(visit).first()
  if job.visit == visit { job } else { none }
}

// Returns when a shuttle that could otherwise leave `visit` at `tick` is done with any job there.
pub inline fn Jobs.done(self, visit: VisitId, tick: Int) -> Int {
  if @at(visit) is some(job) { job.end(tick) } else { tick }
}
