// The jobs that shuttles stop for, such as loading a pallet. Most visits have none.
import ./plan { VisitId }

// It has the marks that the plan gave it, and so at least one.
pub data Job { visit: VisitId, ready: u32? = none, work: u32? = none, due: u32? = none }

// Returns when the job ends, if its shuttle has arrived and is over any stall at `tick`.
pub fn Job.end(self, tick: Int) -> Int { max(tick, @ready else 0) + (@work else 0) }

pub type Jobs { pub readonly all: List<Job> = [] }
  claim every j in 0..@all.size {
    every i in 0..j { @all[i].visit < @all[j].visit }
  }

pub fn Jobs.new() -> Jobs { Jobs {} }

pub fn Jobs.push(edit self, job: Job) {
  require @all.is_empty() or @all[@all.size - 1].visit < job.visit

  @all.push(job)
}
