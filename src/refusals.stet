// Why a swap was refused, and for how long that stands.
import ./plan { VisitId }
import ./stretches { Swap }

// The shuttle would be refused again until one of the visits in `until` has begun, or a swap has
// let its shuttle go first as far as that visit.
pub data Refusal { reason: Reason, until: List<VisitId> }

pub type Reason =
  | entered       // One of the two has entered the stretch.
  | turn_between  // A third shuttle has a turn between theirs, further along it.
  | never_leaves  // The leader parks in it.
  | has_job       // The leader has a job in it with READY or WORK above 0.
  | circular_wait

// There's no need for the swap once the yielder has been through. `others` are the turns that could
// lift the refusal sooner, by going before the one ahead of them.
pub fn Refusal.new(swap: Swap, reason: Reason, take others: List<VisitId> = []) -> Refusal {
  others.push(swap.yielder + 1)
  Refusal { reason, until: others }
}
