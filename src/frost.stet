// Where shuttles stall, and for how long: as the user says, or at random.
import random
import ./plan { Plan }
import ./stalls { Stall, Stalls }

// A `--stall` option: after `step` moves, the shuttle is stuck in its cell for `ticks`.
pub data AskedStall { name: Text, step: u32, ticks: u32 }

pub AskedStall is Shown {
  fn text(self) -> Text { "{@name}:{@step}:{@ticks}" }
}

pub AskedStall is FromText {
  misfit = "must be NAME:STEP:TICKS"

  fn read(text: Str) -> AskedStall? {
    [name, step, ticks] = text.split(':').list() else return none
    AskedStall { name, step: try u32.of(try step.to_u64()), ticks: try u32.of(try ticks.to_u64()) }
  }
}

pub type Percent = F64 where 0.0 <= it <= 100.0, "must be from 0 to 100"
pub type Longest = u32 where it >= 1, "must be at least 1"

// Each move has this chance to begin with a stall, of 1 to `longest` ticks.
pub data Frost { percent: Percent, longest: Longest, seed: u64 }

pub type BadStall = no_such_shuttle(AskedStall) | already_parked(AskedStall) | leaving(AskedStall)

// Returns the stalls that the frost and the user ask for. Those at one visit add up.
pub fn stalls_for(plan: Plan, frost: Frost, asked: [AskedStall]) -> Stalls {
  var stalls = List<Stall>(), rng = random.new(frost.seed)
  chance = frost.percent / 100.0
  for route in plan.routes {
    for visit in route.first..route.last_on_floor() {
      if rng.chance(chance) {
        stalls.push(Stall { visit, ticks: rng.between(1, frost.longest) })
      }
    }
  }

  for stall in asked {
    route = plan.routes.first_where(route => route.name == stall.name)
      else fail BadStall.no_such_shuttle(stall)
    if stall.step >= route.move_count() {
      fail if route.leaves { BadStall.leaving(stall) } else { BadStall.already_parked(stall) }
    }

    stalls.push(Stall { visit: route.first + stall.step, ticks: stall.ticks })
  }

  Stalls.of(plan.visits.size, stalls)
}
