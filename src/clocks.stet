// Vector clocks, which find the orderings that others imply.
//
// Each shuttle carries what it knows of the others' progress, leaves a copy in each cell that it
// quits, and picks up the copy in each cell that it enters. If that tells it nothing new, it knew
// already that the turn ahead had ended.
import parallel
import ./plan { CellId, Plan, ShuttleId }
import ./schedule { Move, Schedule }

// A clock for every shuttle would take memory in proportion to shuttles times cells. So one pass
// follows only as many counters as fill a cache line, and passes run side by side.
pub const lanes = 32

type Clock = [u16; lanes]

// A counter has 16 bits, so a longer route takes a new one after this many moves.
const moves_per_counter = 65_535

// Returns a bit for each of the schedule's moves, which is set if its ordering isn't implied.
pub fn moves_with_news(plan: Plan, schedule: Schedule) -> List<u64> {
  // Shuttle s has the counters from counters[s] up to counters[s + 1].
  var counters: List<Int> = [0], total = 0
  for route in plan.routes {
    total += Int(route.last - route.first).ceil_div(moves_per_counter)
    counters.push(total)
  }

  parallel.fold(
    total.ceil_div(lanes),
    16,
    List<u64>(),
    (edit news, pass) => {
      news.grow_to(schedule.moves.size.ceil_div(64), 0)
      replay(plan, schedule.moves, counters, pass * lanes, edit news)
    },
    (edit news, take more) => {
      news.grow_to(more.size, 0)
      for index, word in more { news[index] |= word }
    },
  )
}

// Sets the bits of the moves that bring news of the `lanes` counters that begin with `first`.
simd fn replay(plan: Plan, moves: [Move], counters: [Int], first: Int, edit news: [u64]) {
  // These are the shuttles that have any of those counters.
  lowest = counters.partition_point(counter => counter <= first) - 1
  count = counters.partition_point(counter => counter < first + lanes) - lowest
  var steps = List.filled(count, 0)

  // A shuttle's own clock is kept in the cell that it's in.
  var clocks = List<Clock>.filled(plan.cells.size, [0; lanes])
  var places = plan.routes.map(route => plan.visits[route.first])
  for index in 0..news.size {
    var word: u64 = 0
    block = moves[index * 64..min(index * 64 + 64, moves.size)]
    for bit, move in block {
      left = replace(edit places[move.shuttle], move.cell)
      var clock = clocks[left]
      found = clocks[move.cell]
      var newer: u32 = 0
      for lane in 0..lanes {
        newer |= if found[lane] > clock[lane] { u32(1) << lane } else { 0 }
      }

      for lane in 0..lanes { clock[lane] = max(clock[lane], found[lane]) }
      word |= u64(Int(newer != 0)) << (bit & 63)
      clocks[left] = clock
      clocks[move.cell] = clock

      place = move.shuttle - lowest
      if 0 <= place < count {
        step = steps[place]
        steps[place] = step + 1
        lane = counters[move.shuttle] + step / moves_per_counter - first
        if 0 <= lane < lanes {
          clocks[left][lane] = u16(step % moves_per_counter + 1)
          clocks[move.cell][lane] = u16(step % moves_per_counter + 1)
        }
      }
    }

    news[index] |= word
  }
}
