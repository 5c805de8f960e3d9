// Vector clocks, which find the orderings that others imply.
//
// Each shuttle carries what it knows of the others' progress, leaves a copy in each cell that it
// quits, and picks up the copy in each cell that it enters. If that tells it nothing new, it knew
// already that the turn ahead had ended.
//
// A clock for every shuttle would take memory in proportion to shuttles times cells. So one pass
// over the schedule follows only as many counters as fill a cache line, and passes run side by
// side.
import parallel
import cpu/simd512
import ./plan { Plan, Route }
import ./schedule { Move, Schedule }

// A pass first tries counters of a byte, and if they forget too much, is redone with full ones.
pub const lanes = 64
const wide_lanes = 16

// How many moves ahead a pass fetches its clocks.
const lookahead = 32

// The news has a bit for each move, so a word of it is for this many.
pub const word_size = 8

// Returns a bit for each of the schedule's moves, which is set if its ordering isn't implied.
pub fn moves_with_news(plan: Plan, schedule: Schedule) -> List<u8> {
  parallel.fold(
    plan.routes.size.ceil_div(lanes),
    16,
    List<u8>(),
    (edit news, pass) => {
      news.grow_to(schedule.moves.size.ceil_div(word_size), 0)
      group = plan.routes.chunk_up_to(pass, lanes)
      if group.size > wide_lanes and narrow_pass(plan, schedule.moves, group, edit news) { return }
      for routes in group.chunks(wide_lanes) { wide_pass(plan, schedule.moves, routes, edit news) }
    },
    (edit news, take more) => {
      news.grow_to(more.size, 0)
      for index, word in more { news[index] |= word }
    },
  )
}

// For each cell, 1 more than the lane of the shuttle that's in it, or 0 if it has none of these.
fn starting_riders(plan: Plan, routes: [Route]) -> List<u8> {
  var riders = List<u8>.filled(plan.cells.size, 0)
  for lane, route in routes { riders[plan.visits[route.first]] = u8(lane + 1) }
  riders
}

// Sets the bits of the moves that bring news of these routes. A shuttle's own clock is kept in the
// cell that it's in.
simd fn wide_pass(plan: Plan, moves: [Move], routes: [Route], edit news: [u8]) {
  var clocks = List<[u32; wide_lanes]>.filled_by(plan.cells.size, _ => [0; wide_lanes])
  var riders = starting_riders(plan, routes)
  for index, move in moves {
    moves.prefetch(index + 8 * lookahead)
    if moves.get(index + lookahead) is some(coming) { clocks.prefetch(coming.to) }
    rider = replace(edit riders[move.from], 0)
    riders[move.to] = rider

    var clock = clocks[move.from], newer: u16 = 0
    found = clocks[move.to]
    for lane in 0..wide_lanes {
      newer |= if found[lane] > clock[lane] { u16(1) << lane } else { 0 }
    }

    for lane in 0..wide_lanes {
      clock[lane] = if u32(lane + 1) == rider {
        u32(index + 1)
      } else {
        max(clock[lane], found[lane])
      }
    }

    clocks[move.from] = clock
    clocks[move.to] = clock
    news[index / word_size] |= u8(Int(newer != 0)) << (index % word_size)
  }
}

// A byte counts only a shuttle's latest moves, from 2 up, and is 0 if none of those is known.
type NarrowClock = [u8; lanes]

// This is put in a cell whose turn may have ended with a move that's no longer counted. A shuttle
// that knows of any counted move knows of that one too. Of any other, the pass can't tell.
const forgotten: u8 = 1

// When a counter is full, each is cut back to this. Few turns in a cell are so many moves apart.
const remembered: u8 = 192

// Does what `wide_pass` does, or gives up and returns false. Any bits that it has set are right.
simd fn narrow_pass(plan: Plan, moves: [Move], routes: [Route], edit news: [u8]) -> Bool {
  var clocks = List<NarrowClock>.filled_by(plan.cells.size, _ => [0; lanes])
  var riders = starting_riders(plan, routes)
  var window = Window { counters: [forgotten; lanes], starts: routes.map(route => route.first) }

  // Cutting the counters back mustn't take much more work than the moves do.
  var cuts_left = 2 * moves.size / clocks.size, done = 0
  loop {
    done = replay(moves, done, edit clocks, edit riders, edit window.counters, edit news)
      else return false
    if done == news.size { return true }
    if cuts_left == 0 { return false }
    cuts_left -= 1
    window.cut_back(plan, edit clocks)
  }
}

// Goes on from word `start` of the news until a counter is nearly full, and returns where it
// stopped. Returns none if a move needs what's been forgotten.
simd fn replay(
  moves: [Move],
  start: Size,
  edit clocks: [NarrowClock],
  edit riders: [u8],
  edit counters: NarrowClock,
  edit news: [u8],
) -> Size? {
  require riders.size == clocks.size

  var counts = counters
  for index in start..news.size {
    var full: u64 = 0
    for lane in 0..lanes {
      full |= if counts[lane] > 255 - word_size { u64(1) << lane } else { 0 }
    }

    if full != 0 {
      counters = counts
      return index
    }

    moves.prefetch(index * word_size + 8 * lookahead)
    if moves.slice(index * word_size + lookahead, (index + 1) * word_size + lookahead)
        is some(coming) {
      for bit in 0..word_size { clocks.prefetch(coming[bit].to) }
    }

    var word: u64 = 0, unknown: u64 = 0
    for bit, move in moves.chunk_up_to(index, word_size) {
      rider = replace(edit riders[move.from], 0)
      riders[move.to] = rider

      var clock = clocks[move.from], newer: u64 = 0, lost: u64 = 0
      found = clocks[move.to]
      for lane in 0..lanes {
        newer |= if found[lane] > clock[lane] { u64(1) << lane } else { 0 }
      }

      for lane in 0..lanes {
        counts[lane] = if u8(lane + 1) == rider { counts[lane] + 1 } else { counts[lane] }
      }

      for lane in 0..lanes {
        clock[lane] = if u8(lane + 1) == rider {
          counts[lane]
        } else {
          max(clock[lane], found[lane])
        }
      }

      for lane in 0..lanes {
        lost |= if clock[lane] == forgotten { u64(1) << lane } else { 0 }
      }

      unknown |= lost
      word |= u64(Int(newer != 0)) << (bit & 63)
      clocks[move.from] = clock
      clocks[move.to] = clock
    }

    if unknown != 0 { return none }
    news[index] |= u8(word)
  }

  news.size
}

// For each lane, the count of its shuttle's latest move, and the visit that count 2 is the end of.
type Window { counters: NarrowClock, starts: List<u32> }

simd fn Window.cut_back(edit self, plan: Plan, edit clocks: [NarrowClock]) {
  simd512.enable()
  var cuts = [u8(0); lanes]
  for lane, edit start in @starts {
    cuts[lane] = @counters[lane].saturating_sub(remembered)
    @counters[lane] -= cuts[lane]
    for offset in 0..cuts[lane] {
      edit count = clocks[plan.visits[start + offset]][lane]
      if count == offset + 2 { count = forgotten }
    }

    start += cuts[lane]
  }

  for cell in 0..clocks.size {
    clocks.prefetch(cell + lookahead)
    var counts = clocks[cell]
    for lane in 0..lanes {
      count = counts[lane].saturating_sub(cuts[lane])
      counts[lane] = if counts[lane] == forgotten {
        forgotten
      } else if count == forgotten {
        0
      } else {
        count
      }
    }

    clocks[cell] = counts
  }
}
