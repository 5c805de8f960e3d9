// Slow and obvious versions of the rules, written from the spec, for tests to compare with. They
// read a Plan's lists, and call none of the program's code.
import ./plan { Cell, Plan }

// Returns each visit as `NAME X,Y@TICK` and its marks, and when a shuttle is gone as
// `NAME out@TICK`. Or it returns just the first mistake, as `LINE WORD MISTAKE`.
pub fn stops(text: Str) -> List<Text> {
  var found = List<Text>(), names = List<Text>()
  for index, line in lines(text) {
    content = line.cut('#').0
    if content.is_blank() { continue }
    (label, rest) = content.cut(':')
    name = label.trim()
    if rest is none or label.words().count() != 1 {
      return ["{index + 1} {name.words().first() else ":"} no_name"]
    }

    if names.has(name) { return ["{index + 1} {name} repeated_name"] }
    names.push(name)
    var before: Stop? = none
    words = (rest else "").words().list()
    for place, word in words {
      if word == "out" and place == words.size - 1 and before is some(last) {
        if last.done + 1 >= 1 << 32 { return ["{index + 1} out out_of_ticks"] }
        found.push("{name} out@{last.done + 1}")
        continue
      }

      stop = stop_after(before, word) catch bad { return ["{index + 1} {word} {bad.name}"] }
      if before?.cell != stop.cell { found.push("{name} {stop.cell}@{stop.tick}{stop.marks}") }
      before = stop
    }

    if before is none { return ["{index + 1} {name} no_cells"] }
  }

  found
}

// LF, CR LF and a CR alone each end a line, and nothing else does. Byte-order marks at the start
// of a line aren't part of it.
fn lines(text: Str) -> List<Text> {
  var found: List<Text> = [""], previous: Char = ' '
  for c in text.chars {
    if c == '\r' or (c == '\n' and previous != '\r') { found.push("") }
    is_mark = c == '\u{feff}' and found[found.size - 1].is_empty()
    if c is not '\r' | '\n' and not is_mark { found[found.size - 1].push_char(c) }
    previous = c
  }

  found
}

data Stop { cell: Cell, tick: Int, done: Int, marks: Text = "" }

type BadWord =
  | bad_cell
  | late_start
  | not_adjacent
  | out_of_ticks
  | tick_not_later
  | bad_marks
  | marked_wait
  | during_job
  | job_too_late
  | bad_out

fn stop_after(before: Stop?, word: Str) -> Stop {
  if word == "out" or ["out@", "out>", "out+", "out<"].any(start => word.starts_with(start)) {
    fail BadWord.bad_out
  }

  // The cell with its tick, and then each mark. None comes until Y has begun.
  var parts: List<Text> = [""]
  for c in word.chars {
    if c is '>' | '+' | '<' and (parts[0].cut(',').1 else "") != "" { parts.push("") }
    parts[parts.size - 1].push_char(c)
  }

  var stop = unmarked_stop_after(before, parts[0]), signs = ""
  for mark in parts[1..] {
    number = u32.of(mark[1..].to_u64() else fail BadWord.bad_marks) else fail BadWord.bad_marks
    if mark[0] == '>' { stop.done = max(stop.done, number) }
    if mark[0] == '+' { stop.done += number }
    signs.add(mark[..1])
    stop.marks.add("{mark[..1]}{number}")
  }

  if not ["", ">", "+", "<", ">+", "><", "+<", ">+<"].any(order => order == signs) {
    fail BadWord.bad_marks
  }

  if signs != "" and before?.cell == stop.cell { fail BadWord.marked_wait }
  if stop.done >= 1 << 32 { fail BadWord.job_too_late }
  stop
}

fn unmarked_stop_after(before: Stop?, word: Str) -> Stop {
  (place, time) = word.cut('@')
  [some(x), some(y)] =
    place.split(',').map(part => i32.of(try part.to_int())) else fail BadWord.bad_cell
  var tick = (before?.done else -1) + 1
  if time is some(digits) {
    tick = u32.of(digits.to_u64() else fail BadWord.bad_cell) else fail BadWord.bad_cell
  }

  if before is some(last) {
    if (Int(x) - last.cell.x).abs() + (Int(y) - last.cell.y).abs() > 1 { fail BadWord.not_adjacent }
    if tick >= 1 << 32 { fail BadWord.out_of_ticks }
    if tick <= last.tick { fail BadWord.tick_not_later }
    if tick <= last.done { fail BadWord.during_job }
  } else if tick != 0 {
    fail BadWord.late_start
  }

  Stop { cell: Cell { x, y }, tick, done: tick }
}

// Whether two of these walks, which have a cell for each tick on the floor, are ever in one cell.
pub fn has_collision(walks: [List<Cell?>]) -> Bool {
  for i, walk in walks {
    for other in walks[..i] {
      for tick, cell in walk {
        if cell is not none and other[tick] == cell { return true }
      }
    }
  }

  false
}

pub fn shuttle_of(plan: Plan, visit: Int) -> Int {
  plan.routes.find_where(route => visit <= route.last) else panic("every visit is on a route")
}

pub fn tick_of(plan: Plan, visit: Int) -> Int {
  spurt =
    plan.spurts.last_where(spurt => spurt.visit <= visit) else panic("a route begins with one")
  spurt.tick + visit - spurt.visit
}

// Whether a shuttle has left the floor by this visit. It's then in no queue, and shares no cell.
fn is_gone(plan: Plan, visit: Int) -> Bool { plan.cells[plan.visits[visit]] is :out(_) }

// Returns each cell's visits, in the planned order.
pub fn planned_queues(plan: Plan) -> List<List<Int>> {
  var queues = List.filled(plan.cells.size, List<Int>())
  for id, cell in plan.visits {
    if not is_gone(plan, id) { queues[cell].push(id) }
  }

  for edit queue in queues { queue.sort_by(id => tick_of(plan, id)) }
  queues
}

// Whether every earlier turn in this visit's cell has ended.
pub fn has_turn(plan: Plan, queues: [List<Int>], progress: [Int], visit: Int) -> Bool {
  for earlier in queues[plan.visits[visit]] {
    if earlier == visit { break }
    if progress[shuttle_of(plan, earlier)] <= earlier { return false }
  }

  true
}

// Moves any shuttle that has its turn until none does, and returns whether they all finished.
pub fn can_finish(plan: Plan, queues: [List<Int>]) -> Bool {
  var progress = plan.routes.map(route => Int(route.first)), has_moved = true
  while has_moved {
    has_moved = false
    for shuttle, route in plan.routes {
      while progress[shuttle] < route.last
          and has_turn(plan, queues, progress, progress[shuttle] + 1) {
        progress[shuttle] += 1
        has_moved = true
      }
    }
  }

  progress == plan.routes.map(route => Int(route.last))
}

// Returns, for each visit, those that have to begin directly before it does.
fn earlier_visits(plan: Plan, queues: [List<Int>]) -> List<List<Int>> {
  var earlier = List.filled(plan.visits.size, List<Int>())
  for route in plan.routes {
    for visit in Int(route.first)..Int(route.last) { earlier[visit + 1].push(visit) }
  }

  for queue in queues {
    for place in 1..queue.size { earlier[queue[place]].push(queue[place - 1] + 1) }
  }

  earlier
}

// Whether `to` can't begin until `from` has.
fn leads_to(earlier: [List<Int>], from: Int, to: Int) -> Bool {
  var stack: List<Int> = [to], seen = List.filled(earlier.size, false)
  while stack.pop() is some(visit) {
    if visit == from { return true }
    if not seen[visit] { stack.extend(earlier[visit]) }
    seen[visit] = true
  }

  false
}

// Returns the visits whose wait for the turn ahead isn't implied, by a search from each one.
pub fn needed_waits(plan: Plan, queues: [List<Int>]) -> List<Int> {
  earlier = earlier_visits(plan, queues)
  var needed = List<Int>()
  for queue in queues {
    for place in 1..queue.size {
      if not leads_to(earlier, queue[place - 1] + 1, queue[place] - 1) { needed.push(queue[place]) }
    }
  }

  needed.sorted()
}

// A run on one clock, in which every shuttle honors every ordering.
pub data Run {
  plan: Plan,
  stalls: List<Int>,
  queues: List<List<Int>>,
  progress: List<Int>,
  arrivals: List<Int>,
  ready_ticks: List<Int>,
  work_left: List<Int>,
  done: List<Int>,  // when each visit's stall and job were over
  tick: Int = 0,
  swap_ticks: List<Int> = [],
  swap_stretches: List<List<(Int, Int)>> = [],
  swap_stalls: List<Int> = [],        // the visit whose stall each swap was made for
  waits: List<List<List<Int>>> = [],  // for each tick and shuttle, the turns that it waited for

  // Threads run ahead of the clock, and signal the handoffs as they are when they get to them.
  signaled_to: List<Int>,
  signal_count: Int = 0,
}

pub fn run(plan: Plan, stalls: [Int], patience: u32? = none) -> Run {
  var state = Run {
    plan,
    stalls,
    queues: planned_queues(plan),
    progress: plan.routes.map(route => Int(route.first)),
    arrivals: plan.visits.map(_ => 0),
    ready_ticks: plan.visits.map(_ => 0),
    work_left: plan.visits.map(_ => 0),
    done: plan.visits.map(_ => 0),
    signaled_to: plan.routes.map(route => Int(route.first)),
  }

  for job in plan.jobs.all {
    state.ready_ticks[job.visit] = job.ready else 0
    state.work_left[job.visit] = job.work else 0
  }

  shuttles = List.filled_by(plan.routes.size, shuttle => shuttle)
  while not shuttles.all(shuttle => state.is_finished(shuttle) and not state.has_job(shuttle)) {
    if patience is some(ticks) {
      while state.swap_one(ticks) {}
    }

    state.waits.push(shuttles.map(shuttle => state.awaited(shuttle)))
    movers = shuttles.filter(shuttle => state.can_move(shuttle))
    for shuttle in shuttles { state.work(shuttle) }
    for shuttle in movers {
      state.progress[shuttle] += 1
      state.arrivals[state.progress[shuttle]] = state.tick + 1
      state.done[state.progress[shuttle]] = state.tick + 1
    }

    state.tick += 1
  }

  state.signal_up_to(copy state.progress)
  state
}

// Returns how far each thread can get before a stall holds it that the supervisor has yet to end.
fn Run.thread_progress(self, patience: Int) -> List<Int> {
  var reached = copy @progress, has_moved = true
  while has_moved {
    has_moved = false
    for shuttle, route in @plan.routes {
      at = reached[shuttle]
      is_held = @stalls[at] > patience and (at > @progress[shuttle] or @is_stalled(shuttle))
      if at < route.last and not is_held and has_turn(@plan, @queues, reached, at + 1) {
        reached[shuttle] += 1
        has_moved = true
      }
    }
  }

  reached
}

// Counts a signal for each move up to `reached` that meets an ordering which isn't implied.
fn Run.signal_up_to(edit self, reached: [Int]) {
  earlier = earlier_visits(@plan, @queues)
  for shuttle, from in @signaled_to {
    for visit in from..reached[shuttle] {
      queue = @queues[@plan.visits[visit]]
      place = queue.find(visit) else panic("every visit is in its cell's queue")
      if queue.get(place + 1) is some(taker) and not leads_to(earlier, visit + 1, taker - 1) {
        @signal_count += 1
      }
    }
  }

  @signaled_to = reached
}

fn Run.is_finished(self, shuttle: Int) -> Bool { @progress[shuttle] == @plan.routes[shuttle].last }

fn Run.is_stalled(self, shuttle: Int) -> Bool {
  @tick < @arrivals[@progress[shuttle]] + @stalls[@progress[shuttle]]
}

// Whether a shuttle has yet to finish a job in the cell that it's in.
fn Run.has_job(self, shuttle: Int) -> Bool {
  @tick < @ready_ticks[@progress[shuttle]] or @work_left[@progress[shuttle]] > 0
}

// Spends this tick on a shuttle's stall or its job, if it has either.
fn Run.work(edit self, shuttle: Int) {
  visit = @progress[shuttle]
  if @is_stalled(shuttle) or @has_job(shuttle) { @done[visit] = @tick + 1 }
  if @has_job(shuttle) and not @is_stalled(shuttle) and @tick >= @ready_ticks[visit] {
    @work_left[visit] -= 1
  }
}

fn Run.can_move(self, shuttle: Int) -> Bool {
  not @is_finished(shuttle)
    and not @is_stalled(shuttle)
    and not @has_job(shuttle)
    and has_turn(@plan, @queues, @progress, @progress[shuttle] + 1)
}

// The turns that a shuttle is waiting for, if it's ready to move.
fn Run.awaited(self, shuttle: Int) -> List<Int> {
  if @is_finished(shuttle) or @is_stalled(shuttle) or @has_job(shuttle) { return [] }
  unfinished_ahead(@plan, @queues, @progress, @progress[shuttle] + 1)
}

// Whether a shuttle has been stalled for `patience` ticks, or is in line behind one that has.
fn Run.is_held_up(self, shuttle: Int, patience: Int) -> Bool {
  if @is_stalled(shuttle) { return @tick - @arrivals[@progress[shuttle]] >= patience }
  @awaited(shuttle).last() is some(ahead) and @is_held_up(shuttle_of(@plan, ahead), patience)
}

// Returns the stall at the head of the line that a shuttle is in.
fn Run.stall_holding_up(self, shuttle: Int) -> Int {
  ahead = @awaited(shuttle).last() else return @progress[shuttle]
  @stall_holding_up(shuttle_of(@plan, ahead))
}

// Gives the turn to the first shuttle that waits only for ones that are held up, and may pass them.
fn Run.swap_one(edit self, patience: Int) -> Bool {
  for shuttle in 0..@progress.size {
    awaited = @awaited(shuttle)
    if awaited.is_empty() { continue }
    visit = @progress[shuttle] + 1
    if not awaited.all(ahead => @is_held_up(shuttle_of(@plan, ahead), patience)) { continue }
    if after_swaps(@plan, @queues, @progress, visit) is some(queues) {
      @signal_up_to(@thread_progress(patience))
      for other in reverse awaited {
        @swap_stretches.push(shared_stretch(@plan, visit, other))
        @swap_ticks.push(@tick)
        @swap_stalls.push(@stall_holding_up(shuttle_of(@plan, other)))
      }

      @queues = queues
      return true
    }
  }

  false
}

// Returns the pairs of visits in which the shuttles of `mine` and `theirs` pass through the same
// cells, one after another, in the same direction or in opposite ones.
pub fn shared_stretch(plan: Plan, mine: Int, theirs: Int) -> List<(Int, Int)> {
  var longest = List<(Int, Int)>()
  for direction in [1, -1] {
    var pairs: List<(Int, Int)> = [(mine, theirs)]
    for way in [1, -1] {
      var a = mine + way, b = theirs + way * direction
      while is_on_route(plan, a, mine)
          and is_on_route(plan, b, theirs)
          and not is_gone(plan, a)
          and plan.visits[a] == plan.visits[b] {
        pairs.push((a, b))
        a += way
        b += way * direction
      }
    }

    if pairs.size > longest.size { longest = pairs }
  }

  longest
}

fn is_on_route(plan: Plan, visit: Int, other: Int) -> Bool {
  0 <= visit < plan.visits.size and shuttle_of(plan, visit) == shuttle_of(plan, other)
}

// Returns the visits that are ahead of this one in its cell and haven't ended, in their order.
pub fn unfinished_ahead(plan: Plan, queues: [List<Int>], progress: [Int], visit: Int) -> List<Int> {
  if is_gone(plan, visit) { return [] }
  queue = queues[plan.visits[visit]]
  ahead = queue[..queue.find(visit) else panic("every visit is in its cell's queue")]
  ahead.filter(other => progress[shuttle_of(plan, other)] <= other)
}

// Returns the queues once `visit` has been swapped to the front, or none if a swap isn't allowed.
pub fn after_swaps(
  plan: Plan,
  queues: [List<Int>],
  progress: [Int],
  visit: Int,
) -> List<List<Int>>? {
  var swapped = copy queues
  for other in reverse unfinished_ahead(plan, queues, progress, visit) {
    for (mine, theirs) in shared_stretch(plan, visit, other) {
      if [mine, theirs].any(id => progress[shuttle_of(plan, id)] >= id) { return none }
      for job in plan.jobs.all {
        if job.visit == mine and max(job.ready else 0, job.work else 0) > 0 { return none }
      }

      edit queue = swapped[plan.visits[mine]]
      place = try queue.find(theirs)
      if queue.get(place + 1) != mine { return none }
      queue.swap(place, place + 1)
    }

    if not can_finish(plan, swapped) { return none }
  }

  swapped
}
