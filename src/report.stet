// All the text that the command prints. A long output is made in pieces, side by side.
import unicode
import ./board { Board }
import ./delays { Delays, Link, Trace }
import ./faults { CircularWait, Collision }
import ./fleet { Outcome }
import ./frost { BadStall }
import ./handoffs { Handoffs }
import ./jobs { Job }
import ./page { Labels, Page }
import ./plan { BadLine, Plan, Route, ShuttleId, VisitId }
import ./supervisor { Decision }
import ./turns { Wait }

pub fn bad_line(bad: BadLine) -> Text { "line {bad.line}: {bad.word}: {bad.mistake.message}" }

pub fn bad_stall(bad: BadStall) -> Text {
  match bad {
    :no_such_shuttle(stall) => "--stall {stall}: the plan has no such shuttle"
    :already_parked(stall) => "--stall {stall}: the shuttle has parked by that step"
    :leaving(stall) => "--stall {stall}: the shuttle has reached its last cell by that step"
  }
}

pub fn collision(plan: Plan, clash: Collision) -> Text {
  both = "{plan.name_of(clash.first)} and {plan.name_of(clash.second)}"
  "{both} are both in {plan.cell_of(clash.second)} at tick {plan.tick_of(clash.second)}"
}

pub fn circular_wait(plan: Plan, circle: CircularWait) -> Text {
  var waits = List<Text>()
  for place, visit in circle.visits {
    other = circle.visits[(place + 1) % circle.visits.size]
    waits.push(
      "{plan.name_of(visit)} waits for {plan.name_of(other)} to leave {plan.cell_of(visit)}"
    )
  }

  "circular wait: {waits.join("; ")}"
}

// The text of a plan's names and cells.
pub type Words { plan: read Plan, names: Labels, cells: Labels }

pub fn Words.of(plan: Plan) -> Words {
  Words {
    plan,
    names: Labels.of(plan.routes.size, shuttle => plan.routes[shuttle].name),
    cells: Labels.of(plan.cells.size, cell => "{plan.cells[cell]}"),
  }
}

inline fn add_name(edit page: Page, words: Words, visit: VisitId) {
  page.add_label(words.names, words.plan.shuttle_of(visit))
}

inline fn add_cell(edit page: Page, words: Words, visit: VisitId) {
  page.add_label(words.cells, words.plan.visits[visit])
}

// How much goes in one piece.
const visits_per_piece = 4096
const swaps_per_piece = 2048
const traces_per_piece = 16

// Returns a piece for each of the chunks that `count` items are cut into.
fn pieces<P>(count: Size, chunk_size: Size, piece: fn(Size) -> P) -> List<P> {
  List.filled_by(count.ceil_div(chunk_size), chunk => piece(chunk))
}

// Calls `f` with each shuttle that has visits in this chunk, and the range of those.
inline fn each_part(plan: Plan, chunk: Size, f: fn(ShuttleId, VisitId, VisitId)) {
  start = u32(chunk * visits_per_piece)
  end = u32(min(start + visits_per_piece, plan.visits.size))
  for shuttle in plan.shuttle_of(start)..=plan.shuttle_of(end - 1) {
    route = plan.routes[shuttle]
    f(shuttle, max(start, route.first), min(end, route.last + 1))
  }
}

pub type GraphPiece = handoffs(chunk: Size) | totals

pub fn graph_layout(plan: Plan) -> List<GraphPiece> {
  pieces(plan.visits.size, visits_per_piece, chunk => GraphPiece.handoffs(chunk)) + [:totals]
}

pub fn graph(words: Words, waits: [Wait], handoffs: Handoffs, piece: GraphPiece) -> List<u8> {
  match piece {
    :handoffs(chunk) => handoff_lines(words, waits, handoffs, chunk)
    :totals => graph_totals(words.plan, waits, handoffs).into_bytes()
  }
}

// The handoffs that one chunk of the plan's visits wait for.
fn handoff_lines(words: Words, waits: [Wait], handoffs: Handoffs, chunk: Size) -> List<u8> {
  plan = words.plan
  var page = Page.new(48 * min(visits_per_piece, plan.visits.size)), takers = List<VisitId>()
  each_part(plan, chunk, (shuttle, start, end) => {
    handoffs.find_takers(waits, start, end, edit takers)
    first = plan.routes[shuttle].first
    for place, visit in takers {
      if takers.get(place + 12) is some(coming) { words.cells.prefetch(plan.visits[coming]) }
      plan.visits.prefetch(Int(visit) + 128)
      wait = waits[visit]
      add_cell(edit page, words, visit)
      page.add(": ")
      page.add_label(words.names, wait.giver)
      page.add(" (step ")
      page.add_number(wait.needs - 1 - plan.routes[wait.giver].first)
      page.add(") hands off to ")
      page.add_label(words.names, shuttle)
      page.add(" (step ")
      page.add_number(visit - first)
      page.add(")\n")
    }
  })

  page.into_bytes()
}

fn graph_totals(plan: Plan, waits: [Wait], handoffs: Handoffs) -> Text {
  orderings = turns.ordering_count(plan, waits)
  kept = handoffs.count()
  verdicts = "{kept.with_commas()} kept, {(orderings - kept).with_commas()} implied"
  "{size(plan)}, {orderings.with_noun("ordering", "orderings")}: {verdicts}\n"
}

pub fn timeline_layout(plan: Plan) -> List<Size> {
  pieces(plan.visits.size, visits_per_piece, chunk => chunk)
}

// A chunk of the run in the form of a plan, with the tick at which each cell was really entered.
pub fn timeline(words: Words, board: Board, chunk: Size) -> List<u8> {
  var page = Page.new(0)
  each_part(board.plan, chunk, (shuttle, start, end) => {
    route = board.plan.routes[shuttle]
    if start == route.first { page.add("{route.name}:") }
    for visit in start..min(end, route.last_on_floor() + 1) {
      page.add(" ")
      add_cell(edit page, words, visit)
      page.add("@")
      page.add_number(board.arrivals.at(visit))
      if board.plan.jobs.at(visit) is some(job) { add_marks(edit page, job) }
    }

    if end > route.last {
      page.add(if route.leaves { " out\n" } else { "\n" })
    }
  })

  page.into_bytes()
}

fn add_marks(edit page: Page, job: Job) {
  if job.ready is some(ready) { page.add(">{ready}") }
  if job.work is some(work) { page.add("+{work}") }
  if job.due is some(due) { page.add("<{due}") }
}

pub type RunPiece =
  | arrivals
  | swaps(chunk: Size)    // of the decisions
  | late(chunk: Size)     // of the routes, with a trace for each late shuttle
  | overdue(chunk: Size)  // of the routes, with each one's overdue jobs
  | totals

// Returns the pieces of a run's report, in the order that they're printed.
pub fn run_layout(outcome: Outcome) -> List<RunPiece> {
  shuttle_count = outcome.board.plan.routes.size
  var layout: List<RunPiece> = [:arrivals]
  layout += pieces(outcome.decisions.size, swaps_per_piece, chunk => RunPiece.swaps(chunk))
  layout += pieces(shuttle_count, traces_per_piece, chunk => RunPiece.late(chunk))
  layout += pieces(shuttle_count, traces_per_piece, chunk => RunPiece.overdue(chunk))
  layout + [:totals]
}

// Each paragraph but the first begins with a blank line.
pub fn run(words: Words, outcome: Outcome, delays: Delays, piece: RunPiece) -> List<u8> {
  board = outcome.board
  var page = Page.new(0)
  match piece {
    :arrivals => page.add(arrivals(board, delays))
    :swaps(chunk) => {
      if chunk == 0 { page.add("\n") }
      for decision in outcome.decisions.chunk_up_to(chunk, swaps_per_piece) {
        add_swap(edit page, words, decision)
      }
    }
    :late(chunk) => for route in board.plan.routes.chunk_up_to(chunk, traces_per_piece) {
      end = route.last_on_floor()
      if delays.lateness(end) > 0 { add_late(edit page, words, board, delays, end) }
    }
    :overdue(chunk) => for route in board.plan.routes.chunk_up_to(chunk, traces_per_piece) {
      add_overdue(edit page, words, board, delays, route)
    }
    :totals => page.add("\n{run_totals(outcome)}")
  }

  page.into_bytes()
}

fn run_totals(outcome: Outcome) -> Text {
  board = outcome.board
  stalls = board.stalls.count().with_noun("stall", "stalls")
  swaps = outcome.decisions.size.with_noun("swap", "swaps")
  signals = board.signal_count.with_noun("signal", "signals")
  "{size(board.plan)}, {stalls}, {swaps}, {signals}{job_totals(board)}\n"
}

fn job_totals(board: Board) -> Text {
  jobs = board.plan.jobs.all
  if jobs.is_empty() { return "" }
  overdue = jobs.count(job => board.overdue_by(job) > 0)
  ", {jobs.size.with_noun("job", "jobs")}, {overdue.with_commas()} overdue"
}

fn arrivals(board: Board, delays: Delays) -> Text {
  var rows: List<List<Text>> = [["shuttle", "planned", "unstalled", "arrived", "late"]]
  for route in board.plan.routes {
    end = route.last_on_floor()
    planned = board.plan.tick_of(end)
    rows.push([
      route.name,
      "{planned}",
      "{delays.on_time.at(end)}",
      "{board.arrivals.at(end)}",
      "{delays.lateness(end)}",
    ])
  }

  unicode.format_table(rows, [:left, :right, :right, :right, :right])
}

fn add_late(edit page: Page, words: Words, board: Board, delays: Delays, end: VisitId) {
  page.add(
    "\n{board.plan.name_of(end)} is {delays.lateness(end).with_noun("tick", "ticks")} late:\n"
  )
  add_trace(edit page, words, board, delays.trace(end))
}

// Adds a line for each of a shuttle's overdue jobs, and any trace of the most overdue.
fn add_overdue(edit page: Page, words: Words, board: Board, delays: Delays, route: Route) {
  overdue =
    board.plan.jobs.between(route.first, route.last + 1).filter(job => board.overdue_by(job) > 0)
  worst = overdue.find_max_by(job => board.overdue_by(job)) else return
  page.add("\n")
  for index, job in overdue {
    due = job.due else panic("only a job with a DUE is overdue")
    page.add(
      "{route.name}'s job in {board.plan.cell_of(job.visit)} (step {job.visit - route.first})"
    )
    page.add(" ended at tick {board.job_end(job)}, due {due}")
    page.add(", unstalled {delays.on_time_end(job)}")
    if index == worst and delays.job_trace(job) is some(found) {
      page.add(":\n")
      add_trace(edit page, words, board, found)
    } else {
      page.add("\n")
    }
  }
}

fn add_trace(edit page: Page, words: Words, board: Board, found: Trace) {
  for link in found.links {
    if link.ticks > 0 { add_cost(edit page, "+", link.ticks) } else { page.add_spaces(cost_width) }
    add_link(edit page, words, board, link)
    page.add("\n")
  }

  if found.made_up > 0 {
    add_cost(edit page, "-", found.made_up)
    page.add("made up on the way\n")
  }
}

// A trace's first column has a sign, five digits and a gap. A longer number pushes its line along.
const cost_digits = 5
const cost_gap = "  "
const cost_width = 1 + cost_digits + cost_gap.size

// Adds a number of ticks, at the right of its column.
inline fn add_cost(edit page: Page, sign: Str, ticks: Int) {
  page.add_spaces(cost_digits - digits_up_to_five(ticks))
  page.add(sign)
  page.add_number(ticks)
  page.add(cost_gap)
}

// A report can have millions of costs, so this has no loop.
inline fn digits_up_to_five(number: Int) -> Int {
  1 + Int(number >= 10) + Int(number >= 100) + Int(number >= 1000) + Int(number >= 10_000)
}

fn add_link(edit page: Page, words: Words, board: Board, link: Link) {
  match link.reason {
    :stalled => add_stall(edit page, words, board, link.visit - 1)
    :waited(ahead) => {
      add_name(edit page, words, link.visit)
      page.add(" waited for ")
      add_name(edit page, words, ahead)
      page.add(" to leave ")
      add_cell(edit page, words, link.visit)
    }
    :gave_way(decision) => {
      add_name(edit page, words, link.visit)
      page.add(" gave way to ")
      add_name(edit page, words, decision.swap.leader)
      page.add(" at ")
      add_cell(edit page, words, link.visit)
      page.add(", because ")
      add_stall(edit page, words, board, decision.stall)
    }
    :waited_for_swap(decision) => {
      add_name(edit page, words, link.visit)
      page.add(" waited for a swap with ")
      add_name(edit page, words, decision.swap.yielder)
      page.add(" at ")
      add_cell(edit page, words, link.visit)
    }
  }
}

fn add_stall(edit page: Page, words: Words, board: Board, visit: VisitId) {
  start = board.arrivals.at(visit)
  add_name(edit page, words, visit)
  page.add(" stalled in ")
  add_cell(edit page, words, visit)
  page.add(" from tick ")
  page.add_number(start)
  page.add(" to ")
  page.add_number(start + board.stalls.at(visit))
}

fn add_swap(edit page: Page, words: Words, decision: Decision) {
  swap = decision.swap
  page.add("tick ")
  page.add_number(decision.tick)
  page.add(": ")
  add_name(edit page, words, swap.leader)
  page.add(" goes before ")
  add_name(edit page, words, swap.yielder)
  if swap.length == 1 {
    page.add(" at ")
  } else {
    page.add(" for ")
    page.add_number(swap.length)
    page.add(" cells, from ")
    add_cell(edit page, words, swap.leader)
    page.add(" to ")
  }

  add_cell(edit page, words, swap.leader_exit() - 1)
  page.add("\n")
}

fn size(plan: Plan) -> Text {
  shuttles = plan.routes.size.with_noun("shuttle", "shuttles")
  "{shuttles}, {plan.move_count().with_noun("move", "moves")}"
}
