// Reads a plan's text form, in pieces that can be parsed side by side and then joined in order.
//
//     ann: 0,1 1,1 2,1@5  # ann enters 1,1 at tick 1, and 2,1 at tick 5
//     bo: 2,0>3+4<9 3,0   # bo's job is ready at tick 3, takes 4 ticks, and is due at tick 9
//     cy: 4,0 5,0 out     # cy leaves the floor from 5,0, and is gone at tick 2
part of plan

pub table Mistake | message: Str {
  no_name         | "expected a one-word name and a colon"
  repeated_name   | "an earlier shuttle has this name"
  no_cells        | "the shuttle has no cells"
  bad_cell        | "expected X,Y or X,Y@TICK, in whole numbers of 32 bits"
  late_start      | "a shuttle is in its first cell at tick 0"
  tick_not_later  | "this tick isn't later than the one before"
  out_of_ticks    | "the route goes on past the last tick, 4294967295"
  not_adjacent    | "this cell isn't next to the one before"
  bad_marks       | "expected any of >READY+WORK<DUE, once each and in that order, in 32 bits"
  marked_wait     | "a cell that's repeated to wait can't have marks"
  during_job      | "this tick isn't later than the end of the job before"
  job_too_late    | "the job goes on past the last tick, 4294967295"
  bad_out         | "out must be the last word, after a cell, with nothing joined to it"
}

pub data BadLine { line: Int, word: Text, mistake: Mistake }

pub fn Plan.parse(text: Str) -> Plan {
  var builder = Builder.new()
  builder.add(Piece.parse(text))
  builder.finish()
}

table Heading | dx: i32 | dy: i32 {
  east        | 1       | 0
  west        | -1      | 0
  south       | 0       | 1
  north       | 0       | -1
}

// Returns the heading of a move to a neighboring cell.
inline fn Heading.of(dx: Int, dy: Int) -> Heading {
  claim if dx.abs() + dy.abs() == 1 { result.dx == dx and result.dy == dy }

  // Routes turn too often for a branch to be predicted, so this works out the row of the table.
  // That has a pair for x and then one for y, and the second of each goes backward.
  pair = Int(dy != 0)
  Heading.all[2 * pair + Int(dx + dy < 0)]
}

// Some whole lines, up to their first mistake. They're counted from the piece's own start.
pub type Piece {
  // The name of each route, and then any that the line with the mistake has.
  names: List<Name> = [],
  routes: List<WrittenRoute> = [],
  line_count: Int = 0,
  bad: BadLine? = none,
}

data Name { text: Text, line: Int }

// A mistake, before its line is known.
data BadWord { word: Text, mistake: Mistake }

// One line's route, with its visits counted from its first.
type WrittenRoute {
  start: Cell,
  headings: List<Heading> = [],  // one for each move
  leaves: Bool = false,
  spurts: List<Spurt> = [Spurt { visit: 0, tick: 0 }],
  jobs: List<Job> = [],
}
  claim are_in_order(@spurts, 1 + @headings.size + Int(@leaves))

pub fn Piece.parse(text: Str) -> Piece {
  var piece = Piece {}
  for line in lines_of(text) {
    piece.line_count += 1
    (content, _) = without_byte_order_marks(line).cut('#')
    if content.is_blank() { continue }
    piece.add_line(content) catch bad {
      piece.bad = BadLine { line: piece.line_count, word: bad.word, mistake: bad.mistake }
      break
    }
  }

  piece
}

// A line ends with LF, CR LF or a CR alone. The last needn't have an end.
fn lines_of(text: Str) -> List<Str> {
  var lines = List<Str>()
  for up_to_lf in text.trim_suffix("\n").split('\n') {
    for line in up_to_lf.trim_suffix("\r").split('\r') { lines.push(line) }
  }

  lines
}

// Some editors begin a file with one, so in joined files any line may begin with some.
fn without_byte_order_marks(line: Str) -> Str {
  var rest = line
  while rest.strip_prefix("\u{feff}") is some(after) { rest = after }

  rest
}

fn Piece.add_line(edit self, content: Str) {
  (label, rest) = content.cut(':')
  name = label.trim()
  if rest is none or not is_name(name) {
    fail BadWord { word: name.words().first() else ":", mistake: :no_name }
  }

  // A repeated name comes before any mistake in the cells, so the Builder has to see this one.
  @names.push(Name { text: name, line: @line_count })
  words = (rest else "").trim()
  if words.is_empty() { fail BadWord { word: name, mistake: :no_cells } }
  @routes.push(WrittenRoute.parse(words))
}

fn WrittenRoute.parse(words: Str) -> WrittenRoute {
  (stops, leaves) = cut_out(words)
  (first, job, end) = any_stop(stops, 0, none, 0)
  var route = WrittenRoute { start: first.cell }
  if job is some(found) { route.jobs.push(found) }
  last = route.add_stops(stops[end..], first)
  if leaves { route.add_out(last) }
  route
}

fn WrittenRoute.next_visit(self) -> VisitId { u32(1 + @headings.size) }

// Takes `out` off the end of some words, unless it's the only one, and says whether it did.
fn cut_out(words: Str) -> (Str, Bool) {
  rest = words.strip_suffix("out") else return (words, false)
  stops = rest.trim_end()
  if stops.size < rest.size { (stops, true) } else { (words, false) }
}

// Adds the visit that takes a shuttle off the floor from its last stop.
fn WrittenRoute.add_out(edit self, last: Stop) {
  proved require not @leaves

  tick = last.done.checked_add(1) else fail BadWord { word: "out", mistake: :out_of_ticks }
  @spurts.push(Spurt { visit: @next_visit(), tick })
  @leaves = true
}

// Adds the stops that follow a route's first, with their jobs, and returns its last.
fn WrittenRoute.add_stops(edit self, text: Str, first: Stop) -> Stop {
  proved require not @leaves
  claim not @leaves

  var previous = first, entered_at = first.tick, at: Size = 0
  while at < text.size {
    (stop, end) = quick_stop(text.bytes, at, previous) else @read_and_add_job(text, at, previous)

    // Naming a cell again only passes time in it.
    dx = Int(stop.cell.x) - previous.cell.x
    dy = Int(stop.cell.y) - previous.cell.y
    if (dx | dy) != 0 {
      if stop.tick - entered_at != 1 {
        @spurts.push(Spurt { visit: @next_visit(), tick: stop.tick })
      }

      @headings.push(Heading.of(dx, dy))
      entered_at = stop.tick
    }

    (previous, at) = (stop, end)
  }

  previous
}

// The loop above is faster with this out of it.
fn WrittenRoute.read_and_add_job(edit self, text: Str, at: Size, previous: Stop) -> (Stop, Size) {
  (stop, job, end) = any_stop(text, at, previous, @next_visit())
  if job is some(found) { @jobs.push(found) }
  (stop, end)
}

// Reads one space and a word of the usual form, and returns where that ends. It returns none for
// anything else, including every job and every mistake.
inline fn quick_stop(bytes: [u8], start: Size, previous: Stop) -> (Stop, Size)? {
  var at = start
  if not skip(bytes, edit at, ' ') { return none }
  x = try coordinate(bytes, edit at)
  if not skip(bytes, edit at, ',') { return none }
  y = try coordinate(bytes, edit at)
  tick = if skip(bytes, edit at, '@') { try number(bytes, edit at) } else { Int(previous.done) + 1 }
  if at < bytes.size and bytes[at] != ' ' { return none }

  stop = Stop.new(Cell { x, y }, try u32.of(tick))
  if distance(previous.cell, stop.cell) > 1 or stop.tick <= previous.done { return none }
  (stop, at)
}

inline fn skip(bytes: [u8], edit at: Size, byte: u8) -> Bool {
  if at >= bytes.size or bytes[at] != byte { return false }
  at += 1
  true
}

inline fn coordinate(bytes: [u8], edit at: Size) -> i32? {
  if skip(bytes, edit at, '-') { return i32.of(-(try number(bytes, edit at))) }
  i32.of(try number(bytes, edit at))
}

// Stops once the number is too large for a plan.
inline fn number(bytes: [u8], edit at: Size) -> Int? {
  start = at
  var value = 0
  while at < bytes.size and bytes[at].is_digit() and value < 1 << 32 {
    value = value * 10 + (bytes[at] - '0')
    at += 1
  }

  if at == start { none } else { value }
}

// Reads the next word, whatever its form and spacing. Returns its stop, any job that it gives
// `visit`, and where it ends.
fn any_stop(text: Str, start: Size, previous: Stop?, visit: VisitId) -> (Stop, Job?, Size) {
  rest = text[start..].trim_start()
  word = rest.words().first() else panic("the text doesn't end with a space")
  (stop, job) = read_word(word, previous, visit) catch mistake { fail BadWord { word, mistake } }
  (stop, job, text.size - rest.size + word.size)
}

fn is_name(name: Str) -> Bool {
  not name.is_empty() and name.chars.all(c => not c.is_space() and not c.is_unsafe_to_print())
}

// `done` is when its job is planned to end, or else the same as `tick`.
data Stop { cell: Cell, tick: u32, done: u32 }

inline fn Stop.new(cell: Cell, tick: u32) -> Stop { Stop { cell, tick, done: tick } }

// Reads a stop, and any marks after it as a job for `visit`.
fn read_word(word: Str, previous: Stop?, visit: VisitId) -> (Stop, Job?) {
  start = start_of_marks(word) else return (read_stop(word, previous), none)
  stop = read_stop(word[..start], previous)
  job = read_job(word[start..], visit)
  if previous?.cell == stop.cell { fail Mistake.marked_wait }
  done = u32.of(job.end(stop.tick)) else fail Mistake.job_too_late
  (Stop { ..stop, done }, job)
}

const mark_signs = ascii_set(">+<")

// Either coordinate may begin with a plus sign, which isn't a mark.
fn start_of_marks(word: Str) -> Size? {
  from = min((try word.find(',')) + 2, word.size)
  from + (try word.bytes[from..].find_in(mark_signs))
}

// Reads marks such as `>10+5<20`. One that's repeated or out of order ends up in another's number.
fn read_job(marks: Str, visit: VisitId) -> Job {
  (before_due, due) = marks.cut('<')
  (before_work, work) = before_due.cut('+')
  (_, ready) = before_work.cut('>')
  Job { visit, ready: read_mark(ready), work: read_mark(work), due: read_mark(due) }
}

fn read_mark(digits: Str?) -> u32? {
  ticks = parse_tick(try digits) else fail Mistake.bad_marks
  ticks
}

// Reads a stop such as `2,1` or `2,1@5`, and checks that it can follow the previous one.
fn read_stop(word: Str, previous: Stop?) -> Stop {
  (place, time) = word.cut('@')
  cell = parse_cell(place) else fail why_not_a_cell(place)
  given: u32? = if time is some(digits) {
    parse_tick(digits) else fail Mistake.bad_cell
  } else {
    none
  }

  before = previous else {
    if given is some(tick) and tick != 0 { fail Mistake.late_start }
    return Stop.new(cell, 0)
  }

  if distance(before.cell, cell) > 1 { fail Mistake.not_adjacent }
  tick = given else before.done.checked_add(1) else fail Mistake.out_of_ticks
  if tick <= before.tick { fail Mistake.tick_not_later }
  if tick <= before.done { fail Mistake.during_job }
  Stop.new(cell, tick)
}

// Any `out` that was in its right place has been cut off by now.
fn why_not_a_cell(text: Str) -> Mistake {
  if text[..text.find_in(mark_signs) else text.size] == "out" { :bad_out } else { :bad_cell }
}

fn parse_cell(text: Str) -> Cell? {
  (x, some(y)) = text.cut(',') else return none
  Cell { x: try i32.of(try x.to_int()), y: try i32.of(try y.to_int()) }
}

fn parse_tick(text: Str) -> u32? { u32.of(try text.to_u64()) }

fn distance(a: Cell, b: Cell) -> Int { (Int(a.x) - b.x).abs() + (Int(a.y) - b.y).abs() }

// Joins pieces into a plan.
pub type Builder {
  plan: Plan = Plan {},
  names: Set<Text> = Set(),
  cell_ids: CellIds,
  line_count: Int = 0,
  bad: BadLine? = none,
}
  claim @cell_ids.match_with(@plan.cells)

type CellIds {
  all: Map<Cell, CellId> = Map(),

  // For each x and y modulo its side, the id of the last such cell to be looked up in the map.
  recent: List<CellId>,
}

// The id of each cell of the floor is its position in `cells`.
spec fn CellIds.match_with(self, cells: [Spot]) -> Bool {
  (every id, spot in cells {
    if spot is :floor(cell) { @all.get(cell) is some(found) and found == id }
  }) and every cell, id in @all { id < cells.size and cells[id] == :floor(cell) }
}

const recent_side = 256

// `text_size` is only a hint. A visit takes at least four bytes of text.
pub fn Builder.new(text_size: Size = 0) -> Builder {
  var builder = Builder { cell_ids: CellIds { recent: List.filled(recent_side * recent_side, 0) } }
  builder.plan.visits.reserve(text_size / 4)
  builder
}

pub fn Builder.add(edit self, piece: Piece) {
  if @bad is not none { return }
  for name in piece.names {
    if not @names.add(name.text) {
      @bad = BadLine { line: @line_count + name.line, word: name.text, mistake: :repeated_name }
      return
    }
  }

  for index, route in piece.routes { @add_route(piece.names[index].text, route) }

  if piece.bad is some(bad) { @bad = BadLine { ..bad, line: @line_count + bad.line } }
  @line_count += piece.line_count
}

// Returns the plan, or fails with its first mistake.
pub fn Builder.finish(take self) -> Plan {
  if @bad is some(bad) { fail bad }
  take @plan
}

fn Builder.add_route(edit self, name: Str, route: WrittenRoute) {
  first = u32(@plan.visits.size)
  var cell = route.start
  @plan.visits.push(@cell_ids.id_of(cell, edit @plan.cells))
  for heading in route.headings {
    invariant @cell_ids.match_with(@plan.cells)

    cell = Cell { x: cell.x + heading.dx, y: cell.y + heading.dy }
    recent = @cell_ids.recent[recent_place(cell)]
    id = if @plan.cells[recent] == :floor(cell) {
      recent
    } else {
      @cell_ids.id_of(cell, edit @plan.cells)
    }

    @plan.visits.push(id)
  }

  if route.leaves {
    @plan.visits.push(u32(@plan.cells.size))
    @plan.cells.push(:out(u32(@plan.routes.size)))
  }

  last = u32(@plan.visits.size - 1)
  @plan.block_owners.grow_to(@plan.visits.size.ceil_div(block_size), u32(@plan.routes.size))
  @plan.ends.push(last)
  @plan.routes.push(Route { name, first, last, leaves: route.leaves })
  for spurt in route.spurts {
    @plan.spurts.push(Spurt { ..spurt, visit: first + spurt.visit })
  }

  for job in route.jobs { @plan.jobs.push(Job { ..job, visit: first + job.visit }) }
}

inline fn recent_place(cell: Cell) -> Int {
  (Int(cell.y) & (recent_side - 1)) * recent_side + (Int(cell.x) & (recent_side - 1))
}

// Adds the cell to `cells` if it's new.
fn CellIds.id_of(edit self, cell: Cell, edit cells: List<Spot>) -> CellId {
  proved require @match_with(cells)
  claim @match_with(cells) and (old cells).is_prefix_of(cells)
  claim result < cells.size and cells[result] == :floor(cell)

  id = @all.get_or_insert(cell, u32(cells.size))
  if id == cells.size { cells.push(:floor(cell)) }
  @recent[recent_place(cell)] = id
  id
}
