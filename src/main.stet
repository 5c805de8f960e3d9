// The `shuttles` command: reads the arguments and the plan, and prints the answer.
import cli
import cores
import io
import parallel
import system
import ./board { Board }
import ./clocks
import ./delays { Delays }
import ./faults { CircularWait, Collision }
import ./fleet
import ./frost { Frost, AskedStall }
import ./handoffs { Handoffs }
import ./input
import ./plan { BadLine, Plan }
import ./report { Words }
import ./schedule { Schedule }
import ./supervisor { Supervisor }
import ./ticks { Ticks }
import ./turns { Planned, Turns }

// No turn is swapped without a record.
claim never uses Board.take_turn except [Supervisor.swap_if_due]

// Turns timed routes for warehouse shuttles into a graph of handoffs.
type Command =
  | graph(plan: cli.FileOrDash)            // check a plan, and list the handoffs that it needs
  | run(plan: cli.FileOrDash, RunOptions)  // drive the shuttles, and trace their delays

data RunOptions {
  stalls: List<AskedStall>,     // stall a shuttle after STEP moves
  frost: frost.Percent = 0.0,   // the chance that any move begins with a stall
  longest: frost.Longest = 20,  // the longest stall that frost causes
  seed: u64 = 1,                // another seed gives other frost
  patience: u32 = 2,            // how long a stall lasts before the supervisor acts on it
  no_swaps: Bool,               // keep to the planned turns
  timeline: Bool,               // print the routes as they were driven, in place of the report
}

Command is cli.Cli

RunOptions is cli.Cli {
  stalls as "--stall NAME:STEP:TICKS",
  frost as "--frost PERCENT",
  longest as "--longest TICKS",
  patience as "--patience TICKS"
}

// Why the command stopped, with any message for the user.
type Failure = refused(Text) | unusable(Text) | unread

// For a smaller plan than this, starting other cores takes longer than it saves.
const small_plan_bytes = 32 * 1024

fn read_plan(file: cli.FileOrDash) -> Plan {
  {
    var reader = io.reader_or_stdin(file.path())
    if reader.fill(small_plan_bytes) < small_plan_bytes { cores.at_most(1) }
    input.read_plan(reader)
  } catch e {
    fail match e {
      io.Error(error) => Failure.unusable("{error}")
      input.NotUtf8(_) => Failure.refused("the plan isn't UTF-8 text")
      BadLine(bad) => Failure.refused(report.bad_line(bad))
    }
  }
}

fn schedule_of(plan: Plan) -> Schedule {
  Schedule.of(plan) catch fault {
    fail Failure.refused(match fault {
      Collision(collision) => report.collision(plan, collision)
      CircularWait(circle) => report.circular_wait(plan, circle)
    })
  }
}

// Makes the pieces on all cores, and prints them in order.
fn print<P>(layout: [P], text_of: concurrent fn(P) -> List<u8>) {
  _ = cores.fold(
    layout,
    :in_order,
    0,
    text_of,
    (edit _, take bytes) => io.write_stdout(bytes),
  ) catch e {
    if e.reason is :closed { fail Failure.unread }
    fail Failure.unusable("output was lost: {e}")
  }
}

fn turns_and_news(plan: Plan, schedule: Schedule) -> (Planned, List<u8>) {
  parallel.both_complete(
    () => Planned.of(plan, schedule),
    () => clocks.moves_with_news(plan, schedule),
  )
}

fn graph(plan: Plan) {
  (planned, handoffs) = {
    schedule = schedule_of(plan)
    (found, news) = turns_and_news(plan, schedule)
    (found, Handoffs.of(plan, schedule, news))
  }

  words = Words.of(plan)
  print(report.graph_layout(plan), piece => report.graph(words, planned.waits, handoffs, piece))
}

// Returns the board for a run, and the arrivals in a run with no stalls.
fn set_up(take plan: Plan, options: RunOptions) -> (Board, Ticks) {
  claim if succeeds {
    identical(result.0.plan, plan) and result.0.turns.places.follow_ticks(plan)
  }

  schedule = schedule_of(plan)
  weather = Frost { percent: options.frost, longest: options.longest, seed: options.seed }
  (planned, news) = turns_and_news(plan, schedule)

  // These wait until the clocks are gone, to keep the peak of memory down.
  ((stalls, handoffs), ((behind, ranks), on_time)) = parallel.both_complete(
    () => parallel.both_complete(
      () => frost.stalls_for(plan, weather, options.stalls),
      () => Handoffs.of(plan, schedule, news),
    ),
    () => parallel.both_complete(
      () => (planned.successors(plan), plan.ticks()),
      () => delays.on_time_arrivals(plan, schedule),
    ),
  ) catch bad {
    fail Failure.unusable(report.bad_stall(bad))
  }

  patience: u32? = if options.no_swaps { none } else { options.patience }
  (Board.new(plan, Turns.new(planned, behind, ranks), handoffs, stalls, patience), on_time)
}

fn run(take plan: Plan, options: RunOptions) {
  (board, on_time) = set_up(plan, options)
  outcome = fleet.run(board)
  words = Words.of(outcome.board.plan)
  if options.timeline {
    layout = report.timeline_layout(outcome.board.plan)
    return print(layout, chunk => report.timeline(words, outcome.board, chunk))
  }

  delays = Delays.new(outcome.board, outcome.decisions, on_time)
  print(report.run_layout(outcome), piece => report.run(words, outcome, delays, piece))
}

fn perform(command: Command) {
  match command {
    :graph(file) => graph(read_plan(file))
    :run(file, options) => run(read_plan(file), options)
  }
}

fn main() -> u8 {
  command = cli.read<Command>("shuttles") catch e { return cli.report(e) }
  perform(command) catch failure {
    return match failure {
      :refused(message) => io.report(1, "shuttles: {system.unquoted_line(message)}")
      :unusable(message) => io.report(2, "shuttles: {system.unquoted_line(message)}")
      :unread => 141  // The reader has gone, as after `| head`.
    }
  }

  0
}
