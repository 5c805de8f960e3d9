import ./fleet { Outcome }
import ./plain
import ./samples { Heavy, Traffic }

fn delays_of(outcome: Outcome) -> Delays {
  plan = outcome.board.plan
  Delays.new(outcome.board, outcome.decisions, on_time_arrivals(plan, Schedule.of(plan)))
}

fn trace_of(text: Str, stalls: [(Int, Int)], patience: u32?, end: VisitId) -> Trace {
  outcome = fleet.run(samples.board(text, stalls, patience))
  delays_of(outcome).trace(end)
}

test "a delay is traced through each shuttle that passed it on" {
  expect trace_of(samples.through_a_third, [(0, 10)], none, 12).links == [
    Link { visit: 9, reason: :waited(6), ticks: 0 },
    Link { visit: 5, reason: :waited(2), ticks: 0 },
    Link { visit: 1, reason: :stalled, ticks: 10 },
  ]
}

test "a stall that was spent waiting anyway isn't blamed" {
  expect trace_of(samples.crossing, [(0, 10), (3, 5), (4, 1)], none, 5).links == [
    Link { visit: 5, reason: :stalled, ticks: 1 },
    Link { visit: 4, reason: :waited(1), ticks: 0 },
    Link { visit: 1, reason: :stalled, ticks: 10 },
  ]
}

test "a stall that only used up slack is still named" {
  // bo has two ticks to spare before the crossing, and his stalls take 2 and then 1.
  text = "ann: -1,1 0,1 1,1 2,1\nbo: 1,-1 1,0 1,1@4 1,2"
  trace = trace_of(text, [(4, 2), (5, 1)], none, 7)
  expect trace.links.map(link => link.ticks) == [1, 2] and trace.made_up == 2
}

test "a swap's cost is traced to the stall that led to it" {
  // bo goes first at tick 4, and leaves the crossing at tick 6, a tick after ann has thawed.
  links = trace_of(samples.crossing, [(0, 5)], 4, 2).links
  expect links is [
    Link { reason: :gave_way(decision), ticks: 1, .. },
    Link { visit: 1, reason: :stalled, ticks: 5 },
  ] and decision.stall == 0
}

test "a leader's stall is blamed while a shuttle gives way, and not before" {
  // bo stalls for 8 ticks before the swap, and then for 30 in the crossing, from tick 9.
  links = trace_of(samples.crossing, [(0, 10), (3, 8), (4, 30)], 2, 2).links
  expect links is [
    Link { reason: :gave_way(_), ticks: 1, .. },
    Link { visit: 5, reason: :stalled, ticks: 29 },
    Link { visit: 1, reason: :stalled, ticks: 10 },
  ]
}

test "a job has no link, and a trace ends at a wait for READY" {
  text = "a: 0,0 1,0>9+2 2,0+3 3,0"
  stall = Link { visit: 3, reason: :stalled, ticks: 4 }
  expect trace_of(text, [(0, 5), (1, 3), (2, 4)], none, 3) == Trace { links: [stall], made_up: 0 }

  // With one more tick, the first two stalls outlast that wait.
  trace = trace_of(text, [(0, 6), (1, 3), (2, 4)], none, 3)
  expect trace.links.map(link => link.ticks) == [4, 3, 6] and trace.made_up == 8
}

// Returns the ticks of a's links. It gives way to b from tick 5, and b waits for c's job.
fn ticks_behind_job(marks: Str, stall: Int) -> List<Int> {
  text = "a: 0,1 1,1 2,1\nb: 1,0 1,1@3 1,2@30\nc: 1,2{marks} 1,3"
  trace_of(text, [(0, 5), (6, stall)], 2, 2).links.map(link => Int(link.ticks))
}

test "a job that the leader waits for is part of the cost of giving way" {
  expect ticks_behind_job("+20", 0) == [17, 0, 5]
  expect ticks_behind_job("+20", 5) == [22, 0, 5]
  expect ticks_behind_job("+20", 8) == [22, 0, 3, 5]
  expect ticks_behind_job(">20", each(0, 8, 19)) == [17, 0, 5]
  expect ticks_behind_job(">20", 20) == [2, 0, 15, 5]
}

test "a wait for READY doesn't hide a wait for a turn that came after it" {
  // a gives way to b, which waits for c. c has done its job, and is waiting for d.
  text = "a: 0,1 1,1 2,1\nb: 1,0 1,1@3 1,2@30\nc: 1,2>1 1,3\nd: 1,3 1,4"
  expect trace_of(text, [(0, 5), (8, 20)], 2, 2).links.map(link => link.ticks) == [3, 0, 0, 15, 5]

  // This is the plan that first showed it.
  found = samples.text_with_jobs(samples.random_walks(476, 5, 6, 11, 14, is_careful: true), 476)
  _ = expect_true_traces(samples.frosty_board(found, 476, 1), 1)
}

// The visits whose delays the report traces.
fn traced_ends(plan: Plan) -> List<VisitId> { plan.routes.map(route => route.last_on_floor()) }

fn source_of(link: Link) -> VisitId? {
  match link.reason {
    :stalled => link.visit - 1
    :waited(_) | :waited_for_swap(_) => none
    :gave_way(decision) => decision.stall
  }
}

test "every late tick is traced to a real stall" (traffic: Traffic, has_swaps: Bool) {
  board = traffic.board(if has_swaps { 1 } else { none }, has_jobs: each(false, true))
  outcome = fleet.run(board)
  delays = delays_of(outcome)
  no_stalls = plain.run(board.plan, samples.stall_ticks(board).map(_ => 0))
  for visit, tick in no_stalls.arrivals { expect delays.on_time.at(u32(visit)) == tick }

  for end in traced_ends(board.plan) {
    late = samples.arrivals(outcome.board)[end] - no_stalls.arrivals[end]
    if late <= 0 { continue }
    trace = delays.trace(end)
    expect trace.made_up >= 0 and trace.links.sum(link => link.ticks) == late + trace.made_up
    for link in trace.links {
      expect if source_of(link) is some(stall) {
        (link.ticks > 0 or link.reason is :gave_way(_)) and samples.stall_ticks(board)[stall] > 0
      } else {
        link.ticks == 0
      }
    }
  }
}

fn run_with_stalls_of(trace: Trace, board: Board) -> plain.Run {
  var blamed = samples.stall_ticks(board).map(_ => 0)
  for stall in trace.links.filter_map(source_of) { blamed[stall] = board.stalls.at(stall) }
  plain.run(board.plan, blamed)
}

test "the stalls in a trace are enough to cause the whole delay" (traffic: Traffic) {
  board = traffic.board(has_jobs: each(false, true))
  outcome = fleet.run(board)
  delays = delays_of(outcome)
  for end in traced_ends(board.plan) {
    if delays.lateness(end) == 0 { continue }
    run = run_with_stalls_of(delays.trace(end), board)
    expect run.arrivals[end] == samples.arrivals(outcome.board)[end]
  }

  for job in board.plan.jobs.all {
    trace = delays.job_trace(job) else continue
    expect run_with_stalls_of(trace, board).done[job.visit] == outcome.board.job_end(job)
  }
}

// Checks a trace against the plain run, going back a tick at a time.
type Audit { run: read plain.Run, decisions: [Decision], links: [Link] }

// Follows a shuttle back from `tick`, to the trace's end or through another's wait that began at
// `since`. Each time that it stood still, other than for a job, the next link has to say why.
// Returns the ticks that were spent on driving and on jobs.
fn Audit.follow(edit self, take shuttle: Int, take tick: Int, since: Int? = none) -> Int {
  (plan, arrivals) = (@run.plan, @run.arrivals)
  var driven = 0
  while if since is some(start) { tick > start } else { not @links.is_empty() } {
    var visit = Int(plan.routes[shuttle].first)
    while arrivals[visit] < tick { visit += 1 }
    if arrivals[visit] == tick {
      (tick, driven) = (tick - 1, driven + 1)
      continue
    }

    stall_end = arrivals[visit - 1] + @run.stalls[visit - 1]
    if stall_end < tick <= @run.done[visit - 1] {
      // Nothing that came before a wait for READY is to blame.
      if tick <= @run.ready_ticks[visit - 1] {
        return driven + tick - (since else panic("the trace should have ended"))
      }

      (tick, driven) = (tick - 1, driven + 1)
      continue
    }

    link = @links[0]
    @links = @links[1..]
    expect link.visit == visit
    awaited = @run.waits[tick - 1][shuttle]
    is_last_wait = arrivals[visit] == tick + 1
    match link.reason {
      :stalled => {
        expect awaited.is_empty() and link.ticks == tick - max(arrivals[visit - 1], since else 0)
        tick -= link.ticks
      }
      :waited(ahead) => {
        expect awaited.has(ahead) and (not is_last_wait or arrivals[ahead + 1] == tick)
        shuttle = plain.shuttle_of(plan, ahead)
      }
      :waited_for_swap(decision) => {
        expect decision.swap.leader == visit and decision.tick == arrivals[visit] - 1
        expect awaited.has(decision.swap.yielder)
        shuttle = plain.shuttle_of(plan, decision.swap.yielder)
      }
      :gave_way(decision) => {
        (ahead, _) = samples.pairs_of(decision.swap).first_where(pair => pair.1 == visit)
          else panic("the swap isn't of this visit")
        expect awaited.has(ahead) and (not is_last_wait or arrivals[ahead + 1] == tick)

        // No two turns are swapped a second time, either way round.
        expect @decisions.filter(other => {
          samples.pairs_of(other.swap).any(pair => pair == (ahead, visit) or pair == (visit, ahead))
        }) == [decision]

        if since is none {
          start = max(decision.tick, @run.done[visit - 1])
          expect link.ticks == @follow(plain.shuttle_of(plan, ahead), tick, start)
          tick = start
        } else {
          expect link.ticks == 0
          shuttle = plain.shuttle_of(plan, ahead)
        }
      }
    }
  }

  driven
}

// Returns how many links of the traces are to swaps.
fn expect_true_traces(board: Board, patience: u32) -> Int {
  outcome = fleet.run(board)
  delays = delays_of(outcome)
  run = plain.run(board.plan, samples.stall_ticks(board), patience)
  var count = 0
  for end in traced_ends(board.plan).filter(end => delays.lateness(end) > 0) {
    links = delays.trace(end).links
    var audit = Audit { run, decisions: outcome.decisions, links }
    _ = audit.follow(plain.shuttle_of(board.plan, end), run.arrivals[end])
    count += links.count(link => link.reason is :gave_way(_) | :waited_for_swap(_))
  }

  no_stalls = plain.run(board.plan, run.stalls.map(_ => 0))
  for job in board.plan.jobs.all {
    (ended, unstalled) = (run.done[job.visit], no_stalls.done[job.visit])
    expect outcome.board.job_end(job) == ended and delays.on_time_end(job) == unstalled
    expect (delays.job_trace(job) is none) == (ended <= unstalled)
    trace = delays.job_trace(job) else continue
    expect trace.links.sum(link => link.ticks) - trace.made_up == ended - unstalled
    var audit = Audit { run, decisions: outcome.decisions, links: trace.links }

    // From its beginning, since the audit can't follow a shuttle that has finished.
    _ = audit.follow(plain.shuttle_of(board.plan, job.visit), ended - (job.work else 0))
  }

  count
}

test "each link of a trace is what its move last waited for" (traffic: Traffic) {
  _ = expect_true_traces(traffic.board(patience: 1, has_jobs: each(false, true)), 1)
}

// With lifts, every other plan has jobs, so an even number of patiences would miss some pairings.
fn patience_for(kind: Heavy, seed: u32, even_count: u32) -> u32 {
  seed % if kind is :with_lifts { even_count - 1 } else { even_count }
}

test "in heavy traffic, each link of a trace is what its move last waited for" {
  (kind, too_few) = each((Heavy.moves_only, 100), (Heavy.with_jobs, 20), (Heavy.with_lifts, 20))
  var links_to_swaps = 0
  for seed in u32(0)..60 {
    patience = patience_for(kind, seed, 4)
    links_to_swaps += expect_true_traces(kind.board(seed, patience), patience)
  }

  expect links_to_swaps > too_few
}

// A cause comes before its effect. So the stalls that began at some tick or later can only be
// blamed for the time since then, and giving way only for the time that a shuttle stood and waited.
fn expect_possible_blame(board: Board) {
  outcome = fleet.run(board)
  (arrivals, stalls) = (samples.arrivals(outcome.board), samples.stall_ticks(board))
  delays = delays_of(outcome)
  for end in traced_ends(board.plan).filter(end => delays.lateness(end) > 0) {
    links = delays.trace(end).links
    blamed = links.map(link => (source_of(link).map(stall => arrivals[stall]), link.ticks))
    for place, link in links {
      departure = arrivals[link.visit] - 1
      for tick in 0..=departure {
        since = blamed[place..].filter(((start, _)) => start is some(began) and began >= tick)
        expect since.sum(((_, ticks)) => ticks) <= departure - tick
      }

      if link.reason is :gave_way(_) {
        expect link.ticks <= departure - (arrivals[link.visit - 1] + stalls[link.visit - 1])
      }
    }
  }
}

test "no stall is blamed for time that was lost before it" (traffic: Traffic, patience: u8) {
  expect_possible_blame(traffic.board(u32(patience % 8), has_jobs: each(false, true)))
}

test "in heavy traffic, no stall is blamed for time that was lost before it" {
  kind = each(Heavy.all)
  for seed in u32(0)..60 {
    expect_possible_blame(kind.board(seed, patience_for(kind, seed, 8)))
  }
}
