// The supervisor, which gives a waiting shuttle the turn of those that a stall has stopped.
//
// It acts only when no shuttle is free, so nobody can enter a stretch while it's being swapped.
// Nothing is lost by that: a shuttle that has run ahead didn't depend on any stall that's still
// held. It takes the swaps and the ends of stalls in the order of their ticks.
//
// A shuttle is only looked at when it has stopped, when its appointment is due, or when something
// has changed that kept it from a swap. Nothing that happens meanwhile can bring a chance forward.
import ./agenda { Agenda, Appointment }
import ./board { Board, free_count_is_right, no_circular_wait }
import ./holdups { Holdups }
import ./plan { ShuttleId, VisitId }
import ./stretches { Swap }
import ./watches { Watches }

// A swap that was made at `tick`, because the stall at that visit was holding up its yielder.
pub data Decision { tick: Int, swap: Swap, stall: VisitId }

pub type Supervisor {
  pub readonly decisions: List<Decision> = [],
  tick: Int = 0,
  agenda: Agenda,
  holdups: Holdups,
  watches: Watches,

  // Those that have given way or whose watch has ended, to be reviewed when no shuttle is free.
  affected: List<ShuttleId> = [],
}
  claim every method { (old @decisions).is_prefix_of(@decisions) }

pub fn Supervisor.new(board: Board) -> Supervisor {
  shuttle_count = board.progress.size
  Supervisor {
    agenda: Agenda.new(shuttle_count),
    holdups: Holdups.new(shuttle_count),
    watches: Watches.new(shuttle_count),
  }
}

// No stall is forgotten: the supervisor is due to end each that holds a shuttle, or to hear of it.
pub spec fn Supervisor.minds(self, board: Board) -> Bool {
  every shuttle in 0..board.progress.size {
    if board.is_held(shuttle) { @agenda.has_thaw(shuttle) or board.has_just_stopped(shuttle) }
  }
}

spec fn Supervisor.will_thaw_all(self, board: Board) -> Bool {
  every shuttle in 0..board.progress.size {
    if board.is_held(shuttle) { @agenda.has_thaw(shuttle) }
  }
}

spec fn Supervisor.keeps_thaws_of(self, earlier: Supervisor, board: Board) -> Bool {
  every shuttle in 0..board.progress.size {
    if board.is_held(shuttle) and earlier.agenda.has_thaw(shuttle) { @agenda.has_thaw(shuttle) }
  }
}

// Lets time pass until a shuttle is free, and returns it. Returns none if they have all finished.
pub fn Supervisor.free_one(edit self, edit board: Board) -> ShuttleId? {
  require board.free_count == 0
  proved require @minds(board)
  claim @minds(board)
    and board.progress == old board.progress
    and identical(board.plan, old board.plan)
  claim every shuttle in 0..board.progress.size {
    board.is_free(shuttle) == (result is some(freed) and freed == shuttle)
  }

  claim if result is some(freed) { board.is_free(freed) } else { board.progress == board.plan.ends }

  @holdups.forget()
  while board.next_stopped() is some(shuttle) {
    invariant @minds(board)
      and board.free_count == 0
      and board.progress == old board.progress
      and identical(board.plan, old board.plan)

    @review(board, shuttle)
    @watches.end(shuttle, board.progress[shuttle], edit @affected)
  }

  while @affected.pop() is some(shuttle) { @review(board, shuttle) }

  while @agenda.pop() is some(Appointment { tick, purpose, shuttle }) {
    invariant @will_thaw_all(board)
      and board.free_count == 0
      and board.progress == old board.progress
      and identical(board.plan, old board.plan)

    proof free_count_is_right(board)
    @tick = tick
    board.prefetch(shuttle)
    match purpose {
      :thaw => {
        board.thaw(shuttle)
        @holdups.forget()
        if board.free_count == 0 { @review(board, shuttle) }
      }
      :swap => @swap_if_due(edit board, shuttle)
    }

    proof free_count_is_right(board)
    if board.free_count > 0 { return shuttle }
  }

  // With no appointment left, no shuttle is held. So this check is proved never to fail.
  proof {
    free_count_is_right(board)
    no_circular_wait(board)
  }

  if board.progress != board.plan.ends { panic("shuttles are waiting in a circle") }
  none
}

// Gives a shuttle the appointment that it needs, as things are now. No shuttle may be free.
fn Supervisor.review(edit self, board: Board, shuttle: ShuttleId) {
  claim @keeps_thaws_of(old self, board)
  claim if board.is_held(shuttle) { @agenda.has_thaw(shuttle) }

  if board.state(shuttle) is :held {
    // The shuttle may not be ready until later, but a job mustn't count as part of its stall.
    tick = board.stall_end(board.progress[shuttle])
    @agenda.set(Appointment { tick, purpose: :thaw, shuttle })
  } else if @find_chance_or_watch(board, shuttle) is some(tick) {
    @agenda.set(Appointment { tick, purpose: :swap, shuttle })
  } else {
    @agenda.cancel(shuttle)
  }
}

// Returns when a waiting shuttle could take the turn: once it's ready, the last to use the cell has
// left, and every shuttle that's due there before it is held up. There's no chance while a refusal
// stands, or while one of those is in the cell. This starts a watch for that one to leave.
fn Supervisor.find_chance_or_watch(edit self, board: Board, shuttle: ShuttleId) -> Int? {
  claim identical(self, Supervisor { ..old self, holdups: @holdups, watches: @watches })
  claim if result is some(chance) {
    shuttle < board.shuttles.size and chance >= board.shuttles[shuttle].ready
  }

  :waiting(nearest) = board.state(shuttle) else return none
  if @watches.has(shuttle) { return none }
  var wait = nearest, tick = max(@tick, board.shuttles[shuttle].ready)
  loop {
    front = wait.needs - 1
    if board.progress[wait.giver] == front {
      // When the one that's directly ahead leaves, this one is free.
      if wait != nearest { @watches.start(board.plan, shuttle, [wait.needs]) }
      return none
    }

    tick = max(tick, @holdups.of(board, wait.giver).tick)
    wait = board.turns.waits[front]
    if wait.is_met(board.progress) {
      left_at = board.next_cell_left_at(shuttle) else panic("the front turn hasn't begun")
      return max(tick, left_at)
    }
  }
}

// Gives a shuttle the turn, unless its chance has been put off or a swap is refused.
fn Supervisor.swap_if_due(edit self, edit board: Board, shuttle: ShuttleId) {
  // The swaps that it records are allowed, and no other turns change their order.
  spec recorded = old @decisions.size
  claim (old @decisions).is_prefix_of(@decisions)
  claim every decision in @decisions[recorded..] {
    decision.swap.is_allowed(board.plan, board.progress)
  }

  claim board.turns.places.differ_only_by(
    (old board).turns.places,
    board.plan,
    @decisions[recorded..].map(decision => decision.swap),
  )

  // Not one of them makes a circular wait.
  claim if @decisions.size > recorded {
    board.turns.places.are_safely_reached(
      (old board).turns.places,
      board.plan,
      @decisions[recorded..].map(decision => decision.swap),
    )
  }

  claim @agenda.keeps_thaws_of(old @agenda, shuttle)
  claim board.progress == old board.progress and identical(board.plan, old board.plan)
  claim every other in 0..board.progress.size {
    board.is_held(other) == (old board).is_held(other)
      and (other == shuttle or not board.is_free(other) or (old board).is_free(other))
  }

  tick = @find_chance_or_watch(board, shuttle) else return
  if tick > @tick {
    return @agenda.set(Appointment { tick, purpose: :swap, shuttle })
  }

  // The swaps will change who waits for whom, so their stalls have to be found first.
  yielders = shuttles_ahead(board, shuttle)
  stalls = yielders.map(yielder => @holdups.of(board, yielder).stall)
  swaps = board.take_turn(shuttle, @tick) catch refusal {
    @watches.start(board.plan, shuttle, refusal.until)
    return
  }

  for done, swap in swaps {
    invariant (old @decisions).is_prefix_of(@decisions) and @decisions.size == recorded + done

    @decisions.push(Decision { tick: @tick, swap, stall: stalls[done] })
    @affected.push(board.plan.shuttle_of(swap.yielder))
    @watches.end(shuttle, swap.leader_exit(), edit @affected)
  }

  prove @decisions[recorded..].map(decision => decision.swap) == swaps
}

// Returns whose turns are ahead of a shuttle's in its next cell, in the order that it passes them.
fn shuttles_ahead(board: Board, shuttle: ShuttleId) -> List<ShuttleId> {
  var shuttles = List<ShuttleId>(), visit = board.progress[shuttle] + 1
  while board.turns.blocker(board.progress, visit) is some(ahead) {
    shuttles.push(board.plan.shuttle_of(ahead))
    visit = ahead
  }

  shuttles
}
