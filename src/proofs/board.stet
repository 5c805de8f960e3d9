// Why no shuttle is left waiting.
part of board

// If a shuttle hadn't finished, the one that it waits for would be stuck at an earlier time of the
// timetable.
proof fn has_finished(board: Board, shuttle: Int) {
  require 0 <= shuttle < board.progress.size
  require every other in 0..board.progress.size {
    not board.is_free(other) and not board.is_held(other)
  }

  decreases board.turns.timetable.of.get(board.progress[shuttle] + 1) else 0
  claim board.progress[shuttle] == board.plan.ends[shuttle]

  next = board.progress[shuttle] + 1
  if next <= board.plan.ends[shuttle] {
    wait = board.turns.waits[next]
    prove not board.is_free(shuttle)
      and not board.is_held(shuttle)
      and board.progress[wait.giver] < wait.needs
    prove board.turns.places.is_before(board.plan, wait.needs - 1, next)
      and board.turns.timetable.ends_before(board.plan, wait.needs - 1, next)
    prove board.plan.owner(wait.needs) == wait.giver
      and board.plan.owner(board.progress[wait.giver] + 1) == wait.giver
    has_finished(board, wait.giver)
  }
}

// A leg's signals wake just the shuttles that were waiting and that it sets free.
proof fn signals_wake_the_freed(board: Board, signals: [Signal], shuttle: ShuttleId, end: VisitId) {
  require board.is_cleared(shuttle, end)
  require are_due(signals, board.plan, board.turns.waits, board.progress[shuttle], end)
  require board.handoffs.wakes_by(
    signals,
    board.turns.waits,
    board.progress,
    board.plan,
    board.progress[shuttle],
    end,
  )

  spec shuttles = range_list(0, board.progress.size)
  claim board.is_free(shuttle) and not is_woken(signals, board.shuttles, board.progress, shuttle)
  claim every other in 0..board.progress.size {
    other == shuttle
      or is_woken(signals, board.shuttles, board.progress, other)
        == (not board.is_free(other)
          and is_free(
            board.shuttles,
            board.turns.waits,
            board.progress.with_item_at(shuttle, end),
            other,
          ))
  }

  claim shuttles.count(
    other => board.is_free(other) or is_woken(signals, board.shuttles, board.progress, other)
  )
    == board.free_count
      + shuttles.count(other => is_woken(signals, board.shuttles, board.progress, other))

  prove every other in 0..board.progress.size {
    not (board.is_free(other) and is_woken(signals, board.shuttles, board.progress, other))
  }
}

// A leg leaves no job but the one that it starts from, and the shuttle wasn't ready until that
// ended.
proof fn leg_skips_no_job(board: Board, arrivals: Ticks, shuttle: ShuttleId, end: VisitId) {
  require board.is_cleared(shuttle, end)
  require has_leg(
    arrivals,
    board.arrivals,
    board.progress[shuttle],
    end,
    board.shuttles[shuttle].ready,
  )
  claim jobs_were_done(
    board.plan,
    board.stalls,
    arrivals,
    board.progress.with_item_at(shuttle, end),
  )
}
