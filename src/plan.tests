import sim
import ./plain

fn stops_of(plan: Plan) -> List<Text> {
  var found = List.filled_by(plan.visits.size, visit => {
    "{plan.name_of(u32(visit))} {plan.cell_of(u32(visit))}@{plan.tick_of(u32(visit))}"
  })

  for job in plan.jobs.all {
    for (sign, mark) in [(">", job.ready), ("+", job.work), ("<", job.due)] {
      if mark is some(number) { found[job.visit].add("{sign}{number}") }
    }
  }

  found
}

fn stops(text: Str) -> List<Text> { stops_of(Plan.parse(text)) }

test "each cell is entered a tick after the last, unless it has a tick of its own" {
  expect stops("ann: 0,0 1,0 1,-1@5 0,-1") == ["ann 0,0@0", "ann 1,0@1", "ann 1,-1@5", "ann 0,-1@6"]
}

test "a repeated cell is one longer visit" {
  expect stops("ann: 0,0 0,0 0,0@7 1,0 1,0") == ["ann 0,0@0", "ann 1,0@8"]
}

test "the next cell that's written is entered a tick after a job ends, or later" {
  expect stops("a: 0,0+2 1,0@4>10+5<20 2,0>3 3,0<0 4,0+1 5,0@30>0+0")
    == ["a 0,0@0+2", "a 1,0@4>10+5<20", "a 2,0@16>3", "a 3,0@17<0", "a 4,0@18+1", "a 5,0@30>0+0"]
  expect stops("a: 0,0 1,0+2 1,0 2,0") == ["a 0,0@0", "a 1,0@1+2", "a 2,0@5"]
}

test "a shuttle is gone a tick after its last cell, and any wait or job there" {
  expect stops("a: 0,0 1,0 out") == ["a 0,0@0", "a 1,0@1", "a out@2"]
  expect stops("a: 0,0 1,0 1,0@9 out") == ["a 0,0@0", "a 1,0@1", "a out@10"]
  expect stops("a: 0,0 1,0>4+2 out") == ["a 0,0@0", "a 1,0@1>4+2", "a out@7"]
  expect stops("out:0,0\tout# at once") == ["out 0,0@0", "out out@1"]
}

test "a coordinate's plus sign isn't a mark" {
  expect stops("a: +1,+2 +1,+3+4 1,+4") == ["a 1,2@0", "a 1,3@1+4", "a 1,4@6"]
}

test "comments and blank lines are skipped, and a cell has one id" {
  plan = Plan.parse("# two\n\nann: 0,0 1,0  # east\r\nbö:0,1 0,0\n")
  expect plan.routes
    == [Route { name: "ann", first: 0, last: 1 }, Route { name: "bö", first: 2, last: 3 }]
  expect plan.cells.size == 3 and plan.visits[0] == plan.visits[3]
  expect plan.move_count() == 2
}

test "cells that are far apart have different ids" {
  far = each(recent_side, 1 << 30)
  expect Plan.parse("a: 0,0 1,0\nb: {far},0 {far + 1},0\nc: 2,0 1,0").visits == [0, 1, 2, 3, 4, 1]
}

fn mistake(text: Str) -> Text {
  _ = Plan.parse(text) catch bad { return "{bad.line} {bad.word} {bad.mistake.name}" }
  "none"
}

test mistake {
  ""                                => "none"
  "0,0 1,0"                         => "1 0,0 no_name"
  ": 0,0"                           => "1 : no_name"
  "ann lee: 0,0"                    => "1 ann no_name"
  "ann: 0,0\n\nann: 1,1"            => "3 ann repeated_name"
  "ann: 0,0\nann: x"                => "2 ann repeated_name"
  "ann:"                            => "1 ann no_cells"
  "ann: 0"                          => "1 0 bad_cell"
  "ann: 0,0 1,0@-1"                 => "1 1,0@-1 bad_cell"
  "ann: 2147483648,0"               => "1 2147483648,0 bad_cell"
  "ann: 0,0@1"                      => "1 0,0@1 late_start"
  "ann: 0,0 1,0@0"                  => "1 1,0@0 tick_not_later"
  "ann: 0,0 1,0@4294967295 2,0"     => "1 2,0 out_of_ticks"
  "ann: 0,0 1,1"                    => "1 1,1 not_adjacent"
  "ann: 2147483647,0 -2147483648,0" => "1 -2147483648,0 not_adjacent"
  "ann: 0,0+1+2"                    => "1 0,0+1+2 bad_marks"
  "ann: 0,0+1>2"                    => "1 0,0+1>2 bad_marks"
  "ann: 0,0<1+2"                    => "1 0,0<1+2 bad_marks"
  "ann: 0,0 1,0+1@2"                => "1 1,0+1@2 bad_marks"
  "ann: 0,0>+2"                     => "1 0,0>+2 bad_marks"
  "ann: 0,0<-1"                     => "1 0,0<-1 bad_marks"
  "ann: 0,0<4294967296"             => "1 0,0<4294967296 bad_marks"
  "ann: 0,0 1,0@+2"                 => "1 1,0@+2 bad_cell"
  "ann: 0,ö+2"                      => "1 0,ö+2 bad_cell"
  "ann: 0,0 +2"                     => "1 +2 bad_cell"
  "ann: 0,0 0,0<9"                  => "1 0,0<9 marked_wait"
  "ann: 0,0>5 1,0@5"                => "1 1,0@5 during_job"
  "ann: 0,0+5 0,0@5"                => "1 0,0@5 during_job"
  "ann: 0,0+5 1,0@6"                => "none"
  "ann: 0,0+4294967295"             => "none"
  "ann: 0,0+4294967295 1,0"         => "1 1,0 out_of_ticks"
  "ann: 0,0>1+4294967295"           => "1 0,0>1+4294967295 job_too_late"
  "ann: out"                        => "1 out bad_out"
  "ann: out 0,0"                    => "1 out bad_out"
  "ann: 0,0 out 1,0"                => "1 out bad_out"
  "ann: 0,0 out out"                => "1 out bad_out"
  "ann: 0,0 out@5"                  => "1 out@5 bad_out"
  "ann: 0,0 out+2"                  => "1 out+2 bad_out"
  "ann: 0,0 outside"                => "1 outside bad_cell"
  "ann: 0,0 1,0out"                 => "1 1,0out bad_cell"
  "ann: 0,0 2,0 out"                => "1 2,0 not_adjacent"
  "ann: 0,0 1,0@4294967294 out"     => "none"
  "ann: 0,0 1,0@4294967295 out"     => "1 out out_of_ticks"
  "ann: 0,0+4294967295 out"         => "1 out out_of_ticks"
}

// Returns a few routes, with odd spacing, numbers at the limits, and now and then a mistake.
fn any_text(has_jobs: Bool) -> Text {
  var text = ""
  for _ in 0..Sim.below(5) {
    text.add(sim.one_of(["", "", "\u{feff}", "\u{feff}\u{feff} ", " \u{feff}"]))
    text.add("{sim.one_of(["a", "bö"])}{Sim.below(9)}{sim.one_of([": ", ":", " :  "])}")
    var x = sim.one_of([0, 9, -100, 2147483646, -2147483647]), y = Sim.below(3), tick = 0
    var before: (Int, Int)? = none
    for _ in 0..Sim.below(90) {
      text.add("{x},{y}{if Sim.below(2) == 0 { "@{tick}" } else { "" }}")
      is_repeat = replace(edit before, (x, y)) == (x, y)
      if has_jobs and Sim.below(if is_repeat { 100 } else { 3 }) == 0 {
        text.add(any_marks(edit tick))
      }

      if Sim.below(300) == 0 {
        text.add(sim.one_of(["0", "@", ",", "x", "\n", "#", "00000000000"]))
      }

      text.add(
        if Sim.below(20) == 0 { sim.one_of(["\t", "  ", " +", " 00000000000"]) } else { " " }
      )
      if Sim.below(2) == 0 { x += Sim.below(3) - 1 } else { y += Sim.below(3) - 1 }
      tick += if Sim.below(20) == 0 { sim.one_of([2, 50, 2147483647]) } else { 1 }
    }

    if Sim.below(3) == 0 {
      text.add("out")
      if Sim.below(5) == 0 {
        text.add(sim.one_of([" ", " out", " {x},{y}", "@5", "<5", "s"]))
      }
    }

    text.add(sim.one_of(["\n", "\r\n", "\r", "\n\r", "\r\r\n", "# a: 0,0\n\n", "# a: 0,0\r"]))
  }

  text
}

// Moves `tick` on to the end of their job.
fn any_marks(edit tick: Int) -> Text {
  var marks = ""
  if Sim.below(2) == 0 {
    ready = max(tick + Sim.below(9) - 4, 0)
    marks.add(">{ready}")
    tick = max(tick, ready)
  }

  if Sim.below(2) == 0 {
    work = Sim.below(4)
    marks.add("+{work}")
    if Sim.below(30) != 0 { tick += work }
  }

  if Sim.below(2) == 0 { marks.add("<{Sim.below(99)}") }
  if Sim.below(50) == 0 {
    marks.add(sim.one_of([">1", "+1", "<1", "+", "@1", "+4294967295"]))
  }

  marks
}

test "a plan is read as the plain version reads it, whole or a line at a time" (in_lines: Bool) {
  text = any_text(has_jobs: each(false, true))
  var builder = Builder.new()
  if in_lines {
    for line in text.split('\n') { builder.add(Piece.parse("{line}\n")) }
  } else {
    builder.add(Piece.parse(text))
  }

  found: List<Text> = stops_of(builder.finish()) catch bad {
    ["{bad.line} {bad.word} {bad.mistake.name}"]
  }

  expect found == plain.stops(text)
}
