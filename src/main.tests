// These tests run the real main on a simulated machine.
import server/scenarios { CommandResult, run_command, write_file }
import ./samples { crossing }

fn with_tool(scene: fn()) {
  scenarios.run(main, autostart: false, files: [("crossing", crossing)], scene)
}

fn refusal(message: Str) -> CommandResult {
  CommandResult { exit_code: 1, stderr: "shuttles: {message}\n" }
}

test "graph reads a plan from a file or from standard input" with scenarios {
  with_tool(() => {
    stdout = """
      1,1: ann (step 1) hands off to bo (step 1)
      2 shuttles, 4 moves, 1 ordering: 1 kept, 0 implied

      """
    expected = CommandResult { stdout }
    expect run_command("graph crossing") == expected
    expect run_command("graph -", input: "\u{feff}# A crossing\n{crossing}") == expected
  })
}

test "graph leaves out the orderings that others imply" with scenarios {
  with_tool(() => {
    expect run_command("graph -", input: samples.aisle).stdout.lines() == [
      "3,0: ann (step 3) hands off to bo (step 1)",
      "2 shuttles, 8 moves, 3 orderings: 1 kept, 2 implied",
    ]
    expect run_command("graph -").stdout == "0 shuttles, 0 moves, 0 orderings: 0 kept, 0 implied\n"
  })
}

test "graph leaves out an ordering that's implied through a third shuttle" with scenarios {
  with_tool(() => {
    write_file(
      "shift.plan",
      "ann: 0,1 1,1 2,1 3,1\nbo: 2,0 2,1@3 2,2 3,2\ncy: 2,3 2,2@5 1,2 1,1 1,0\n",
    )
    stdout = """
      2,1: ann (step 2) hands off to bo (step 1)
      2,2: bo (step 2) hands off to cy (step 1)
      3 shuttles, 10 moves, 3 orderings: 2 kept, 1 implied

      """
    expect run_command("graph shift.plan") == CommandResult { stdout }
  })
}

test "run says when each shuttle arrives" with scenarios {
  with_tool(() => {
    stdout = """
      shuttle  planned  unstalled  arrived  late
      ann            2          2        2     0
      bo             4          4        4     0

      2 shuttles, 4 moves, 0 stalls, 0 swaps, 1 signal

      """
    expect run_command("run crossing") == CommandResult { stdout }
    expect run_command("run -").stdout.contains("0 shuttles, 0 moves, 0 stalls, 0 swaps, 0 signals")
  })
}

test "a run with no shuttles has an empty table" with scenarios {
  with_tool(() => {
    stdout = """
      shuttle  planned  unstalled  arrived  late

      0 shuttles, 0 moves, 0 stalls, 0 swaps, 0 signals

      """
    expect run_command("run -", input: "# no shuttles tonight\n") == CommandResult { stdout }
  })
}

test "a stall in a crossing holds up the shuttle behind" with scenarios {
  with_tool(() => {
    stdout = """
      shuttle  planned  unstalled  arrived  late
      ann            2          2       12    10
      bo             4          4       14    10

      ann is 10 ticks late:
         +10  ann stalled in 1,1 from tick 1 to 11

      bo is 10 ticks late:
              bo waited for ann to leave 1,1
         +10  ann stalled in 1,1 from tick 1 to 11

      2 shuttles, 4 moves, 1 stall, 0 swaps, 1 signal

      """
    expect run_command("run crossing --stall ann:1:10") == CommandResult { stdout }
  })
}

test "a stall short of a shared aisle has its turn swapped" with scenarios {
  with_tool(() => {
    stdout = """
      shuttle  planned  unstalled  arrived  late
      ann            4          4       14    10
      bo             8          8        6    -2

      tick 2: bo goes before ann for 3 cells, from 3,0 to 1,0

      ann is 10 ticks late:
         +10  ann stalled in 0,0 from tick 0 to 10

      2 shuttles, 8 moves, 1 stall, 1 swap, 1 signal

      """
    expect run_command("run - --stall ann:0:10", input: samples.aisle) == CommandResult { stdout }
  })
}

test "a head-on swap is over all the cells that the two routes share" with scenarios {
  input = "ann: 0,0 1,0 2,0 3,0 4,0 5,0\nbo: 4,1 4,0@6 3,0 2,0 1,0 1,1\n"
  with_tool(() => {
    stdout = """
      shuttle  planned  unstalled  arrived  late
      ann            5          5       17    12
      bo            10         10        7    -3

      tick 2: bo goes before ann for 4 cells, from 4,0 to 1,0

      ann is 12 ticks late:
         +12  ann stalled in 0,0 from tick 0 to 12

      2 shuttles, 10 moves, 1 stall, 1 swap, 1 signal

      """
    expect run_command("run - --stall ann:0:12", input: input) == CommandResult { stdout }
  })
}

test "a shuttle passes both a stalled one and the one in line behind it" with scenarios {
  input = "ann: 0,1 1,1 2,1 3,1\nbo: -1,1 0,1 1,1 2,1\ncy: 1,0 1,1@4 1,2\n"
  with_tool(() => {
    stdout = """
      ann: 0,1@0 1,1@10 2,1@11 3,1@12
      bo: -1,1@0 0,1@11 1,1@12 2,1@13
      cy: 1,0@0 1,1@3 1,2@4

      """
    expect run_command("run - --stall ann:0:9 --timeline", input: input) == CommandResult { stdout }
  })
}

test "a shuttle doesn't pass two if there would be a circle between the swaps" with scenarios {
  input = "cy: 0,-1 0,0@9 1,0 2,0\nbo: 1,1 1,0 0,0@5 -1,0\ndi: 0,1 1,1@2\nann: -1,0 0,0 0,1@3\n"
  with_tool(() => {
    stdout = """
      cy: 0,-1@0 0,0@16 1,0@17 2,0@18
      bo: 1,1@0 1,0@11 0,0@14 -1,0@15
      di: 0,1@0 1,1@12
      ann: -1,0@0 0,0@11 0,1@13

      """
    expect run_command("run - --stall ann:0:10 --stall bo:0:10 --timeline", input: input)
      == CommandResult { stdout }
  })
}

test "the supervisor can be made more patient, or turned off" with scenarios {
  with_tool(() => {
    run = "run crossing --stall ann:0:10"
    expect run_command("{run} --patience 9").stdout.contains("tick 9: bo goes before ann at 1,1\n")
    expect run_command("{run} --patience 10").stdout.contains("0 swaps")
    expect run_command("{run} --no-swaps").stdout.contains("0 swaps")
  })
}

test "a trace shows what a swap cost, and what was made up" with scenarios {
  with_tool(() => {
    gave_way = """
      ann is 6 ticks late:
          +1  ann gave way to bo at 1,1, because ann stalled in 0,1 from tick 0 to 5
          +5  ann stalled in 0,1 from tick 0 to 5

      """
    expect run_command("run crossing --stall ann:0:5 --patience 4").stdout.contains(gave_way)

    made_up = """
      bo is 1 tick late:
          +3  bo stalled in 1,0 from tick 0 to 3
          -2  made up on the way

      """
    expect run_command("run crossing --stall bo:0:3").stdout.contains(made_up)
  })
}

test "a swap just before a stall ends is in both shuttles' traces" with scenarios {
  with_tool(() => {
    stdout = """
      shuttle  planned  unstalled  arrived  late
      ann            2          2       10     8
      bo             4          4        8     4

      tick 6: bo goes before ann at 1,1

      ann is 8 ticks late:
          +1  ann gave way to bo at 1,1, because ann stalled in 0,1 from tick 0 to 7
          +7  ann stalled in 0,1 from tick 0 to 7

      bo is 4 ticks late:
              bo waited for a swap with ann at 1,1
          +6  ann stalled in 0,1 from tick 0 to 7
          -2  made up on the way

      2 shuttles, 4 moves, 1 stall, 1 swap, 1 signal

      """
    expect run_command("run crossing --stall ann:0:7 --patience 6") == CommandResult { stdout }
  })
}

test "a trace's costs line up, unless one has more than five digits" with scenarios {
  ticks = each(9, 10, 99, 100, 999, 1000, 9999, 10_000, 99_999, 100_000)
  with_tool(() => {
    expect run_command("run crossing --stall ann:1:{ticks}").stdout
      .contains("late:\n{"+{ticks}".pad_start(6)}  ann stalled in 1,1")
  })
}

test "a shuttle that was late before it gave way has that traced too" with scenarios {
  text = "ann: -2,0 -1,0 0,0 1,0\nbo: {List.filled_by(25, step => "0,{step - 23}").join(" ")}"
  with_tool(() => {
    trace = """
      ann is 23 ticks late:
          +1  ann gave way to bo at 0,0, because ann stalled in -1,0 from tick 20 to 23
          +3  ann stalled in -1,0 from tick 20 to 23
         +19  ann stalled in -2,0 from tick 0 to 19

      """
    expect run_command("run - --stall ann:0:19 --stall ann:1:3", input: text).stdout.contains(trace)
  })
}

test "a wait that ends with a swap is traced to each stall that made it long" with scenarios {
  text = "ann: -2,0 -1,0 0,0 1,0\nbo: 0,-1 0,0@4 0,1"
  with_tool(() => {
    trace = """
      bo is 38 ticks late:
              bo waited for a swap with ann at 0,0
         +20  ann stalled in -1,0 from tick 21 to 42
         +20  ann stalled in -2,0 from tick 0 to 20
          -2  made up on the way

      """
    run = "run - --patience 20 --stall ann:0:20 --stall ann:1:21"
    expect run_command(run, input: text).stdout.contains(trace)
  })
}

test "a swap with a shuttle that's in line is traced along the line" with scenarios {
  text = "a: -1,0 -1,1\nb: -2,0 -1,0 0,0 1,0\nc: 0,-1 0,0@5 0,1"
  with_tool(() => {
    trace = """
      c is 5 ticks late:
              c waited for a swap with b at 0,0
              b waited for a to leave -1,0
          +9  a stalled in -1,0 from tick 0 to 10
          -4  made up on the way

      """
    expect run_command("run - --patience 9 --stall a:0:10", input: text).stdout.contains(trace)
  })
}

test "where two shuttles give way at once, each trace has its own swap" with scenarios {
  with_tool(() => {
    report = run_command("run - --stall a:0:3 --stall b:0:4", input: samples.busy_aisle).stdout
    expect report.contains("+1  a gave way to c at 3,0, because a stalled")
    expect report.contains("+2  b gave way to c at 1,0, because b stalled")

    // Here the two swaps are over the same cell.
    dock = "a: 0,-1 0,0 0,-1\nb: -1,0 0,0@4 -1,0\nc: 1,0 0,0@8 1,0"
    expect run_command("run - --stall a:0:20 --stall b:0:3", input: dock).stdout
      .contains("+1  b gave way to c at 0,0, because b stalled")
  })
}

test "the timeline is itself a plan, with the turns as they were taken" with scenarios {
  with_tool(() => {
    timeline = run_command("run crossing --stall ann:0:10 --timeline").stdout
    expect timeline == "ann: 0,1@0 1,1@11 2,1@12\nbo: 1,0@0 1,1@3 1,2@4\n"
    expect run_command("graph -", input: timeline).stdout.contains("bo (step 1) hands off to ann")
  })
}

test "the timeline has the marks that each job was given" with scenarios {
  text = "ann: 2,1 2,2\nbo: 0,1 1,1>0+6 2,1 3,1 4,1\ncy: 3,0 3,1@11<9 3,2\n"
  with_tool(() => {
    stdout = """
      ann: 2,1@0 2,2@21
      bo: 0,1@0 1,1@1>0+6 2,1@22 3,1@23 4,1@24
      cy: 3,0@0 3,1@8<9 3,2@9

      """
    expect run_command("run - --stall ann:0:20 --timeline", input: text) == CommandResult { stdout }
    expect run_command("graph -", input: stdout).stdout.contains("cy (step 1) hands off to bo")

    at_ends = "a: 0,0@0>1+2<3 1,0@4+0\n"
    expect run_command("run - --timeline", input: at_ends).stdout == at_ends
  })
}

test "a job that the plan itself makes overdue is listed, with no trace" with scenarios {
  text = "ann: 0,1 1,1+5<6 2,1 3,1>12+2<13 4,1\nbo: 2,0 2,1@9 2,2\n"
  with_tool(() => {
    stdout = """
      shuttle  planned  unstalled  arrived  late
      ann           15         15       15     0
      bo            10         10       10     0

      ann's job in 3,1 (step 3) ended at tick 14, due 13, unstalled 14

      2 shuttles, 6 moves, 0 stalls, 0 swaps, 1 signal, 2 jobs, 1 overdue

      """
    expect run_command("run -", input: text) == CommandResult { stdout }
  })
}

test "the most overdue job is traced, even if its shuttle arrives on time" with scenarios {
  text = "ann: 0,0 1,0>5+2<9 2,0 3,0+3<13 4,0>40<40 5,0\n"
  with_tool(() => {
    stdout = """
      shuttle  planned  unstalled  arrived  late
      ann           41         41       41     0

      ann's job in 1,0 (step 1) ended at tick 13, due 9, unstalled 7
      ann's job in 3,0 (step 3) ended at tick 18, due 13, unstalled 12:
         +10  ann stalled in 0,0 from tick 0 to 10
          -4  made up on the way

      1 shuttle, 5 moves, 1 stall, 0 swaps, 0 signals, 3 jobs, 2 overdue

      """
    expect run_command("run - --stall ann:0:10", input: text) == CommandResult { stdout }
  })
}

test "a job in a last cell is traced, and isn't in the table" with scenarios {
  text = "ann: 0,1 1,1 2,1+4 3,1\nbo: 2,0 2,1@8 2,2+3<14\n"
  with_tool(() => {
    stdout = """
      shuttle  planned  unstalled  arrived  late
      ann            7          7       13     6
      bo             9          9       15     6

      ann is 6 ticks late:
          +6  ann stalled in 2,1 from tick 2 to 8

      bo is 6 ticks late:
              bo waited for ann to leave 2,1
          +6  ann stalled in 2,1 from tick 2 to 8

      bo's job in 2,2 (step 2) ended at tick 18, due 14, unstalled 12:
              bo waited for ann to leave 2,1
          +6  ann stalled in 2,1 from tick 2 to 8

      2 shuttles, 5 moves, 1 stall, 0 swaps, 1 signal, 2 jobs, 1 overdue

      """
    expect run_command("run - --stall ann:2:6", input: text) == CommandResult { stdout }
  })
}

test "a job in a crossing prevents a swap, unless it only has a DUE" with scenarios {
  text = "ann: 0,1 1,1 2,1 3,1 4,1\nbo: 2,0 2,1@4+3 2,2\ncy: 3,2>0+4 3,1<9 3,0\n"
  with_tool(() => {
    stdout = """
      shuttle  planned  unstalled  arrived  late
      ann            4          4       14    10
      bo             8          8       18    10
      cy             6          6        6     0

      tick 4: cy goes before ann at 3,1

      ann is 10 ticks late:
         +10  ann stalled in 1,1 from tick 1 to 11

      bo is 10 ticks late:
              bo waited for ann to leave 2,1
         +10  ann stalled in 1,1 from tick 1 to 11

      3 shuttles, 8 moves, 1 stall, 1 swap, 2 signals, 3 jobs, 0 overdue

      """
    expect run_command("run - --stall ann:1:10", input: text) == CommandResult { stdout }
  })
}

test "only the most overdue job can be traced, and the first in a tie" with scenarios {
  text = "a: 0,0+1<0 1,0+1<1 2,0<2\nb: 0,5>9<0 1,5<10 2,5\nc: 0,9+2<2"
  with_tool(() => {
    ending = """

      a's job in 0,0 (step 0) ended at tick 1, due 0, unstalled 1
      a's job in 1,0 (step 1) ended at tick 7, due 1, unstalled 3:
          +4  a stalled in 1,0 from tick 2 to 6
      a's job in 2,0 (step 2) ended at tick 8, due 2, unstalled 4

      b's job in 0,5 (step 0) ended at tick 9, due 0, unstalled 9
      b's job in 1,5 (step 1) ended at tick 13, due 10, unstalled 10

      3 shuttles, 4 moves, 2 stalls, 0 swaps, 0 signals, 6 jobs, 5 overdue

      """
    expect run_command("run - --stall a:1:4 --stall b:1:3", input: text).stdout.ends_with(ending)
    expect run_command("run -", input: "c: 0,9+2<2").stdout.ends_with(", 1 job, 0 overdue\n")
  })
}

test "a job's trace counts what a swap gained as made up" with scenarios {
  text = "ann: 0,0 1,0 2,0 3,0 4,0\nbo: 3,1 3,0@5 2,0 1,0 1,1+1<9 1,2"
  with_tool(() => {
    trace = """
      bo's job in 1,1 (step 4) ended at tick 12, due 9, unstalled 9:
          +5  bo stalled in 1,1 from tick 6 to 11
          -2  made up on the way

      """
    expect run_command("run - --stall ann:0:10 --stall bo:4:5", input: text).stdout.contains(trace)
  })
}

test "a job can take the unstalled run past the last tick of a plan" with scenarios {
  with_tool(() => {
    report = run_command("run -", input: "a: 0,0>4294967294 1,0\nb: -1,0 0,0@4294967295").stdout
    expect report.contains("b        4294967295  4294967296  4294967296     0\n")
  })
}

test "a shuttle that leaves hands off its last cell, and that isn't a move" with scenarios {
  with_tool(() => {
    stdout = """
      2,0: ann (step 2) hands off to bo (step 2)
      2,0: bo (step 2) hands off to cy (step 2)
      3 shuttles, 6 moves, 2 orderings: 2 kept, 0 implied

      """
    expect run_command("graph -", input: samples.lift) == CommandResult { stdout }
  })
}

test "a shuttle has its last cell until it's gone" with scenarios {
  with_tool(() => {
    for ann in ["ann: 0,0 1,0 1,0@5 out", "ann: 0,0 1,0+4 out"] {
      expect run_command("graph -", input: "{ann}\nbo: 1,1 1,0@5 2,0\n")
        == refusal("ann and bo are both in 1,0 at tick 5")
      expect run_command("graph -", input: "{ann}\nbo: 1,1 1,0@6 2,0\n").exit_code == 0
    }
  })
}

test "an out that doesn't end its route is refused with its line" with scenarios {
  with_tool(() => {
    expect run_command("graph -", input: "ann: 0,0 out 1,0\n")
      == refusal("line 1: out: out must be the last word, after a cell, with nothing joined to it")
  })
}

test "a delay is passed on through a lift, and the table has the arrivals there" with scenarios {
  with_tool(() => {
    stdout = """
      shuttle  planned  unstalled  arrived  late
      ann            2          2        7     5
      bo             3          4        9     5
      cy             6          6       11     5

      ann is 5 ticks late:
          +5  ann stalled in 1,0 from tick 1 to 6

      bo is 5 ticks late:
              bo waited for ann to leave 2,0
          +5  ann stalled in 1,0 from tick 1 to 6

      cy is 5 ticks late:
              cy waited for bo to leave 2,0
              bo waited for ann to leave 2,0
          +5  ann stalled in 1,0 from tick 1 to 6

      3 shuttles, 6 moves, 1 stall, 0 swaps, 2 signals

      """
    expect run_command("run - --stall ann:1:5 --no-swaps", input: samples.lift)
      == CommandResult { stdout }
  })
}

test "a shuttle may take the lift first, but not park there first" with scenarios {
  with_tool(() => {
    stdout = """
      shuttle  planned  unstalled  arrived  late
      ann            2          2       12    10
      bo             3          4        4     0
      cy             6          6       14     8

      tick 3: bo goes before ann at 2,0

      ann is 10 ticks late:
         +10  ann stalled in 1,0 from tick 1 to 11

      cy is 8 ticks late:
              cy waited for ann to leave 2,0
         +10  ann stalled in 1,0 from tick 1 to 11
          -2  made up on the way

      3 shuttles, 6 moves, 1 stall, 1 swap, 2 signals

      """
    expect run_command("run - --stall ann:1:10", input: samples.lift) == CommandResult { stdout }
  })
}

test "the timeline ends a route with out, which comes after any job" with scenarios {
  with_tool(() => {
    text = "out: 0,0 out # takes the lift at once\nbo: 1,0 0,0 0,1\n"
    stdout = "out: 0,0@0 out\nbo: 1,0@0 0,0@2 0,1@3\n"
    expect run_command("run - --timeline", input: text) == CommandResult { stdout }
    expect run_command("run - --timeline", input: stdout) == CommandResult { stdout }

    // A run ignores a planned wait here, as it does anywhere.
    expect run_command("run - --timeline", input: "a: 0,0>2+3 0,0@20 out\nb: 1,0 0,0@21").stdout
      == "a: 0,0@0>2+3 out\nb: 1,0@0 0,0@7\n"
  })
}

test "the timeline has out once, wherever one of its pieces ends" with scenarios {
  text = "a: {List.filled_by(each(4095, 4096), x => "{x},0@{x}").join(" ")} out\nb: 0,1@0 out\n"
  with_tool(() => {
    expect run_command("run - --timeline", input: text).stdout == text
  })
}

test "a shuttle can't stall in the cell that it leaves from, or after it" with scenarios {
  with_tool(() => {
    for stall in ["ann:2:3", "ann:3:3"] {
      stderr = "shuttles: --stall {stall}: the shuttle has reached its last cell by that step\n"
      expect run_command("run - --stall {stall}", input: samples.lift)
        == CommandResult { exit_code: 2, stderr }
    }
  })
}

const store: [u8] = embed "../examples/store.plan"

test "the README's first example runs as shown" with scenarios {
  scenarios.run(main, autostart: false, files: [("store", store)], () => {
    graph = """
      2,1: ann (step 2) hands off to bo (step 1)
      3,1: ann (step 3) hands off to cy (step 2)
      1,1: ann (step 1) hands off to di (step 1)
      4 shuttles, 13 moves, 4 orderings: 3 kept, 1 implied

      """
    expect run_command("graph store") == CommandResult { stdout: graph }

    stdout = """
      shuttle  planned  unstalled  arrived  late
      ann            4          4       14    10
      bo             6          6        6     0
      cy             6          6        5    -1
      di             6          5       15    10

      tick 3: bo goes before ann at 2,1
      tick 3: cy goes before ann at 3,1

      ann is 10 ticks late:
         +10  ann stalled in 1,1 from tick 1 to 11

      di is 10 ticks late:
              di waited for ann to leave 1,1
         +10  ann stalled in 1,1 from tick 1 to 11

      4 shuttles, 13 moves, 1 stall, 2 swaps, 3 signals

      """
    expect run_command("run store --stall ann:1:10") == CommandResult { stdout }
  })
}

const blocked: [u8] = embed "../examples/blocked.plan"

test "a swap can make a shuttle far later, as the README warns" with scenarios {
  scenarios.run(main, autostart: false, files: [("blocked", blocked)], () => {
    run = "run blocked --stall ann:0:3"
    expect run_command(run).stdout.contains("ann is 1,002 ticks late:")
    expect run_command("{run} --no-swaps").stdout.contains("ann is 3 ticks late:")
  })
}

const jobs: [u8] = embed "../examples/jobs.plan"

test "the README's example of jobs runs as shown" with scenarios {
  scenarios.run(main, autostart: false, files: [("jobs", jobs)], () => {
    stdout = """
      shuttle  planned  unstalled  arrived  late
      ann            8          8       13     5
      bo            10         10       15     5

      ann is 5 ticks late:
          +6  ann stalled in 2,1 from tick 2 to 8
          -1  made up on the way

      bo is 5 ticks late:
              bo waited for ann to leave 2,1
          +6  ann stalled in 2,1 from tick 2 to 8
          -1  made up on the way

      bo's job in 2,2 (step 2) ended at tick 18, due 14, unstalled 13:
              bo waited for ann to leave 2,1
          +6  ann stalled in 2,1 from tick 2 to 8
          -1  made up on the way

      2 shuttles, 5 moves, 1 stall, 0 swaps, 1 signal, 2 jobs, 1 overdue

      """
    expect run_command("run jobs --stall ann:2:6") == CommandResult { stdout }
    expect run_command("run jobs --stall bo:2:1").exit_code == 2
  })
}

test "a seed repeats its frost" with scenarios {
  with_tool(() => {
    first = run_command("run crossing --frost 100 --seed 7")
    expect first.stdout.contains("4 stalls")
    expect run_command("run crossing --frost 100 --seed 7") == first
    expect run_command("run crossing --frost 100 --seed 8") != first
  })
}

test "frost and the stalls that are asked for add up" with scenarios {
  with_tool(() => {
    run = "run crossing --frost 100 --longest 1 --stall ann:1:2 --stall ann:1:3 --timeline"
    expect run_command(run)
      == CommandResult { stdout: "ann: 0,1@0 1,1@2 2,1@9\nbo: 1,0@0 1,1@10 1,2@12\n" }
  })
}

test "shuttles that make round trips to one dock pass each other" with scenarios {
  input = """
    s1: 1,1 1,0@15 0,0 0,-1 1,-1 1,0 1,1 1,0@60 0,0 0,-1 1,-1 1,0 1,1
    s2: 2,1 2,0@30 1,0 0,0 0,-1 1,-1 2,-1 2,0 2,1 2,0@75 1,0 0,0 0,-1 1,-1 2,-1 2,0 2,1
    s3: 3,1 3,0@45 2,0 1,0 0,0 0,-1 1,-1 2,-1 3,-1 3,0 3,1 3,0@90 2,0 1,0 0,0 0,-1 1,-1 2,-1 3,-1 3,0 3,1
    """
  stdout = """
    s1: 1,1@0 1,0@31 0,0@32 0,-1@33 1,-1@34 1,0@35 1,1@36 1,0@37 0,0@38 0,-1@39 1,-1@40 1,0@41 1,1@42
    s2: 2,1@0 2,0@1 1,0@3 0,0@4 0,-1@5 1,-1@6 2,-1@7 2,0@8 2,1@9 2,0@12 1,0@13 0,0@14 0,-1@15 1,-1@16 2,-1@17 2,0@18 2,1@19
    s3: 3,1@0 3,0@1 2,0@10 1,0@11 0,0@12 0,-1@13 1,-1@14 2,-1@15 3,-1@16 3,0@17 3,1@18 3,0@44 2,0@45 1,0@46 0,0@47 0,-1@48 1,-1@49 2,-1@50 3,-1@51 3,0@52 3,1@53

    """
  with_tool(() => {
    expect run_command("run - --timeline --stall s1:0:30 --stall s3:10:25", input: input)
      == CommandResult { stdout }
  })
}

test "a stall that can't happen exits with 2" with scenarios {
  with_tool(() => {
    stderr = "shuttles: --stall cy:0:1: the plan has no such shuttle\n"
    expect run_command("run crossing --stall cy:0:1") == CommandResult { exit_code: 2, stderr }
    for option in ["--stall ann:2:1", "--stall ann", "--frost 101", "--frost nan", "--longest 0"] {
      expect run_command("run crossing {option}").exit_code == 2
    }
  })
}

test "a mistake in a plan is refused with its line" with scenarios {
  with_tool(() => {
    expect run_command("graph -", input: "ann: 0,0\nbo: 1,1 2,2")
      == refusal("line 2: 2,2: this cell isn't next to the one before")
  })
}

test "a job's ticks can make a collision or a mistake" with scenarios {
  with_tool(() => {
    expect run_command("graph -", input: "ann: 0,1 1,1+5 2,1\nbo: 1,0 1,1@4 1,2\n")
      == refusal("ann and bo are both in 1,1 at tick 4")
    expect run_command("graph -", input: "a: 0,0 1,0+5 2,0@6\n")
      == refusal("line 1: 2,0@6: this tick isn't later than the end of the job before")
    expect run_command("graph -", input: "a: 0,0 1,0 1,0+2 2,0\n")
      == refusal("line 1: 1,0+2: a cell that's repeated to wait can't have marks")
  })
}

test "jobs affect the graph only through the planned ticks" with scenarios {
  with_tool(() => {
    graph = run_command("graph -", input: "ann: 0,1>2+3<1 1,1 2,1+9\nbo: 1,0 1,1@3 1,2")
    expect graph.stdout.starts_with("1,1: bo (step 1) hands off to ann")
    expect graph == run_command("graph -", input: "ann: 0,1 1,1@6 2,1\nbo: 1,0 1,1@3 1,2")
  })
}

test "a plan with a collision is refused" with scenarios {
  with_tool(() => {
    expect run_command("graph -", input: "ann: 0,1 1,1 2,1@4\nbo: 1,0 1,1@3 1,2")
      == refusal("ann and bo are both in 1,1 at tick 3")
  })
}

test "a CR alone ends a line, and any comment on it" with scenarios {
  with_tool(() => {
    for ann in ["# shift\rann: 0,0 1,0", "ann: 0,0 1,0 # shift"] {
      expect run_command("graph -", input: "{ann}\rbo: 2,0 1,0\r")
        == refusal("ann and bo are both in 1,0 at tick 1")
    }

    mixed = "ann: 0,1 1,1 2,1 # east\rbo: 1,0 1,1@3 1,2\r\ncy: 5,5 5,6 out\n"
    stdout = """
      1,1: ann (step 1) hands off to bo (step 1)
      3 shuttles, 5 moves, 1 ordering: 1 kept, 0 implied

      """
    expect run_command("graph -", input: mixed) == CommandResult { stdout }
    expect run_command("graph -", input: "# shift\r\n\rann: 0,0\r1,0\n")
      == refusal("line 4: 1,0: expected a one-word name and a colon")
  })
}

test "two plans that begin with byte-order marks can be joined" with scenarios {
  with_tool(() => {
    joined = "\u{feff}ann: 0,0 1,0\r\n\u{feff}bo: 2,2 2,1\r\n"
    expect run_command("run - --stall bo:0:3 --timeline", input: joined)
      == CommandResult { stdout: "ann: 0,0@0 1,0@1\nbo: 2,2@0 2,1@4\n" }
    expect run_command("graph -", input: "\u{feff}ann: 0,0 1,0\n\u{feff}ann: 2,2 2,1\n")
      == refusal("line 2: ann: an earlier shuttle has this name")
  })
}

test "a plan with a circular wait is refused, and the circle is named" with scenarios {
  // cy is behind the circle, and isn't part of it.
  head_on = "cy: 0,1 0,0@3\nann: 0,0 1,0 2,0\nbo: 1,0 0,0 -1,0"
  with_tool(() => {
    expect run_command("graph -", input: head_on)
      == refusal("circular wait: bo waits for ann to leave 0,0; ann waits for bo to leave 1,0")
  })
}

test "shuttles that turn in a full ring are refused" with scenarios {
  with_tool(() => {
    ring = run_command("graph -", input: "ann: 0,0 1,0\nbo: 1,0 1,1\ncy: 1,1 0,1\ndi: 0,1 0,0\n")
    expect ring.exit_code == 1 and ring.stdout == "" and ring.stderr.contains("circular wait")
  })
}

test "a missing file or command exits with 2" with scenarios {
  with_tool(() => {
    expect run_command("graph x")
      == CommandResult { exit_code: 2, stderr: "shuttles: \"x\": no such file or folder\n" }
    expect run_command("").exit_code == 2
  })
}
