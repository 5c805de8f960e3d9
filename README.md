# shuttles

Frost makes the shuttles in a cold store run late, which ruins any plan that relies on the clock. This command takes their timed routes, and works out who must leave each cell before the next shuttle enters, so that they never collide however late any of them runs. It then simulates the shift with the stalls that you ask for, and traces each delay to the stall that caused it.

## Running a shift
A plan gives each shuttle's name and the cells that it drives through. In [examples/store.plan](examples/store.plan), ann drives along an aisle that the other three use after her:

    ann: 0,1 1,1 2,1 3,1 4,1
    bo:  2,0 2,1@4 2,2 2,3
    cy:  3,3 3,2 3,1@5 3,0
    di:  1,0 1,1@4 0,1 0,2

Build the command with `stet build`, which writes tmp/main. This runs the plan, and stalls ann for 10 ticks after her first move:

    $ tmp/main run examples/store.plan --stall ann:1:10
    shuttle  planned  unstalled  arrived  late
    ann            4          4       14    10
    bo             6          6        6     0
    cy             6          6        5    -1
    di             6          5       15    10

    tick 3: bo goes before ann at 2,1
    tick 3: cy goes before ann at 3,1

    ann is 10 ticks late:
       +10  ann stalled in 1,1 from tick 1 to 11

    di is 10 ticks late:
            di waited for ann to leave 1,1
       +10  ann stalled in 1,1 from tick 1 to 11

    4 shuttles, 13 moves, 1 stall, 2 swaps, 3 signals

Time is simulated, and a move takes one tick, so the same command always prints the same report. The table has the tick at which each shuttle reached its last cell. `late` is measured from `unstalled`, which is its arrival in a run with no stalls. Each late shuttle then has a trace, which goes back in time, and whose numbers add up to its delay.

The shuttles keep to the planned order, and ignore the planned ticks and waits. Only a [job's](#jobs) READY makes one wait for the clock. The rest of this page uses these words:
- A **turn** is a shuttle's place in the order of those that use a cell. A shuttle enters the cell only when the one with the turn before has left.
- A **handoff** is such a wait between two shuttles, unless other waits already imply it.
- A **signal** tells the next shuttle that a handoff has happened. Each shuttle has a lightweight thread, which sleeps only until its signals come.
- A **stretch** is a whole run of consecutive cells that two routes share, in the same direction or in opposite ones. A crossing is a stretch of one cell.
- The **supervisor** watches for stalls, and may **swap** two shuttles' turns over a stretch, so that one needn't wait for another that's stuck. Above, it lets bo and cy cross before ann. It can't help di, since ann is already in the stretch that they share.

| Option | What it does |
|-|-|
| `--stall NAME:STEP:TICKS` | Stalls a shuttle after STEP moves. It can be repeated |
| `--frost PERCENT` | Begins that share of moves with a random stall, of up to `--longest` ticks, or 20 by default. `--seed` varies the stalls |
| `--patience TICKS` | Sets how long a stall lasts before the supervisor acts on it. The default is 2 |
| `--no-swaps` | Keeps to the planned turns |
| `--timeline` | Prints the routes as they were driven, in the form of a plan |

The other command, `graph`, checks a plan and [lists its handoffs](#listing-the-handoffs). Both exit with 1 if the plan is refused, for a mistake, a collision or a circular wait, and with 2 for a bad option, a file that can't be read or a report that can't be written.

## When a turn is swapped
A shuttle is held up while it's in a stall that has lasted for `--patience` ticks, or is stuck in line behind one that is. So the stalled shuttle needn't be one of the two that swap. A job isn't a stall, and nobody loses a turn for one, though a stall before a job counts while it lasts. Until its job ends, a shuttle passes nobody and isn't stuck in line.

When a shuttle is ready to move, its next cell is empty, and all the shuttles that are due there before it are held up, the supervisor lets it pass them. It passes all of them, nearest first, or none. Each pair counts as one swap, and each swap has to meet these conditions:
- Neither shuttle has entered the stretch that they share.
- No third shuttle has a turn between theirs anywhere in the stretch.
- The one that goes first doesn't park in the stretch, though it may leave the floor from there.
- It has no job there with READY or WORK above 0, even if READY has passed, or it leaves the floor after that job.
- The swap leaves no shuttles waiting for each other in a circle, even a circle that the next swap would end.

If two shuttles could pass at one tick, the one that's earlier in the plan goes first. A stall that ends at that tick has ended before either.

**A swap can make a run later than `--no-swaps` would.** The supervisor doesn't know how long a stall will last, or whether the shuttle that goes first will have to wait further on. In [examples/blocked.plan](examples/blocked.plan), `--stall ann:0:3` gives bo the crossing, and he stands in it until cy's long job ends. That makes ann 1,002 ticks late, and with `--no-swaps` she's 3 late.

## Writing a plan
Each line has a name, a colon and some cells, as `X,Y` or `X,Y@TICK`. A shuttle is in its first cell at tick 0, and stays in its last unless it [leaves by the lift](#leaving-by-the-lift). It enters each cell a tick after the one before, or at the tick after `@`. It moves one cell along x or y, or repeats a cell to wait. `#` begins a comment, and `-` in place of a file reads standard input.

A line, and any comment on it, ends with LF, CR LF or a CR alone. A plan may mix the three, and nothing else ends a line. Byte-order marks at the start of a line are ignored, so files that have them can be joined.

## Listing the handoffs
`graph` lists who must leave each cell before whom, apart from the orderings that others imply. A step is a number of moves.

    $ tmp/main graph examples/store.plan
    2,1: ann (step 2) hands off to bo (step 1)
    3,1: ann (step 3) hands off to cy (step 2)
    1,1: ann (step 1) hands off to di (step 1)
    4 shuttles, 13 moves, 4 orderings: 3 kept, 1 implied

## Jobs
A shuttle can stop for a job, such as loading a pallet. After any `@TICK`, a cell may have these marks, in this order, as in `2,1@4>10+5<20`. Any one of them makes a job, in a first or last cell too.

| Mark | What it says |
|-|-|
| `>READY` | The job can't begin before this tick, which is 0 by default |
| `+WORK` | It takes this many ticks, which is 0 by default |
| `<DUE` | It's overdue if it ends after this tick. That never changes how anyone moves |

A job begins at READY, or when the shuttle has arrived and its stall there is over, whichever is later. The shuttle can't set off until it ends. In the plan, the next cell is entered a tick after that, unless its `@` is later. An earlier `@` is a mistake, as are marks that are repeated or out of order, marks where a cell is repeated to wait, and a job that would end past tick 4294967295. Jobs affect `graph` only through those ticks.

In [examples/jobs.plan](examples/jobs.plan), ann's stall makes bo's pallet miss its lorry:

    ann: 0,1 1,1 2,1>3+4 3,1
    bo:  2,0 2,1@9 2,2+3<14

    $ tmp/main run examples/jobs.plan --stall ann:2:6
    shuttle  planned  unstalled  arrived  late
    ann            8          8       13     5
    bo            10         10       15     5

    ann is 5 ticks late:
        +6  ann stalled in 2,1 from tick 2 to 8
        -1  made up on the way

    bo is 5 ticks late:
            bo waited for ann to leave 2,1
        +6  ann stalled in 2,1 from tick 2 to 8
        -1  made up on the way

    bo's job in 2,2 (step 2) ended at tick 18, due 14, unstalled 13:
            bo waited for ann to leave 2,1
        +6  ann stalled in 2,1 from tick 2 to 8
        -1  made up on the way

    2 shuttles, 5 moves, 1 stall, 0 swaps, 1 signal, 2 jobs, 1 overdue

`unstalled` includes jobs, and the table has each arrival in the last cell, before any job there. Jobs get no line or blame in a trace. Every overdue job is listed, and each shuttle's most overdue one is traced if it ended later than unstalled. The command still exits with 0. `--timeline` prints each job's marks.

## Leaving by the lift
A route may end with the word `out`, so that several can end at one lift:

    ann: 0,0 1,0 2,0 out

That shuttle doesn't park. It leaves the floor from its last cell, after any job there, and waits for nobody to do so. Leaving takes a tick and frees the cell as a move does, so ann arrives at tick 2 and is gone at tick 3. A planned wait, as in `2,0 2,0@9 out`, is like any other.

Leaving isn't counted as a move or a step. The table has the arrival in the last cell, where there can be no stall, and `--timeline` ends the route with `out`. It's a mistake if `out` has no cell before it, a word after it, or anything joined to it. A shuttle may still be named `out`.

## Size
A plan has no limit on its size. On four cores, a warehouse of 1,000 shuttles with a million moves takes about 0.2 s and 45 MB to run, and under a second and 95 MB with a job in every cell. A shift of that many moves at one dock, aisle or lift usually takes a second at most, and 5,000 shuttles at one lift take 5 s with their full report. test/warehouse.py and test/bottlenecks.py make such plans.

A report can be huge, since a trace names all the shuttles ahead in a line. The one for that lift is 2.9 GB, and `--timeline` is much shorter.

A few shapes are slow, and their time grows with the square of their size, or faster. For the four in the middle, one stall is enough.

| Plan | Time |
|-|-|
| 100,000 shuttles make a million moves. Finding the handoffs takes time in proportion to shuttles times moves | 2.5 s |
| Two shuttles swap over an aisle of 40,000 cells, head-on | 2 s |
| A stalled shuttle's route is crossed at 40,000 places | 1 s |
| One shuttle passes another at a cell that each visits 5,000 times, which is 25 million swaps | 3 s |
| 40,000 shuttles wait in a line behind one stall, and each is due in a cell before one more | 1 s |
| 300 shuttles make 10 round trips to a dock with no job, and the farthest bay goes first in each round | 1 s with `--frost 5`, 9 s with `--frost 5 --longest 200`, and 19 s with `--frost 20 --longest 1000` |

## How sure it is
**These are proved,** for any plan that's accepted, any stalls and any order of threads:
- No two shuttles are in one cell at any tick of a run. A moving shuttle counts as in both cells.
- Each shuttle enters exactly the cells of its route, in order, and its thread ends only once it has entered them all.
- A shuttle enters a cell only after the one with the turn before it has left, with or without swaps. It waits for no other shuttle.
- No shuttle sets off from a job until there has been time for all of its WORK, after both its READY and the shuttle's stall there.
- A shuttle needs no turn to leave the floor from its last cell. Once it has left, it's in no cell, and nobody is waiting for it.
- Turns change their order only by the swaps that the supervisor records. A refused swap leaves them as they were.
- Each swap is between two shuttles, over a whole stretch of consecutive cells that they share, and neither has entered it. The one that goes first has no READY or WORK above 0 there.
- No swap makes a circular wait, even if the next swap would end it. Until every shuttle has parked or left, one is free to move, or is in a stall that's due to end.
- A thread sleeps only when its shuttle can't move. A thread that lets another shuttle move sends that one a signal before it sleeps or ends.

**These are only tested:**
- The plan is read correctly, with its line ends, marks and `out`, and the stalls are where the options put them and last as long. The proofs take those as given.
- A good plan is accepted, such as one in which several shuttles leave by one lift.
- Each move, and leaving the floor, is at the earliest tick that it can be.
- A swap is made when it should be, and never because of a job.
- A job in the cell where its shuttle parks ends at the right tick.
- A signal reaches the thread that it's meant for, a run ends, and nothing panics.
- All that `run` prints is right, including who's late and why, which jobs are overdue, the number of signals and the timeline.
- The handoffs that `graph` lists are enough, and each is needed. A run honors the implied orderings too, so its safety doesn't show that the list is right.

**These are checked on every run:**
- The turns begin in the order of the plan's ticks, with no collision or circular wait. The code that orders them isn't proved, so its answer is checked before any shuttle sets off or any handoff is printed, and a wrong one would stop the program. It's proved that this check is enough.
- Every shuttle has parked or left when the threads have ended.
- Each move is into an empty cell. It's proved that this check never fails.

**The tests compare the program with slow, plain versions of its rules,** on generated plans and in varied orders of threads. They check these things:
- A plan is read to the same routes, or the same first mistake, however it's cut into pieces, whichever line ends it has, and whether or not its lines begin with byte-order marks.
- Exactly the plans with a collision or a circular wait are refused, and a swap is refused just when the plain version refuses it. No refusal is taken to stand once the plain version would allow the swap.
- Exactly the implied orderings are dropped, at the start and after each swap, and each of the rest is signaled once.
- Every arrival, swap and end of a job is at the tick that it has in a run on one clock that honors every ordering, and each swap is over the same stretch.
- Each trace, of a shuttle or a job, adds up to its delay, and each of its lines is what that move last waited for. No stall is blamed for time that was lost before it began. Without swaps, the stalls that a trace names are enough to cause its delay.

The tests of reading, swaps, runs and traces use plans with jobs and lifts too. test/large.py also checks the timeline of a million moves, with jobs, with lifts and with neither, and that the outputs for the warehouse above haven't changed. test/speed.py runs docks, aisles and lifts of many kinds with a limit of 10 s each, and checks that the outputs for some haven't changed. Run those scripts with `stet test --thorough --scripts`, since the quicker build without `--thorough` is too slow for that limit.

## The code
| In src/ | What it has |
|-|-|
| plan, jobs, reading, input | The routes and their jobs, the parser, and reading a file in pieces |
| schedule, faults | An order for all the moves, or the collision or circular wait that prevents one |
| turns, linking | Each cell's order of turns, and linking them from the schedule |
| stretches, refusals | The cells that two shuttles share, and why a swap over them is refused |
| swaps, passing, relinking | Giving a shuttle the turn, its swaps so far, and making or undoing each |
| circles, ranks | The check for a circular wait after all its swaps, and the ranks that cut that short |
| yielders | The check for a circle partway through them, and which swap a circle is put down to |
| queues, sharing, proofs/ | What the claims say of the turns and of a stretch, and the longer lemmas |
| search | Finding the moves that a visit waits for |
| handoffs, clocks | Dropping implied orderings, by vector clocks at the start and by a search after a swap |
| board, ticks | The progress counters, when a shuttle may move, and when it did |
| supervisor, agenda, holdups, watches | When to swap, which stall holds a shuttle up, and when a refusal may have ended |
| fleet, floor | The threads, which share one lock, and the check for collisions |
| frost, stalls, delays | Stalls and traces |
| report, page, main | The output and the command line |

Each x.tests file tests its module, or for main.tests the whole command. They share the plans in samples.tests, the plain versions in plain.tests, and the comparison of a whole run in runs.tests.
