# shuttles

Turns timed routes for warehouse shuttles into a graph of handoffs, so that they stay collision-free however late any of them runs. It then drives the shuttles on threads, swaps turns when one stalls, and traces each delay to its source.

Build it with `stet build`, which writes tmp/main.

## A plan
Each line has a shuttle's name and its cells, as in [examples/store.plan](examples/store.plan):

    ann: 0,1 1,1 2,1 3,1 4,1
    bo:  2,0 2,1@4 2,2 2,3

A shuttle is in its first cell at tick 0, and stays in its last unless it [leaves by the lift](#leaving-by-the-lift). It enters each cell a tick after the one before, or at the tick after `@`. It moves one cell along x or y, or repeats a cell to wait. `#` begins a comment, and `-` in place of a file reads standard input.

A line, and any comment on it, ends with LF, CR LF or a CR alone. A plan may mix the three, and nothing else ends a line. Byte-order marks at the start of a line are ignored, so files that have them can be joined.

## The handoffs
`graph` lists who must leave each cell before whom, apart from the orderings that others imply. A step is a number of moves.

    $ tmp/main graph examples/store.plan
    2,1: ann (step 2) hands off to bo (step 1)
    3,1: ann (step 3) hands off to cy (step 2)
    1,1: ann (step 1) hands off to di (step 1)
    4 shuttles, 13 moves, 4 orderings: 3 kept, 1 implied

## A run
`run` gives each shuttle a lightweight thread, which ignores the planned ticks and sleeps only for its handoffs. A move takes one simulated tick, so the same command always prints the same report. Here ann stalls for 10 ticks after her first move:

    $ tmp/main run examples/store.plan --stall ann:1:10
    shuttle  planned  unstalled  arrived  late
    ann            4          4       14    10
    bo             6          6        6     0
    cy             6          6        5    -1
    di             6          5       15    10

    tick 3: bo goes before ann at 2,1
    tick 3: cy goes before ann at 3,1

    ann is 10 ticks late:
       +10  ann stalled in 1,1 from tick 1 to 11

    di is 10 ticks late:
            di waited for ann to leave 1,1
       +10  ann stalled in 1,1 from tick 1 to 11

    4 shuttles, 13 moves, 1 stall, 2 swaps, 3 signals

`late` is measured from `unstalled`, the arrival in a run with no stalls. A trace goes back in time, and its numbers add up to the delay.

| Option | What it does |
|-|-|
| `--stall NAME:STEP:TICKS` | Stalls a shuttle after STEP moves. It can be repeated |
| `--frost PERCENT` | Begins that share of moves with a random stall, of up to `--longest` ticks (20). `--seed` varies it |
| `--patience TICKS` | How long a stall lasts (2) before the supervisor gives away the turns that it's holding up |
| `--no-swaps` | Keeps to the planned turns |
| `--timeline` | Prints the routes as they were driven, in the form of a plan |

Both commands exit with 1 if the plan is refused, for a mistake, a collision or a circular wait, and with 2 for a bad option, a file that can't be read or a report that can't be written.

## Jobs
A shuttle can stop for a job, such as loading a pallet. After any `@TICK`, a cell may have these marks, in this order, as in `2,1@4>10+5<20`. Any one of them makes a job, in a first or last cell too.

| Mark | What it says |
|-|-|
| `>READY` | The job can't begin before this tick (0) |
| `+WORK` | It takes this many ticks (0) |
| `<DUE` | It's overdue if it ends after this tick. That never changes how anyone moves |

A job begins at READY, or when the shuttle has arrived and its stall there is over, whichever is later. The shuttle can't set off until it ends. In the plan, the next cell is entered a tick after that, unless its `@` is later. An earlier `@` is a mistake, as are marks that are repeated or out of order, marks where a cell is repeated to wait, and a job that would end past tick 4294967295. Jobs affect `graph` only through those ticks.

A job isn't a stall, so nobody loses a turn for one, though a stall before it counts while it lasts. Until its job ends, a shuttle passes nobody and isn't stuck in line. It can't go first through a stretch where it has READY or WORK above 0.

In [examples/jobs.plan](examples/jobs.plan), ann's stall makes bo's pallet miss its lorry:

    ann: 0,1 1,1 2,1>3+4 3,1
    bo:  2,0 2,1@9 2,2+3<14

    $ tmp/main run examples/jobs.plan --stall ann:2:6
    shuttle  planned  unstalled  arrived  late
    ann            8          8       13     5
    bo            10         10       15     5

    ann is 5 ticks late:
        +6  ann stalled in 2,1 from tick 2 to 8
        -1  made up on the way

    bo is 5 ticks late:
            bo waited for ann to leave 2,1
        +6  ann stalled in 2,1 from tick 2 to 8
        -1  made up on the way

    bo's job in 2,2 (step 2) ended at tick 18, due 14, unstalled 13:
            bo waited for ann to leave 2,1
        +6  ann stalled in 2,1 from tick 2 to 8
        -1  made up on the way

    2 shuttles, 5 moves, 1 stall, 0 swaps, 1 signal, 2 jobs, 1 overdue

`unstalled` includes jobs, and the table has each arrival in the last cell, before any job there. Jobs get no line or blame in a trace. Every overdue job is listed, and each shuttle's most overdue one is traced if it ended later than unstalled. The command still exits with 0. `--timeline` prints each job's marks.

## Leaving by the lift
A route may end with the word `out`, so that several can end at one lift:

    ann: 0,0 1,0 2,0 out

That shuttle doesn't park. It leaves the floor from its last cell, after any job there, and waits for nobody to do so. Leaving takes a tick and frees the cell as a move does, so ann arrives at tick 2 and is gone at tick 3. A planned wait, as in `2,0 2,0@9 out`, is like any other. The shuttle may go first through a stretch in which its route ends.

Leaving isn't counted as a move or a step. The table has the arrival in the last cell, where there can be no stall, and `--timeline` ends the route with `out`. It's a mistake if `out` has no cell before it, a word after it, or anything joined to it. A shuttle may still be named `out`.

## Size
On four shared cores, for 1,000 shuttles with a million moves (`python3 test/warehouse.py 1000 1000 180`):

| Command | Time | Memory |
|-|-|-|
| `graph` | 0.05 s | 32 MB |
| `run --frost 1`, with 10,000 stalls and 9,000 swaps | 0.11 s | 43 MB |
| `run --frost 5`, with 50,000 stalls and 32,000 swaps | 0.18 s | 45 MB |

Those times vary by up to a factor of two with the machine's load. With a job in every cell, a run takes under a second and 95 MB. Reading, finding the handoffs and printing use every core. The shuttles' threads are Stet tasks, which take turns on one.

In these plans the whole fleet shares one way. `python3 test/bottlenecks.py dock 300 10` makes the first.

| Plan | Options | Time |
|-|-|-|
| `dock 300 10`: 300 shuttles make 10 round trips to one dock | `--frost 5` | 0.2 s |
| The same, with long stalls | `--frost 1 --longest 1000` | 0.5 s |
| `aisle 200 16`: 200 make 16 trips through a one-lane aisle | `--frost 1 --longest 1000` | 0.2 s |
| `aisle 10 800` | `--frost 1 --longest 1000` | 0.4 s |
| `lift 5000`: 5,000 queue for one lift | `--frost 5 --longest 200 --timeline` | 1 s |
| The same, with its report of 2.9 GB | `--frost 5 --longest 200` | 5 s |

Finding the handoffs takes time in proportion to shuttles times moves, so `graph` takes 2.5 s for 100,000 shuttles with a million moves. If a fleet waits in one line, each trace names all the shuttles ahead, and the report for 10,000 can be over 2 GB.

The supervisor's work grows with the square of some lengths, or faster. These runs have just one stall each:

| Plan | Time |
|-|-|
| Two shuttles swap over an aisle of 40,000 cells, head-on | 2 s |
| A stalled shuttle's route is crossed at 40,000 places | 1 s |
| One shuttle passes another at a cell that each visits 5,000 times, which is 25 million swaps | 3 s |
| 40,000 shuttles wait in a line, and each is due in a cell before one more | 1 s |

The slowest shift that's known is the dock above with no job at the dock, and the farthest bay going first in each round. A convoy then creeps past the bays, and whenever it stops for long, the shuttles in them try to pass all of it. That takes 1 s with `--frost 5`, 9 s with `--frost 5 --longest 200`, and 19 s with `--frost 20 --longest 1000`.

## How sure it is
**Proved,** for any plan that's accepted, any stalls and any order of threads
- No two shuttles are in one cell at any tick of a run. A moving shuttle counts as in both cells.
- Each shuttle enters exactly the cells of its route, in order, and its thread ends only once it has entered them all.
- A shuttle enters a cell only after the one with the turn before it has left, with or without swaps. It waits for no other shuttle.
- No shuttle sets off from a job until there has been time for all of its WORK, after both its READY and the shuttle's stall there.
- A shuttle needs no turn to leave the floor from its last cell. Once it has left, it's in no cell, and nobody is waiting for it.
- Turns change their order only by the swaps that the supervisor records. A refused swap leaves them as they were.
- Each swap is between two shuttles, over a whole stretch of consecutive cells that they share, and neither has entered it. The one that goes first has no READY or WORK above 0 there.
- No swap makes a circular wait, even partway through a shuttle's passing of several others. Until every shuttle has parked or left, one is free to move, or is in a stall that's due to end.
- A thread sleeps only when its shuttle can't move. A thread that lets another shuttle move sends that one a signal before it sleeps or ends.

**Where the proofs stop.** These are only tested:
- Reading the plan, with its line ends, marks and `out`, and working out where the stalls are and how long they last. The proofs take those as given.
- That a good plan is accepted, such as one in which several shuttles leave by one lift.
- That each move, and leaving the floor, is at the earliest tick that it can be.
- That a swap is made when it should be, and never because of a job.
- When a job ends in the cell where its shuttle parks.
- That a signal reaches the thread that it's meant for, that a run ends, and that nothing panics.
- All that `run` prints, including who's late and why, which jobs are overdue, the number of signals and the timeline.
- That the handoffs that `graph` lists are enough, and that each is needed. A run honors the implied orderings too, so its safety doesn't show that the list is right.

**Checked on every run**
- The turns begin in the order of the plan's ticks, with no collision or circular wait. The code that orders them isn't proved, so its answer is checked before any shuttle sets off or any handoff is printed, and a wrong one would stop the program. It's proved that this check is enough.
- Every shuttle has parked or left when the threads have ended.
- Each move is into an empty cell. It's proved that this check never fails.

**Tested** against plain versions, on generated plans and in varied orders of threads
- A plan is read to the same routes, or the same first mistake, however it's cut into pieces, whichever line ends it has, and whether or not its lines begin with byte-order marks.
- Exactly the plans with a collision or a circular wait are refused, and a swap is refused just when the plain version refuses it. No refusal is taken to stand once the plain version would allow the swap.
- Exactly the implied orderings are dropped, at the start and after each swap, and each of the rest is signaled once.
- Every arrival, swap and end of a job is at the tick that it has in a run on one clock that honors every ordering, and each swap is over the same stretch.
- Each trace, of a shuttle or a job, adds up to its delay, and each of its lines is what that move last waited for. No stall is blamed for time that was lost before it began. Without swaps, the stalls that a trace names are enough to cause its delay.

The tests of reading, swaps, runs and traces use plans with jobs and lifts too. test/large.py also checks the timeline of a million moves, with jobs, with lifts and with neither, and that the outputs for the warehouse above haven't changed. test/speed.py runs docks, aisles and lifts of many kinds with a limit of 10 s each, and checks that the outputs for some haven't changed.

## The code
| In src/ | What it has |
|-|-|
| plan, jobs, reading, input | The routes and their jobs, the parser, and reading a file in pieces |
| schedule, faults | An order for all the moves, or the collision or circular wait that prevents one |
| turns, linking, swaps | Each cell's order of turns, linking them from the schedule, and swapping |
| passing | Which of several swaps makes a circular wait, and what would end it |
| queues, proofs/ | What the claims say of the turns, and the longer lemmas |
| handoffs, clocks, search | Dropping implied orderings, by vector clocks at the start and by a search after a swap |
| board, ticks | The progress counters, when a shuttle may move, and when it did |
| supervisor, agenda, holdups, watches | When to swap, which stall holds a shuttle up, and when a refusal may have ended |
| fleet, floor | The threads, which share one lock, and the check for collisions |
| frost, stalls, delays | Stalls and traces |
| report, page, main | The output and the command line |
