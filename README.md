# shuttles

Turns timed routes for warehouse shuttles into a graph of handoffs, so that they stay collision-free however late any of them runs. It then drives the shuttles on threads, swaps turns when one stalls, and traces each delay to its source.

Build it with `stet build`, which writes tmp/main.

## A plan
Each line has a shuttle's name and its cells, as in [examples/store.plan](examples/store.plan):

    ann: 0,1 1,1 2,1 3,1 4,1
    bo:  2,0 2,1@4 2,2 2,3

A shuttle is in its first cell at tick 0, and stays in its last. It enters each cell a tick after the one before, or at the tick after `@`. It moves one cell along x or y, or repeats a cell to wait. `#` begins a comment, and `-` in place of a file reads standard input.

## The handoffs
`graph` lists who must leave each cell before whom, apart from the orderings that others imply. A step is a number of moves.

    $ tmp/main graph examples/store.plan
    2,1: ann (step 2) hands off to bo (step 1)
    3,1: ann (step 3) hands off to cy (step 2)
    1,1: ann (step 1) hands off to di (step 1)
    4 shuttles, 13 moves, 4 orderings: 3 kept, 1 implied

## A run
`run` gives each shuttle a thread, which ignores the planned ticks and waits only for its handoffs. A move takes one simulated tick, so the same command always prints the same report. Here ann stalls for 10 ticks after her first move:

    $ tmp/main run examples/store.plan --stall ann:1:10
    shuttle  planned  unstalled  arrived  late
    ann            4          4       14    10
    bo             6          6        6     0
    cy             6          6        5    -1
    di             6          5       15    10

    tick 3: bo goes before ann at 2,1
    tick 3: cy goes before ann at 3,1

    ann is 10 ticks late:
       +10  ann stalled in 1,1 from tick 1 to 11

    di is 10 ticks late:
            di waited for ann to leave 1,1
       +10  ann stalled in 1,1 from tick 1 to 11

    4 shuttles, 13 moves, 1 stall, 2 swaps, 3 signals

`late` is measured from `unstalled`, the arrival in a run with no stalls. A trace goes back in time, and its numbers add up to the delay.

| Option | What it does |
|-|-|
| `--stall NAME:STEP:TICKS` | Stalls a shuttle after STEP moves. It can be repeated |
| `--frost PERCENT` | Begins that share of moves with a random stall, of up to `--longest` ticks (20). `--seed` varies it |
| `--patience TICKS` | How long a stall lasts (2) before the supervisor gives away the turns that it's holding up |
| `--no-swaps` | Keeps to the planned turns |
| `--timeline` | Prints the routes as they were driven, in the form of a plan |

Both commands exit with 1 if the plan is refused, for a mistake, a collision or a circular wait, and with 2 for a bad option or a file that can't be read.

## Size
On four cores, 1,000 shuttles with a million moves take about 0.4 s for `graph` and 1 s for `run`. With `--frost 1`, which gives 10,000 stalls and 9,000 swaps, they take 6 s and 170 MB. Swaps cost more in a larger fleet: 10,000 shuttles that all wait in one line took 2 s with frost, and 100,000 hadn't finished after 25 minutes.

Beyond 255 shuttles, some share a thread. Each thread needs two file descriptors, so a large fleet needs `ulimit -n` to be 1,024 or so.

## How sure it is
**Proved**
- A thread that finishes has entered exactly its planned cells, in order. Reading them from the plan is only tested.
- A shuttle is never cleared to drive past a handoff that hasn't happened, and is only refused for its own stall, an unmet handoff or the end of its route. That the handoffs are the right ones is only tested.
- In each swap that's reported, neither shuttle's counter has reached any cell of the stretch. Finding the stretch and reordering its turns are only tested.

**Checked on every run**
- No two shuttles are in one cell. Each move claims its cell on a floor that knows nothing of handoffs, and a clash would stop the program.

**Tested** against plain versions, on generated plans and in varied orders of threads
- Exactly the plans with a collision or a circular wait are refused, and no swap makes a circular wait.
- Exactly the implied orderings are dropped, at the start and after each swap.
- Every arrival and swap is at the tick that it has in a run on one clock that honors every ordering.
- Each trace adds up to its delay. Without swaps, the stalls that it names are enough to cause that delay.

test/large.py also checks the timeline of a million moves on real threads.

## The code
| In src/ | What it has |
|-|-|
| plan | The routes, and their reader |
| turns, swaps | Each cell's order of turns, circular waits, and swapping |
| handoffs | Dropping implied orderings, by vector clocks |
| board | The progress counters, which share one lock, and when a shuttle may move |
| supervisor | When to swap |
| fleet, floor | The threads, and the check for collisions |
| frost, delays, report, main | Stalls, traces, the output and the command line |
