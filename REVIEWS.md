# Reviews

## 2027-01-08, at b15a5ce (after leaving by the lift)
One bug, of speed. I saw no wrong answer, collision or panic.

### What I tried
- 43,000 small random plans with jobs, lifts, planned waits, collisions and circles, against a model of my own on one clock. Refusals, handoffs, arrivals, 23,000 swaps, overdue jobs and timelines all matched. Each trace added up and named real stalls, and each timeline read back.
- 1,000 warehouse plans of up to 140 shuttles, with jobs, lifts and frost (1.8 million swaps), for panics, clashes in the timeline and traces that don't add up. For a quarter, I compared `graph` with plain vector clocks.
- Misplaced `out`, bad marks, the last tick, the largest coordinate, odd names and spaces, and bad options. An empty, doubled or cut-off plan, a link, a folder, a full disk, and the program piped into itself.
- Fleets of 1,000 to 8,000 that all leave by one to four lifts.

### Bug: a run takes minutes when thousands of shuttles queue for one lift, and stalls are long
This makes a plan in which each shuttle drives along its aisle, and then down a corridor to the lift:

    import random, sys
    cells = [(x, y) for x in range(1, 181) for y in range(0, 180, 3)]
    starts = sorted(random.Random(1).sample(cells, int(sys.argv[1])), key=sum)
    for n, (x, y) in enumerate(starts):
        way = [f"{i},{y}" for i in range(x, 0, -1)] + [f"0,{j}" for j in range(y, -1, -1)]
        way[1] += f"@{n + 1}"
        print(f"s{n}:", *way, "out")

`tmp/main run PLAN --frost 5 --longest 200` then takes, on four shared cores:

| Shuttles | Moves | Swaps | Time | With `--no-swaps` |
|-|-|-|-|-|
| 1,000 | 177,820 | 34,439 | 3.7 s | 0.2 s |
| 2,000 | 359,822 | 171,472 | 23 s | 0.3 s |
| 3,000 | 538,628 | 420,424 | 65 s | 0.4 s |
| 5,000 | 897,048 | 1,034,171 | 179 s | 0.8 s |

Seconds should do. With the same options, `python3 test/warehouse.py 5000 2000 180` makes a plan that has as many shuttles, ten times the moves and 806,601 swaps, and runs in 7 s. README.md does warn of the supervisor's cost, but the owner accepted only the shapes that it lists, which take at most 9 s, and that for a line of 40,000. It takes both a large fleet and long stalls: with the default `--longest`, the 5,000 run in 2 s.

### For the owner to decide
I don't count these as bugs, and the first four follow from the written rules, but each could hurt a user. A `/` here separates lines.
- **A swap can turn a short stall into a long delay, and help nobody.** Take `ann: 0,1 1,1 2,1<10` / `bo: 1,0 1,1@3 1,2@1002` / `cy: 1,2+1000 out`, with `--stall ann:0:3`. bo takes the crossing, and stands in it until cy's job ends. ann is 1,002 ticks late and overdue, and bo is no earlier. With `--no-swaps`, ann is 3 late. The blame for this is settled, but should the swap be made, when the job is in the plan?
- **A run ignores a planned wait for the lift.** With `2,0@3 2,0@100 out`, the shuttle leaves as soon as it arrives. Likewise `a: 0,0 1,0@10<5` has "0 overdue", though the plan itself misses DUE. Only `>READY` makes a shuttle wait.
- **A READY that has already passed still prevents a swap.** Take `ann: 0,0 1,0 2,0 out` / `bo: 2,2 2,1 2,0@3>1<10 out`, with `--stall ann:1:1000`. bo stands beside the empty lift for 1,000 ticks and is overdue, though his job could take no time.
- **A file with CR line ends that begins with a comment passes unread.** For `# shift\rann: 0,0 1,0\rbo: 2,0 1,0\r`, which has a collision, `graph` prints "0 shuttles" and exits with 0.
- **Joining two files that have byte-order marks can put the second mark into a name.** A `bo` on the second file's first line is then "no such shuttle" for `--stall`, and a second `ann` there is accepted.

## 2027-01-08, at 89b45e0 (a second look at the same code)
Two bugs, both of speed, with far smaller fleets than the one above. I saw no wrong answer or panic.

### What I tried
- Shifts of up to a million moves in which 4 to 500 shuttles repeat their trips: to one dock, through a one-lane aisle, around a ring, over one crossing, and on two-way floors with obstacles. Also a line of 300,000 shuttles, and stalls of up to 4294967295 ticks.
- 2,000 two-way plans of up to 130 shuttles and 2,000 ticks, with fast, slow and idle shuttles mixed, so that some turns in a cell are hundreds of moves apart. `graph` matched plain vector clocks, a run without swaps signaled just as many handoffs, and a run with swaps ended.
- 75,000 small, crowded plans with jobs and lifts. Each late shuttle's trace added up, named real swaps and stalls at their ticks in the timeline, and gave no stall's own lines more ticks than it lasted. Where a trace named one of two stalls, I ran each alone.
- Every control, space and format character up to U+30FF in 13 places in a line, odd numbers, and names that look like options.
- One, two and four cores, CR LF across pieces, pipes that don't block, a byte-order mark that comes a byte at a time, and closed input and output.

The times below are on four shared cores, with up to three other runs going on.

### Bug 1: a run takes minutes when 200 shuttles make round trips to one dock, in ordinary frost
Each shuttle has a bay beside a lane. It drives down the lane, loads at the dock, and comes back by a second lane. In the plan, one is out at a time. `python3 dock.py SHUTTLES ROUNDS`:

    import sys
    n, rounds = map(int, sys.argv[1:])
    for bay in range(1, n + 1):
        words = [f"{bay},1"]
        for turn in range(rounds):
            way = [f"{x},0" for x in range(bay, -1, -1)] + [f"{x},-1" for x in range(bay + 1)]
            way[0] += f"@{(turn * n + bay) * (2 * n + 9)}"
            way[bay] += "+3"
            words += way + [f"{bay},0", f"{bay},1"]
        print(f"s{bay}:", *words)

`tmp/main run PLAN --frost 5`, with the default `--longest` and `--patience`, then takes:

| Shuttles | Rounds | Moves | Swaps | Time | With `--no-swaps` |
|-|-|-|-|-|-|
| 100 | 10 | 105,000 | 3,691 | 5 s | 0.1 s |
| 150 | 10 | 232,500 | 6,714 | 49 s | 0.3 s |
| 200 | 10 | 410,000 | 9,988 | 203 s | 0.5 s |
| 300 | 10 | 915,000 | | stopped at 500 s, with no output | 1.2 s |

Seconds should do. README.md gives 0.18 s for the same option with more shuttles, moves and swaps. It says that the supervisor's cost shows once lengths are in the thousands, but here no lane has more than 301 cells, and this isn't a shape that it lists.

It isn't the jobs: without the `+3`, the 300 were stopped at 500 s too. With `--frost 1`, the 200 take 111 s. It does take a second round: 300 shuttles with one round run in under 0.1 s, and 200 with two rounds, which is just 82,000 moves, take 25 s.

### Bug 2: a run takes minutes when 200 shuttles share a one-lane aisle, and stalls are long
Each shuttle has a bay at both ends of an aisle of 100 cells, and goes back and forth. `python3 aisle.py SHUTTLES TRIPS`:

    import sys
    n, trips = map(int, sys.argv[1:])
    for s in range(n):
        words = [f"{-s},1"]
        for trip in range(trips):
            xs = range(-s, 101 + s)[:: -1 if trip % 2 else 1]
            way = [f"{x},0" for x in xs] + [f"{xs[-1]},1"]
            way[0] += f"@{(trip * n + s) * (2 * n + 102) + 1}"
            words += way
        print(f"s{s}:", *words)

`tmp/main run PLAN --frost 1 --longest 1000` then takes:

| Shuttles | Trips | Moves | Swaps | Time | With `--no-swaps` |
|-|-|-|-|-|-|
| 200 | 16 | 963,200 | 10,487 | 239 s | 0.2 s |
| 10 | 800 | 888,000 | 365,795 | 31 s | 0.1 s |

Seconds should do here too. With the same options, `python3 test/warehouse.py 1000 1000 180` has 76,456 swaps and runs in 0.5 s. The second row is close to README.md's cell that's visited 2,000 times, but the first has few trips and few swaps. I don't know whether the two bugs, and the one in the review above, have one cause.

### For the owner to decide
I don't count these as bugs. A `/` here separates lines.
- **A trace can leave out the stall that cost a shuttle its swap.** Take `ann: 1,0 1,1@10 out` / `bo: 0,0 0,1@6 1,1 0,1@10 out`, with `--stall ann:0:3 --stall bo:0:3`. ann is 3 ticks late, and all 3 are put down to bo's stall. But with bo's stall alone, she passes him and is a tick early. NOTES.md allows this, yet a reader would look at the wrong shuttle.
- **A refused plan passes at the end of a pipe.** An empty plan is accepted, so `run PLAN --timeline | tmp/main graph -` prints "0 shuttles" and exits with 0 when PLAN has a collision. So would the empty output of a planner that crashed. Should a plan with no shuttles be refused?
- **A report can be huge for a fleet of hundreds.** README.md warns of 2 GB for 10,000 shuttles in line. The 300 at the dock print 766 MB with `--frost 5 --no-swaps`, and no option prints the table without the traces.
