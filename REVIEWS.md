# Reviews

## 2027-01-08, at b15a5ce (after leaving by the lift)
One bug, of speed. I saw no wrong answer, collision or panic.

### What I tried
- 43,000 small random plans with jobs, lifts, planned waits, collisions and circles, against a model of my own on one clock. Refusals, handoffs, arrivals, 23,000 swaps, overdue jobs and timelines all matched. Each trace added up and named real stalls, and each timeline read back.
- 1,000 warehouse plans of up to 140 shuttles, with jobs, lifts and frost (1.8 million swaps), for panics, clashes in the timeline and traces that don't add up. For a quarter, I compared `graph` with plain vector clocks.
- Misplaced `out`, bad marks, the last tick, the largest coordinate, odd names and spaces, and bad options. An empty, doubled or cut-off plan, a link, a folder, a full disk, and the program piped into itself.
- Fleets of 1,000 to 8,000 that all leave by one to four lifts.

### Bug: a run takes minutes when thousands of shuttles queue for one lift, and stalls are long
This makes a plan in which each shuttle drives along its aisle, and then down a corridor to the lift:

    import random, sys
    cells = [(x, y) for x in range(1, 181) for y in range(0, 180, 3)]
    starts = sorted(random.Random(1).sample(cells, int(sys.argv[1])), key=sum)
    for n, (x, y) in enumerate(starts):
        way = [f"{i},{y}" for i in range(x, 0, -1)] + [f"0,{j}" for j in range(y, -1, -1)]
        way[1] += f"@{n + 1}"
        print(f"s{n}:", *way, "out")

`tmp/main run PLAN --frost 5 --longest 200` then takes, on four shared cores:

| Shuttles | Moves | Swaps | Time | With `--no-swaps` |
|-|-|-|-|-|
| 1,000 | 177,820 | 34,439 | 3.7 s | 0.2 s |
| 2,000 | 359,822 | 171,472 | 23 s | 0.3 s |
| 3,000 | 538,628 | 420,424 | 65 s | 0.4 s |
| 5,000 | 897,048 | 1,034,171 | 179 s | 0.8 s |

Seconds should do. With the same options, `python3 test/warehouse.py 5000 2000 180` makes a plan that has as many shuttles, ten times the moves and 806,601 swaps, and runs in 7 s. README.md does warn of the supervisor's cost, but the owner accepted only the shapes that it lists, which take at most 9 s, and that for a line of 40,000. It takes both a large fleet and long stalls: with the default `--longest`, the 5,000 run in 2 s.

### For the owner to decide
I don't count these as bugs, and the first four follow from the written rules, but each could hurt a user. A `/` here separates lines.
- **A swap can turn a short stall into a long delay, and help nobody.** Take `ann: 0,1 1,1 2,1<10` / `bo: 1,0 1,1@3 1,2@1002` / `cy: 1,2+1000 out`, with `--stall ann:0:3`. bo takes the crossing, and stands in it until cy's job ends. ann is 1,002 ticks late and overdue, and bo is no earlier. With `--no-swaps`, ann is 3 late. The blame for this is settled, but should the swap be made, when the job is in the plan?
- **A run ignores a planned wait for the lift.** With `2,0@3 2,0@100 out`, the shuttle leaves as soon as it arrives. Likewise `a: 0,0 1,0@10<5` has "0 overdue", though the plan itself misses DUE. Only `>READY` makes a shuttle wait.
- **A READY that has already passed still prevents a swap.** Take `ann: 0,0 1,0 2,0 out` / `bo: 2,2 2,1 2,0@3>1<10 out`, with `--stall ann:1:1000`. bo stands beside the empty lift for 1,000 ticks and is overdue, though his job could take no time.
- **A file with CR line ends that begins with a comment passes unread.** For `# shift\rann: 0,0 1,0\rbo: 2,0 1,0\r`, which has a collision, `graph` prints "0 shuttles" and exits with 0.
- **Joining two files that have byte-order marks can put the second mark into a name.** A `bo` on the second file's first line is then "no such shuttle" for `--stall`, and a second `ann` there is accepted.
