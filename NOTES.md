# Notes

## Open questions about the spec
None.

## Rules that must always hold
1. Two shuttles are never in one cell, however late any of them is.
2. Each shuttle visits exactly its planned cells, in order, and gets to the last.
3. A turn is swapped only if neither shuttle has entered the stretch that they share.
4. Shuttles never wait for each other in a circle. A plan that would is refused, and so is a swap.
5. No shuttle is signaled about an ordering that the others imply, and no other ordering is dropped, before a swap or after it.
6. Every tick that a shuttle is late is traced to the stall that caused it.
7. Whatever the stalls and swaps, no job begins before READY or during its shuttle's stall, and no shuttle sets off before its WORK is all done.
8. A plan without jobs gets the same answers as before there were any, as fast.
9. A shuttle that has left the floor holds nobody up.
10. A plan without `out` at the end of a route gets the same answers as before shuttles could leave, as fast.
11. A plan gets the same answers whichever line ends it has, and whether or not its lines begin with byte-order marks.
12. Work on speed changes no plan's swaps, traces or number of signals, and what's fast stays as fast.

## Other rules
- A stall begins when the shuttle arrives in the cell, and passes while it waits for its turn. Stalls at one step add up, and one at a shuttle's last cell is refused.
- The shared stretch is the whole run of consecutive cells that both routes pass through, in the same direction or in opposite ones.
- A shuttle passes all those that are due in its next cell before it, or none of them. Each pair counts as a swap, and is put down to the stall that holds up the one that gives way.
- It passes them nearest first, and each of those swaps has to leave no circular wait, even if the next would end it.
- A swap is also refused if a third shuttle has a turn between the two somewhere in the stretch, or if the one that would go first parks in it.
- The supervisor doesn't know how long a stall will last, so a swap can make a run later than it would have been.
- If two swaps are possible at one tick, the shuttle that's earlier in the plan goes first. A stall that ends at that tick has ended before either.
- A trace has only the chain of events that decided a shuttle's arrival. A stall that was spent waiting anyway isn't in it, unless that wait came from giving way.
- A stall's line in a trace has fewer ticks than the stall if only a part of it kept the shuttle waiting.
- A signal is counted for each handoff, whether or not the next shuttle is already waiting. Threads run ahead of the simulated time, and a handoff counts if it is one when the thread gets to it.
- Coordinates are signed 32-bit numbers, and the ticks in a plan or an option are unsigned ones. A run can go on past those ticks, and its timeline then can't be read as a plan.
- A byte-order mark that follows anything else on its line, even a space, is an ordinary character, and can be part of a name.

### Jobs
- A `+` at the start of a coordinate is its sign, so `1,+2` has no job and `1,+2+3` has one.
- A job may be planned to end at the last tick, if its shuttle parks there. `unstalled` can be past that tick.
- A trace ends at a job that had to wait for READY. If the shuttle was too late to wait, its stalls are named in full, and the wait that it saved is "made up on the way".
- A timeline keeps a mark of 0, and drops a number's leading zeros.

### Leaving
- A mistake with `out` names that word, and not one that follows it. Only a tick or marks count as joined to it for the message: `outside` and `2,0out` are bad cells.

### Settled by the owner
- A shuttle's thread needn't be one of the operating system's. Each shuttle has a task of its own, which sleeps until it's signaled, and one system thread carries them all. `default_carriers` in src/fleet.stet spreads them over up to 256 with the same output, but a shift's run then takes 2 to 6 s in place of 0.1 to 0.2 s.
- A moving shuttle is in two cells: the next shuttle sets off for a cell only when the last has arrived in another. So a plan whose shuttles follow nose to tail is accepted, but runs with a gap of one cell, and shuttles that trade places or turn in a full ring are a circular wait.
- Time is simulated, in ticks, so that a run can be repeated. The threads and their waits are real.
- The stalled shuttle needn't be one of the two that swap. A shuttle may also pass one that is stuck in line behind a stall.
- A shuttle is late compared with the same plan run without stalls, and not with the plan's own `@` ticks, which the shuttles ignore.
- Time that's lost by giving way is the fault of the stall for which the swap was made, apart from any stall that holds up the other shuttle during the wait. A trace doesn't branch, so earlier stalls of that other shuttle, or of those that it waits for, aren't named. With swaps, a run with only a trace's stalls may therefore have a shorter delay.
- A plan has no limit on its size. A shift at one dock, aisle or lift takes about ten seconds at most on four cores. The few shapes that README.md lists as slow may stay slow.
- A shuttle may wait in a cell after its job there. `1,0+2 1,0 2,0` is a job and then a tick's wait. Only marks on the repeat itself, as in `1,0 1,0+2`, are a mistake.
- A shuttle can't stall before a job in its last cell. A stall there is refused, and frost causes none.
- If a shuttle gives way, and the one that went first then waits for a third one's job, that time is part of the cost of giving way. Jobs get no blame, so it goes to the stall for which the swap was made.
- A shuttle can't be planned to leave after the last tick. Leaving takes a tick as a move does, so `1,0@4294967295 out` is the same mistake as a move there.
- A job in a last cell comes before leaving. The shuttle leaves when the job ends, and READY or WORK there still keeps it from going first.
- A swap may leave its leader in a crossing, waiting for a third shuttle's job.
- A run ignores planned waits, at a lift too. Only READY makes a shuttle wait for the clock.
- READY above 0 in a stretch keeps its shuttle from going first, even once that tick has passed.
- A trace needn't name a stall that only cost a shuttle its chance of a swap.
- A plan with no shuttles is accepted.
- A report has every trace in full, however long it gets.
