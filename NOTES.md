# Notes

## Open questions about the spec
None.

## Rules that must always hold
1. Two shuttles are never in one cell, however late any of them is.
2. Each shuttle visits exactly its planned cells, in order, and gets to the last.
3. A turn is swapped only if neither shuttle has entered the stretch that they share.
4. Shuttles never wait for each other in a circle. A plan that would is refused, and so is a swap.
5. No shuttle is signaled about an ordering that the others imply, and no other ordering is dropped, before a swap or after it.
6. Every tick that a shuttle is late is traced to the stall that caused it.
7. Whatever the stalls and swaps, no job begins before READY or during its shuttle's stall, and no shuttle sets off before its WORK is all done.
8. A shuttle that has left the floor holds nobody up.
9. A plan gets the same answers whichever line ends it has, and whether or not its lines begin with byte-order marks.

## Other rules

### Reading a plan
- A plan may have no shuttles.
- Coordinates are signed 32-bit numbers, and the ticks in a plan or an option are unsigned ones. A job may be planned to end at the last tick if its shuttle parks there, but no shuttle can be planned to move or leave after it, as in `1,0@4294967295 out`.
- A `+` at the start of a coordinate is its sign, so `1,+2` has no job and `1,+2+3` has one.
- A shuttle may wait in a cell after its job there. `1,0+2 1,0 2,0` is a job and then a tick's wait.
- A mistake with `out` names that word, and not one that follows it. Only a tick or marks count as joined to it for the message: `outside` and `2,0out` are bad cells.
- A byte-order mark that follows anything else on its line, even a space, is an ordinary character, and can be part of a name.

### Moving
- A moving shuttle is in two cells: the next shuttle sets off for a cell only when the last has arrived in another. So a plan whose shuttles follow nose to tail is accepted, but runs with a gap of one cell, and shuttles that trade places or turn in a full ring are a circular wait.
- A run can go on past a plan's last tick, and so can `unstalled`. Its timeline then can't be read as a plan.

### Stalls
- A stall begins when the shuttle arrives in the cell, and passes while it waits for its turn. Stalls at one step add up.
- A shuttle can't stall in its last cell, even before a job there. Such a stall is refused, and frost causes none.

### Traces and blame
- A trace has only the chain of events that decided a shuttle's arrival, and doesn't branch. A stall that was spent waiting anyway isn't in it, unless that wait came from giving way, and it needn't name a stall that only cost a shuttle its chance of a swap.
- A stall's line has fewer ticks than the stall if only a part of it kept the shuttle waiting.
- Each swap is put down to the stall that holds up the shuttle that gives way. The time that's lost by giving way is that stall's fault, including any that the shuttle in front spends waiting for a third one's job. Only a stall that holds up the shuttle in front during the wait is blamed for itself. Earlier stalls of that shuttle, or of those that it waits for, aren't named, so with swaps, a run with only a trace's stalls may have a shorter delay.
- A trace ends at a job that had to wait for READY. If the shuttle was too late to wait, its stalls are named in full, and the wait that it saved is "made up on the way".

### Output
- A report has every trace in full, however long it gets.
- A signal is counted for each handoff, whether or not the next shuttle is already waiting. Threads run ahead of the simulated time, and a handoff counts if it is one when the thread gets to it.
- A timeline keeps a mark of 0, and drops a number's leading zeros.

### Threads and speed
- A shuttle's thread needn't be one of the operating system's. Each shuttle has a task of its own, which really sleeps until it's signaled, and one system thread carries them all. `default_carriers` in src/fleet.stet spreads them over up to 256 with the same output, but a shift's run then takes 2 to 6 s in place of 0.1 to 0.2 s.
- A shift at one dock, aisle or lift takes about ten seconds at most on four cores. The few shapes that README.md lists as slow may stay slow.
