# Notes

## Open questions about the spec
- **Must a shuttle's thread be one of the operating system's?** No. Each shuttle has a task of its own, which sleeps until it's signaled, and one system thread carries them all. `default_carriers` in src/fleet.stet spreads them over up to 256 with the same output, but a shift's run then takes 2 to 6 s in place of 0.1 to 0.2 s.
- **Is a moving shuttle in one cell or two?** Two, which is the safer reading: the next shuttle sets off for a cell only when the last has arrived in another. So a plan whose shuttles follow nose to tail is accepted, but runs with a gap of one cell, and shuttles that trade places or turn in a full ring are a circular wait.
- **Is time real or simulated?** Simulated, in ticks, so that a run can be repeated. The threads and their waits are real.
- **Must the stalled shuttle be one of the two that swap?** No. A shuttle may also pass one that is stuck in line behind a stall.
- **Late compared with what?** With the same plan run without stalls, and not with the plan's own times, which the shuttles ignore.
- **Whose fault is the time that's lost by giving way?** That of the stall for which the swap was made, apart from any stall that holds up the other shuttle during the wait. Earlier stalls of that other shuttle, or of those that it waits for, may have decided when the swap came or how long the wait was, and they aren't named. So with swaps, a run with only a trace's stalls may have a shorter delay. The alternative is a trace that branches.
- **How large can a plan be?** The spec gives no size. A million moves of ordinary traffic take under a second, but a few shapes are far slower, as README.md lists. Making those quick would mean keeping the results of searches between swaps.

## Rules that must always hold
1. Two shuttles are never in one cell, however late any of them is.
2. Each shuttle visits exactly its planned cells, in order, and gets to the last.
3. A turn is swapped only if neither shuttle has entered the stretch that they share.
4. Shuttles never wait for each other in a circle. A plan that would is refused, and so is a swap.
5. No shuttle is signaled about an ordering that the others imply, and no other ordering is dropped, before a swap or after it.
6. Every tick that a shuttle is late is traced to the stall that caused it.

## Other rules
- A stall begins when the shuttle arrives in the cell, and passes while it waits for its turn. Stalls at one step add up, and one at a shuttle's last cell is refused.
- The shared stretch is the whole run of consecutive cells that both routes pass through, in the same direction or in opposite ones.
- A shuttle passes all those that are due in its next cell before it, or none of them. Each pair counts as a swap, and is put down to the stall that holds up the one that gives way.
- A swap is also refused if a third shuttle has a turn between the two somewhere in the stretch, or if the one that would go first parks in it.
- The supervisor doesn't know how long a stall will last, so a swap can make a run later than it would have been.
- If two swaps are possible at one tick, the shuttle that's earlier in the plan goes first. A stall that ends at that tick has ended before either.
- A trace has only the chain of events that decided a shuttle's arrival. A stall that was spent waiting anyway isn't in it, unless that wait came from giving way.
- A stall's line in a trace has fewer ticks than the stall if only a part of it kept the shuttle waiting.
- A signal is counted for each handoff, whether or not the next shuttle is already waiting. Threads run ahead of the simulated time, and a handoff counts if it is one when the thread gets to it.
- Coordinates are signed 32-bit numbers, and the ticks in a plan or an option are unsigned ones. A run can go on past those ticks, and its timeline then can't be read as a plan.
- A plan's lines end with LF or CR LF. A CR alone is a space, and doesn't end a comment.
