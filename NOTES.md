# Notes

## Open questions about the spec
- **Is a moving shuttle in one cell or two?** Two, which is the safer reading: the next shuttle sets off for a cell only when the last has arrived in another. So a plan whose shuttles follow nose to tail is accepted, but runs with a gap of one cell, and shuttles that trade places or turn in a full ring are a circular wait.
- **Is time real or simulated?** Simulated, in ticks, so that a run can be repeated. The threads and their waits are real.
- **Late compared with what?** With the same plan run without stalls, and not with the plan's own times, which the shuttles ignore.

## Rules that must always hold
1. Two shuttles are never in one cell, however late any of them is.
2. Each shuttle visits exactly its planned cells, in order, and gets to the last.
3. A turn is swapped only if neither shuttle has entered the stretch that they share.
4. Shuttles never wait for each other in a circle. A plan that would is refused, and so is a swap.
5. No shuttle is signaled about an ordering that the others imply, and no other ordering is dropped, before a swap or after it.
6. Every tick that a shuttle is late is traced to the stall that caused it.
