# shuttles

Turns timed routes for warehouse shuttles into a graph of handoffs, so that they stay collision-free however late any of them runs.
