#!/usr/bin/env python3
"""Drives 1,000 shuttles through a million moves on real threads, and checks where they were."""
import collections
import os
import subprocess
import sys

sys.dont_write_bytecode = True
import warehouse


def shuttles(*arguments):
    # A run takes seconds, unless the threads pile up on a lock.
    command = [os.environ["PROGRAM"], *arguments]
    return subprocess.run(command, check=True, stdout=subprocess.PIPE, text=True, timeout=120).stdout


def routes(text):
    return [[word.partition("@") for word in line.split()[1:]] for line in text.splitlines()]


def check_timeline(planned, driven):
    assert len(planned) == len(driven)
    stays = collections.defaultdict(list)
    for wanted, route in zip(planned, driven):
        assert [cell for cell, _, _ in wanted] == [cell for cell, _, _ in route]
        ticks = [int(tick) for _, _, tick in route] + [float("inf")]
        for step, (cell, _, _) in enumerate(route):
            assert ticks[step] < ticks[step + 1]
            # A shuttle has the cell from when it sets off for it until it has reached the next.
            stays[cell].append((ticks[step] - 1, ticks[step + 1]))

    for cell, spans in stays.items():
        spans.sort()
        for (_, end), (start, _) in zip(spans, spans[1:]):
            assert end <= start, f"two shuttles are in {cell} at tick {start}"


plan = warehouse.plan(shuttles=1000, ticks=1000, side=180)
with open("plan", "w") as file:
    file.write(plan)

# With no swaps, there's one signal for each line of the graph but the last.
handoffs = shuttles("graph", "plan").count("\n") - 1
assert shuttles("run", "plan", "--frost", "1", "--no-swaps").endswith(f" {handoffs:,} signals\n")

assert shuttles("run", "plan", "--frost", "1").count(" goes before ") > 1000
check_timeline(routes(plan), routes(shuttles("run", "plan", "--frost", "1", "--timeline")))
