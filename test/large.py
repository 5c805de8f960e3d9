#!/usr/bin/env python3
"""Drives 1,000 shuttles through a million moves, and checks the reports and where they were."""
import collections
import hashlib
import os
import re
import subprocess
import sys
import unittest

sys.dont_write_bytecode = True
import warehouse


def shuttles(*arguments):
    command = [os.environ["PROGRAM"], *arguments]
    return subprocess.run(command, check=True, stdout=subprocess.PIPE, text=True, timeout=120).stdout


def digest(text):
    return hashlib.sha256(text.encode()).hexdigest()[:16]


def routes(text):
    return [[word.partition("@") for word in line.split()[1:]] for line in text.splitlines()]


def check_timeline(planned, driven):
    assert len(planned) == len(driven)
    stays = collections.defaultdict(list)
    for wanted, route in zip(planned, driven):
        assert [cell for cell, _, _ in wanted] == [cell for cell, _, _ in route]
        on_floor = [stop for stop in route if stop != ("out", "", "")]
        ticks = [int(tick) for _, _, tick in on_floor]
        ticks.append(float("inf") if on_floor == route else ticks[-1] + 1)
        for step, (cell, _, _) in enumerate(on_floor):
            assert ticks[step] < ticks[step + 1]
            # A shuttle has the cell from when it sets off for it until it has reached the next.
            stays[cell].append((ticks[step] - 1, ticks[step + 1]))

    for cell, spans in stays.items():
        spans.sort()
        for (_, end), (start, _) in zip(spans, spans[1:]):
            assert end <= start, f"two shuttles are in {cell} at tick {start}"


def check_jobs(timeline):
    """Returns how many jobs are overdue, if none had a stall before it."""
    overdue = 0
    for match in re.finditer(r"@(\d+)>(\d+)\+(\d+)<(\d+)(?= \S+?@(\d+)|\n)", timeline):
        arrival, ready, work, due, next_arrival = map(float, match.groups("inf"))
        end = max(arrival, ready) + work
        assert end < next_arrival, f"a shuttle left before the end of {match[0]}"
        overdue += end > due
    return overdue


def save(name, text):
    with open(name, "w") as file:
        file.write(text)
    return text


def check_one_signal_per_handoff(name):
    """With no swaps, there's one signal for each line of the graph but the last."""
    handoffs = shuttles("graph", name).count("\n") - 1
    assert shuttles("run", name, "--frost", "1", "--no-swaps").endswith(f" {handoffs:,} signals\n")


plan = save("plan", warehouse.plan(shuttles=1000, ticks=1000, side=180))

# The same routes with about 100,000 jobs, and with nearly all leaving by one of 256 lifts.
jobs = save("jobs", warehouse.with_jobs(plan, share=0.1))
lifts = save("lifts", warehouse.with_lifts(plan, spacing=12))


class Warehouse(unittest.TestCase):
    def test_each_handoff_is_signaled_once(self):
        check_one_signal_per_handoff("plan")

    def test_shuttles_keep_apart_through_many_swaps(self):
        assert shuttles("run", "plan", "--frost", "1").count(" goes before ") > 1000
        check_timeline(routes(plan), routes(shuttles("run", "plan", "--frost", "1", "--timeline")))

    def test_the_outputs_have_not_changed(self):
        # These are of what the program printed before it was tuned, in one piece each.
        assert digest(plan) == "703f29e775706405", "the generator has made another plan"
        assert digest(shuttles("graph", "plan")) == "91f85c3f152e53f1"
        reports = [shuttles("run", "plan", "--frost", percent) for percent in ("1", "5")]
        untraced = [re.sub(r"(?m)^ .*\n", "", report) for report in reports]
        assert list(map(digest, untraced)) == ["0998507b5e929c83", "7c778ae8b67c5b66"]

        # These take in the lines of the traces too, and only show that those haven't changed.
        assert list(map(digest, reports)) == ["83a470841d70af80", "8088cdd1f1818bd5"]

    def test_a_reader_that_leaves_early_ends_the_command_quietly(self):
        command, pipe = [os.environ["PROGRAM"], "graph", "plan"], subprocess.PIPE
        with subprocess.Popen(command, stdout=pipe, stderr=pipe) as graph:
            graph.stdout.close()
            assert graph.stderr.read() == b"" and graph.wait(timeout=120) == 141


class WithJobs(unittest.TestCase):
    def test_the_timeline_keeps_shuttles_apart_does_each_job_and_is_a_plan(self):
        timeline = save("timeline", shuttles("run", "jobs", "--frost", "1", "--timeline"))
        assert re.sub(r"@\d+", "", timeline) == re.sub(r"@\d+", "", jobs)
        check_timeline(routes(plan), routes(re.sub(r">\S+", "", timeline)))
        check_jobs(timeline)
        shuttles("graph", "timeline")

    def test_the_report_lists_and_counts_each_overdue_job(self):
        overdue = check_jobs(shuttles("run", "jobs", "--timeline"))
        report = shuttles("run", "jobs")
        assert report.count("'s job in ") == overdue > 1000
        assert report.endswith(f", {jobs.count('>'):,} jobs, {overdue:,} overdue\n")


class WithLifts(unittest.TestCase):
    def test_the_timeline_keeps_shuttles_apart_and_is_a_plan(self):
        assert lifts.count(" out\n") > 900
        timeline = save("timeline", shuttles("run", "lifts", "--frost", "1", "--timeline"))
        check_timeline(routes(lifts), routes(timeline))
        assert f"\n1,000 shuttles, {lifts.count('@'):,} moves, " in shuttles("graph", "timeline")

    def test_each_handoff_is_signaled_once(self):
        check_one_signal_per_handoff("lifts")


unittest.main()
