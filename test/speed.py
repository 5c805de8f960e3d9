#!/usr/bin/env python3
"""Checks that a run takes seconds when a whole fleet shares a dock, an aisle or a lift."""
import hashlib
import os
import random
import resource
import subprocess
import sys

sys.dont_write_bytecode = True
from bottlenecks import aisle, dock, lift

SECONDS = 10  # of the processors' time, which a busy machine changes less than the clock's
failures = []


def check(title, plan, options, digest=None):
    done = subprocess.run(
        [os.environ["PROGRAM"], "run", "-", *options.split()],
        input=plan.encode(),
        stdout=subprocess.PIPE,
        preexec_fn=lambda: resource.setrlimit(resource.RLIMIT_CPU, (SECONDS, SECONDS)),
        timeout=120,
    )
    if done.returncode != 0:
        failures.append(f"{title}, {options}: no answer in {SECONDS} s (code {done.returncode})")
    elif digest and not hashlib.sha256(done.stdout).hexdigest().startswith(digest):
        failures.append(f"{title}, {options}: the output has changed")


# The digests are of what the program printed when its supervisor took no shortcuts.
check("dock 200 10", dock(200, 10), "--frost 5", "d782a4503657b0d7")
check("dock 200 2", dock(200, 2), "--frost 5", "e10cf5f9bd34df50")
check("dock 300 10", dock(300, 10), "--frost 5", "6305a2c685e93fca")
check("aisle 200 16", aisle(200, 16), "--frost 1 --longest 1000", "65c6a4442a58c174")
check("aisle 10 800", aisle(10, 800), "--frost 1 --longest 1000", "f8d6e92f06ee527f")
check("lift 1500", lift(1500), "--frost 5 --longest 200", "421a00b527d90e68")
check("lift 5000", lift(5000), "--frost 5 --longest 200 --timeline", "824cb48cce794988")

check("dock 600 3", dock(600, 3), "--frost 1 --longest 1000 --timeline")

# Others like them: each shape in each order, with a drawn size and drawn frost.
rng = random.Random(1)
orders = {
    "nearest first": list,
    "farthest first": lambda places: places[::-1],
    "in any order": lambda places: rng.sample(places, len(places)),
}


def check_in_any_frost(title, plan):
    for longest in (20, rng.randint(100, 1000)):
        frost = f"--frost {rng.choice([1, 5, 20])} --longest {longest} --seed {rng.randrange(100)}"
        check(title, plan, f"{frost} --patience {rng.choice([0, 2, 10])} --timeline")


for name, order in orders.items():
    for job in ("+3", ""):
        shuttles = rng.randint(100, 200)
        rounds = 200_000 // shuttles**2
        title = f"dock {shuttles} {rounds}, {name}, job {job or 'none'}"
        check_in_any_frost(title, dock(shuttles, rounds, job, order))

    for shuttles in (rng.randint(5, 30), rng.randint(30, 200)):
        trips = 600_000 // (shuttles * (shuttles + 100))
        check_in_any_frost(f"aisle {shuttles} {trips}, {name}", aisle(shuttles, trips, order))

for shuttles in rng.sample(range(2000, 5000), 2):
    check_in_any_frost(f"lift {shuttles}", lift(shuttles))

sys.exit("\n".join(failures) or 0)
