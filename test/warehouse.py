"""Makes plans for the scripts: python3 warehouse.py SHUTTLES TICKS SIDE > plan"""
import random
import sys


def plan(shuttles, ticks, side, seed=1):
    """Shuttles wander a square store, along one-way aisles that cross at every third cell."""
    rng = random.Random(seed)
    side = side // 6 * 6 + 4  # so that the outer aisles form a ring
    aisles = {(x, y) for x in range(side) for y in range(side) if x % 3 == 0 or y % 3 == 0}
    exits = {}
    for x, y in aisles:
        ways = [(x + (1 if y % 6 == 0 else -1), y), (x, y + (-1 if x % 6 == 0 else 1))]
        exits[x, y] = [cell for cell in ways if cell in aisles]

    at = rng.sample(sorted(aisles), shuttles)
    taken = set(at)
    lines = [[f"s{shuttle}: {x},{y}"] for shuttle, (x, y) in enumerate(at)]
    for tick in range(1, ticks + 1):
        for shuttle, cell in enumerate(at):
            free = [way for way in exits[cell] if way not in taken]
            if free:
                at[shuttle] = x, y = rng.choice(free)
                taken.remove(cell)
                taken.add((x, y))
                lines[shuttle].append(f"{x},{y}@{tick}")

    return "".join(" ".join(line) + "\n" for line in lines)


def with_jobs(text, share, seed=1):
    """Gives that share of a plan's visits a job, and spreads its ticks out to make room."""
    rng = random.Random(seed)

    def marked(word):
        cell, _, tick = word.partition("@")
        tick = 8 * int(tick or 0)
        if rng.random() >= share:
            return f"{cell}@{tick}"
        return f"{cell}@{tick}>{rng.randint(0, tick // 4)}+{rng.randint(0, 7)}<{tick // 4}"

    lines = (line.split() for line in text.splitlines())
    return "".join(" ".join([name, *map(marked, words)]) + "\n" for name, *words in lines)


def with_lifts(text, spacing):
    """Has each shuttle leave by the last lift that it comes to, if any."""

    def is_lift(word):
        return all(int(number) % spacing == 0 for number in word.partition("@")[0].split(","))

    def cut(words):
        end = next((end for end in range(len(words), 0, -1) if is_lift(words[end - 1])), None)
        return [*words[:end], "out"] if end else words

    lines = (line.split() for line in text.splitlines())
    return "".join(" ".join([name, *cut(words)]) + "\n" for name, *words in lines)


if __name__ == "__main__":
    sys.stdout.write(plan(*map(int, sys.argv[1:])))
