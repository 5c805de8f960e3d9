"""Makes plans in which a whole fleet shares one way: python3 bottlenecks.py SHAPE SIZES > plan"""
import random
import sys


def dock(shuttles, rounds, job="+3", order=list):
    """Each shuttle drives from its bay down a lane, loads at the dock, and comes back by another.

    One is out at a time, and `order` deals out the places in each round.
    """
    places = [order(range(1, shuttles + 1)) for _ in range(rounds)]
    lines = []
    for bay in range(1, shuttles + 1):
        words = [f"s{bay}:", f"{bay},1"]
        for turn in range(rounds):
            way = [f"{x},0" for x in range(bay, -1, -1)] + [f"{x},-1" for x in range(bay + 1)]
            way[0] += f"@{(turn * shuttles + places[turn][bay - 1]) * (2 * shuttles + 9)}"
            way[bay] += job
            words += way + [f"{bay},0", f"{bay},1"]
        lines.append(words)
    return text_of(lines)


def aisle(shuttles, trips, order=list):
    """Each shuttle has a bay at both ends of a one-lane aisle, and goes back and forth."""
    places = [order(range(shuttles)) for _ in range(trips)]
    lines = []
    for bay in range(shuttles):
        words = [f"s{bay}:", f"{-bay},1"]
        for trip in range(trips):
            xs = range(-bay, 101 + bay)[:: -1 if trip % 2 else 1]
            way = [f"{x},0" for x in xs] + [f"{xs[-1]},1"]
            way[0] += f"@{(trip * shuttles + places[trip][bay]) * (2 * shuttles + 102) + 1}"
            words += way
        lines.append(words)
    return text_of(lines)


def lift(shuttles):
    """Each shuttle drives along its aisle, and then down a corridor to the one lift."""
    cells = [(x, y) for x in range(1, 181) for y in range(0, 180, 3)]
    lines = []
    for shuttle, (x, y) in enumerate(sorted(random.Random(1).sample(cells, shuttles), key=sum)):
        way = [f"{i},{y}" for i in range(x, 0, -1)] + [f"0,{j}" for j in range(y, -1, -1)]
        way[1] += f"@{shuttle + 1}"
        lines.append([f"s{shuttle}:", *way, "out"])
    return text_of(lines)


def text_of(lines):
    return "".join(" ".join(words) + "\n" for words in lines)


if __name__ == "__main__":
    shape = {"dock": dock, "aisle": aisle, "lift": lift}[sys.argv[1]]
    sys.stdout.write(shape(*map(int, sys.argv[2:])))
