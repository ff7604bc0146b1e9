"""Writes a national table's load, ten daily batches and ten million dialed numbers to a folder."""
import itertools
import os
import random
import sys

rng = random.Random(1)
areas = [f"1{code}" for code in rng.sample(range(200, 1000), 300)]
exchanges = [f"{area}{office}" for area in areas for office in rng.sample(range(200, 1000), 500)]
blocks = rng.sample([f"{exchange}{digit}" for exchange in exchanges for digit in range(10)], 300_000)
busy = rng.sample(exchanges, 5_000)
names = [f"Carrier{n}" for n in rng.sample(range(1_500), 1_500)]
shares = list(itertools.accumulate(1 / rank**1.3 for rank in range(1, 1_501)))


def number():
    return f"{rng.choice(busy if rng.random() < 0.7 else exchanges)}{rng.randrange(10_000):04}"


def add(prefix):
    return f"add {prefix} {rng.choices(names, cum_weights=shares)[0]}"


def save(name, lines):
    with open(os.path.join(sys.argv[1], name), "w") as file:
        file.writelines(f"{line}\n" for line in lines)


def daily_change():
    kind = rng.random()
    at = rng.randrange(len(transferred))
    if kind < 0.4:
        transferred.append(number())
        return add(transferred[-1])
    if kind < 0.7:
        return add(transferred[at])
    transferred[at], transferred[-1] = transferred[-1], transferred[at]
    return f"remove {transferred.pop()}"


distinct = {}
while len(distinct) < 5_000_000:
    distinct[number()] = None
transferred = list(distinct)
prefixes = areas + exchanges + blocks + transferred
rng.shuffle(prefixes)
save("load", map(add, prefixes))
for day in range(10):
    save(f"day{day}", (daily_change() for _ in range(100_000)))
save("dialed", (number() for _ in range(10_000_000)))
