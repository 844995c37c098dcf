#!/usr/bin/env python3
"""Runs five million blocks through the built program, and checks every printed figure.

The reference here uses Python's exact fractions. A sample of blocks is repeated to make up the
number, so that the reference only has to add up the sample.
"""
import itertools
import os
import random
import subprocess
import time
from fractions import Fraction

SAMPLE_SIZE = 20_011
REPEATS = 250
LEVELS = range(39, -1, -1)
CUTOFFS = range(8000, 24001, 1000)  # the default ones, in parts per million
STOCKPILE = 10_000
HEADER = "x,y,level,rock,wet_kg,moisture,ni,fe,sio2,mgo,al2o3\n"


def random_block(rng):
    """Returns (level, wet kg, moisture, five grades), with the shares in parts per million."""
    impurities = [rng.randrange(1, 2500) * 100 for _ in range(4)]
    wet_kg = rng.choice([rng.randrange(900_000, 1_300_000), rng.randrange(2**32)])
    moisture = rng.randrange(200_000, 450_000)
    return (rng.choice(LEVELS), wet_kg, moisture, rng.randrange(300, 2800) * 10, *impurities)


def line(rng, block):
    shares = ",".join(f"{ppm / 10_000:g}" for ppm in block[2:])
    rock = rng.choices(["LIM", "SAP", '"SAP, rocky"'], [50, 49, 1])[0]
    return f"{rng.randrange(9000)}.5,{rng.randrange(9000)}.5,{block[0]},{rock},{block[1]},{shares}\n"


def regular_line(block):
    """Spells a block with fixed decimals, so that nearly every light one has a known shape."""
    shares = ",".join(f"{ppm / 10_000:.4f}" for ppm in block[2:])
    return f"412345.5,9712345.5,{block[0]},LIM,{block[1]},{shares}\r\n"


def fixed(value, places):
    whole, part = divmod(int(value * 10**places + Fraction(1, 2)), 10**places)
    return f"{whole}.{part:0{places}}" if places else str(whole)


def adding_up(ore, stockpile, waste):
    """Rounds the ore, the ore plus stockpile, and the total, and takes their differences."""
    first, second, third = (int(fixed(t, 0)) for t in itertools.accumulate((ore, stockpile, waste)))
    return first, second - first, third - second


def tonnes(blocks):
    return Fraction(sum(block[1] for block in blocks) * REPEATS, 1000)


def row(blocks, cutoff, places=3):
    ore = [block for block in blocks if block[3] >= cutoff]
    stockpile = [block for block in blocks if STOCKPILE <= block[3] < cutoff]
    waste = [block for block in blocks if block[3] < min(cutoff, STOCKPILE)]
    dry_mg = [block[1] * (10**6 - block[2]) * REPEATS for block in ore]
    dry = Fraction(sum(dry_mg), 10**9)
    ni, fe, sio2, mgo, al2o3 = (
        Fraction(sum(mg * block[i] for mg, block in zip(dry_mg, ore)), 10**15) for i in range(3, 8)
    )
    wet = (tonnes(ore), tonnes(stockpile), tonnes(waste))
    return [
        fixed(Fraction(cutoff, 10_000), 2),
        *(fixed(mass, places) for mass in (*(wet if places else adding_up(*wet)), dry, ni)),
        fixed(100 - 100 * dry / tonnes(ore), 2),
        fixed(100 * ni / dry, 3),
        *(fixed(100 * impurity / dry, 2) for impurity in (fe, sio2, mgo, al2o3)),
        fixed(sio2 / mgo, 2),
    ]


def run(arguments, text):
    start = time.monotonic()
    done = subprocess.run([os.environ["PROGRAM"], *arguments], input=text, capture_output=True)
    print(f"{arguments[0]}: {time.monotonic() - start:.2f} s")
    return done.returncode, done.stdout.decode(), done.stderr.decode()


def sections(output):
    """Returns each table's title and its rows, without the headings."""
    tables = [section.splitlines() for section in output.split("\n\n")[1:]]
    return [(table[0], [each.split() for each in table[2:]]) for table in tables]


rng = random.Random(1)
sample = [random_block(rng) for _ in range(SAMPLE_SIZE)]
text = HEADER.encode() + "".join(line(rng, block) for block in sample).encode() * REPEATS

code, output, errors = run(["curves", "-"], text)
assert (code, errors) == (0, ""), errors
parts = [(f"Level {level}", [b for b in sample if b[0] == level]) for level in LEVELS]
for found, (name, blocks) in zip(sections(output), parts + [("Whole pit", sample)], strict=True):
    expected = (f"{name}: {fixed(tonnes(blocks), 3)} t", [row(blocks, c) for c in CUTOFFS])
    assert found == expected, (found, expected)

# The cores read a file side by side, which they can't do with a pipe.
with open("blocks.csv", "wb") as file:
    file.write(text)
assert run(["curves", "blocks.csv"], b"") == (0, output, "")

code, whole, errors = run(["curves", "blocks.csv", "--whole-tonnes"], b"")
assert (code, errors) == (0, ""), errors
for found, (name, blocks) in zip(sections(whole), parts + [("Whole pit", sample)], strict=True):
    expected = (f"{name}: {fixed(tonnes(blocks), 0)} t", [row(blocks, c, 0) for c in CUTOFFS])
    assert found == expected, (found, expected)

by_level = sorted(sample, key=lambda block: block[0])
with open("regular.csv", "wb") as file:
    file.write(HEADER.encode())
    for at in range(0, SAMPLE_SIZE, 100):
        file.write("".join(map(regular_line, by_level[at : at + 100])).encode() * REPEATS)
assert run(["curves", "regular.csv"], b"") == (0, output, "")

# Nickel is spread evenly up to 2.8%, so ore averages 2.1% at a cutoff of 1.4%, and 2.15% at 1.5%.
with open("periods.csv", "w") as periods:
    periods.write("period,from_level,to_level,min_ni\nQ1,39,20,2.125\nQ2,19,0,2.9\n")
code, output, errors = run(["plan", "-", "periods.csv"], text)
assert (code, errors) == (1, ""), errors
first, second = sections(output)
assert first[1] == [row([block for block in sample if block[0] >= 20], 15_000)], first
assert second[0].endswith("NO WORKABLE CUTOFF"), second

code, output, errors = run(["curves", "-"], text + b"1,2,3\n")
assert (code, output) == (2, "") and f"line {SAMPLE_SIZE * REPEATS + 2}:" in errors, errors

with open("blocks.csv", "ab") as file:
    file.write(b"1,2,3\n")
assert run(["curves", "blocks.csv"], b"") == (2, "", errors.replace("standard input", "blocks.csv"))
