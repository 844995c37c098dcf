#!/usr/bin/env python3
"""Plans twenty million blocks with --reclaim, and checks the whole output and the time it takes.

There are 60 levels, 201 candidates and twelve periods, of which half fail. The reference here uses
exact arithmetic. A sample of blocks is repeated, so that it only has to add up the sample.
"""
import math
import os
import random
import subprocess
import time
from bisect import bisect_right
from fractions import Fraction
from itertools import accumulate
from subprocess import PIPE

SAMPLE_SIZE = 40_000
REPEATS = 500
CUTOFFS = range(10_000, 30_001, 100)  # in parts per million
STOCKPILE = 9000
BANDS = [0, STOCKPILE, *CUTOFFS]
HEADER = b"level,wet_kg,moisture,ni,fe,sio2,mgo,al2o3\n"
GRADE_HEADINGS = ["Ni t", "H2O %", "Ni %", "Fe %", "SiO2 %", "MgO %", "Al2O3 %", "SiO2/MgO"]
NOTHING = (0,) * 7
MAX_SECONDS = 20  # It takes about 2 s. The rest is for a slow or busy machine.

# A period is its name, its levels, its least dry tonnes and its least nickel in parts per million.
PERIODS = [
    ("A", range(50, 60), 100_000_000, 28_000),
    ("B", range(40, 50), 100_000_000, 29_000),
    ("C", range(30, 40), 900_000_000, 26_000),
    ("D", range(20, 30), 10**12, 0),
    ("E", range(10, 20), 2_000_000_000, 22_000),
    ("F", range(8, 10), 1, 40_000),
    ("G", range(6, 8), 700_000_000, 29_000),
    ("H", None, 500_000_000, 15_000),
    ("I", None, 500_000_000, 29_000),
    ("J", range(4, 6), 3_000_000_000, 28_000),
    ("K", range(2, 4), 0, 31_000),
    ("L", range(0, 2), 1_500_000_000, 18_000),
]


def random_block(rng):
    """Returns (level, wet kg, moisture, five grades), with the shares in parts per million."""
    impurities = [rng.randrange(1000, 4000) * 100 for _ in range(4)]
    wet_kg, moisture = rng.randrange(900_000, 1_300_000), rng.randrange(200_000, 450_000)
    return (rng.randrange(60), wet_kg, moisture, rng.randrange(500, 3050) * 10, *impurities)


def rows_of(blocks):
    lines = (f"{b[0]},{b[1]}," + ",".join(f"{ppm / 10_000:.4f}" for ppm in b[2:]) for b in blocks)
    return ("\n".join(lines) + "\n").encode()


def plus(first, second):
    return tuple(a + b for a, b in zip(first, second))


def total(parts):
    return tuple(map(sum, zip(NOTHING, *parts)))


def pools(blocks, repeats):
    """Returns each band and level's wet kg, dry mg, and the ng of each assay."""
    found = {}
    for level, wet_kg, moisture, *grades in blocks:
        key = (BANDS[bisect_right(BANDS, grades[0]) - 1], level)
        dry_mg = wet_kg * (10**6 - moisture) * repeats
        masses = (wet_kg * repeats, dry_mg, *(dry_mg * grade for grade in grades))
        found[key] = plus(found.get(key, NOTHING), masses)
    return found


def fixed(part, whole, places, bias=Fraction(1, 2)):
    ones, rest = divmod(math.floor(Fraction(part, whole) * 10**places + bias), 10**places)
    return f"{ones}.{rest:0{places}}"


def wet(kg):
    return fixed(kg, 1000, 3)


def figures(totals):
    wet_kg, dry_mg, ni, *impurities = totals
    return [
        fixed(dry_mg, 10**9, 3),
        fixed(ni, 10**15, 3),
        fixed(wet_kg * 10**6 - dry_mg, wet_kg * 10**4, 2),
        fixed(ni, dry_mg * 10**4, 3),
        *(fixed(mass, dry_mg * 10**4, 2) for mass in impurities),
        fixed(impurities[1], impurities[2], 2),
    ]


def table(*rows):
    widths = [max(map(len, column)) for column in zip(*rows)]
    return ["  ".join(map(str.rjust, row, widths)) for row in rows]


def failure(ores, fronts, min_dry_t, min_ni, is_mining):
    """Returns the table of an unworkable period."""
    rows, reasons = [["cutoff %", "lots"]], ["why not"]
    for cutoff in CUTOFFS if is_mining else CUTOFFS[:1]:
        needed = max(min_dry_t * 10**9, 1) - ores[cutoff][1]
        count = next((n for n, front in enumerate(fronts) if front[1] >= needed), len(fronts) - 1)
        _, dry_mg, ni, *_ = plus(ores[cutoff], fronts[count])
        broken = []
        if dry_mg < min_dry_t * 10**9:
            broken.append(f"dry_t {fixed(dry_mg, 10**9, 3, bias=0)} < {min_dry_t}")
        if ni < min_ni * dry_mg:
            broken.append(f"ni {fixed(ni, dry_mg * 10**4, 3, bias=0)} < {min_ni / 10_000:g}")
        rows.append([fixed(cutoff, 10_000, 2) if is_mining else "-", str(count)])
        reasons.append("; ".join(broken))
    return [f"{row}  {reason}" for row, reason in zip(table(*rows), reasons)]


def choose(ores, fronts, min_dry_t, min_ni):
    """Returns the fewest lots and the lowest cutoff that work, or None."""
    least_mg = max(min_dry_t * 10**9, 1)
    spare = [(cutoff, ore[1], ore[2] - min_ni * ore[1]) for cutoff, ore in ores.items()]
    for count, front in enumerate(fronts):
        short_mg, short_ng = least_mg - front[1], min_ni * front[1] - front[2]
        for cutoff, dry_mg, spare_ng in spare:
            if dry_mg >= short_mg and spare_ng >= short_ng:
                return count, cutoff


def reference(pit, opening):
    lines = ["Ore, stockpile and waste are in wet tonnes. Stockpile has at least 0.9% Ni."]
    queue = [(band, -1, level, totals) for (band, level), totals in opening.items()]
    for age, (name, levels, min_dry_t, min_ni) in enumerate(PERIODS):
        queue.sort(key=lambda lot: (-lot[0], lot[1], -lot[2]))
        fronts = list(accumulate((lot[3] for lot in queue), plus, initial=NOTHING))
        mined = [(b, age, level, each) for (b, level), each in pit.items() if level in (levels or [])]
        ores = {cutoff: total(lot[3] for lot in mined if lot[0] >= cutoff) for cutoff in CUTOFFS}
        mined_kg = sum(lot[3][0] for lot in mined)
        where = f"levels {levels[-1]} to {levels[0]}, {wet(mined_kg)} t" if levels else "no mining"
        count, added_kg = 0, 0
        lines.append("")
        if choice := choose(ores, fronts, min_dry_t, min_ni):
            count, cutoff = choice
            ore, added = ores[cutoff], [lot for lot in mined if STOCKPILE <= lot[0] < cutoff]
            added_kg = sum(lot[3][0] for lot in added)
            if levels:
                lines.append(f"{name} ({where}): cutoff {fixed(cutoff, 10_000, 2)}% Ni")
                masses = map(wet, [ore[0], added_kg, mined_kg - ore[0] - added_kg])
                lines += table(
                    ["cutoff %", "ore t", "stockpile t", "waste t", "dry ore t", *GRADE_HEADINGS],
                    [fixed(cutoff, 10_000, 2), *masses, *figures(ore)],
                )
            else:
                lines.append(f"{name} ({where}): stockpile only")
            for band, at, level, totals in queue[:count]:
                source, start = "opening" if at < 0 else PERIODS[at][0], fixed(band, 10_000, 2)
                lines.append(f"Reclaim {source} level {level} from {start}% Ni: {wet(totals[0])} t")
            if count > 0:
                feed = plus(ore, fronts[count])
                headings = ["feed t", "dry feed t", *GRADE_HEADINGS]
                lines += table(headings, [wet(feed[0]), *figures(feed)])
            queue = queue[count:] + added
        else:
            lines.append(f"{name} ({where}): NO WORKABLE CUTOFF")
            lines += failure(ores, fronts, min_dry_t, min_ni, levels is not None)
        left = total(lot[3] for lot in queue)
        lines.append(
            f"Stockpile: {wet(fronts[-1][0])} + {wet(added_kg)} added - {wet(fronts[count][0])}"
            f" reclaimed = {wet(left[0])} t at {fixed(left[2], left[1] * 10**4, 3)}% Ni"
        )
    return lines


rng = random.Random(1)
sample, opening = ([random_block(rng) for _ in range(SAMPLE_SIZE)] for _ in range(2))
with open("opening.csv", "wb") as file:
    file.write(HEADER + rows_of(opening))

# Every feed meets the first limits. They're there to make it slow to find the one that's broken.
loose = [f"max_{name}" for name in "moisture ni fe sio2 mgo al2o3 sio2_mgo".split()]
with open("periods.csv", "w") as file:
    file.write(f"period,from_level,to_level,{','.join(loose)},min_dry_t,min_ni\n")
    for name, levels, min_dry_t, min_ni in PERIODS:
        ends = f"{levels[0]},{levels[-1]}" if levels else ","
        file.write(f"{name},{ends},{'99,' * len(loose)}{min_dry_t},{min_ni / 10_000:g}\n")

# The blocks go through a pipe, since a file of them would take a gigabyte.
arguments = "plan - periods.csv --cutoffs 1:3:0.01 --stockpile 0.9 --reclaim --opening opening.csv"
pieces = [HEADER] + [rows_of(sample)] * REPEATS
start = time.monotonic()
with subprocess.Popen([os.environ["PROGRAM"], *arguments.split()], stdin=PIPE, stdout=PIPE) as run:
    run.stdin.writelines(pieces)
    output = run.communicate()[0].decode()
seconds = time.monotonic() - start
print(f"plan --reclaim: {seconds:.2f} s")

expected = reference(pools(sample, REPEATS), pools(opening, 1))
for found, line in zip(output.splitlines(), expected, strict=True):
    assert found == line, (found, line)
assert run.returncode == 1
assert output.count("NO WORKABLE CUTOFF") == 6
assert seconds < MAX_SECONDS
