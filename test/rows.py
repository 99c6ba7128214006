#!/usr/bin/env python3
# Draws lines and traffic of several kinds, and checks that a run with 4,000 rows costs little more
# than one with 20 rows of the same line.
import math
import os
import pathlib
import random
import sys

sys.dont_write_bytecode = True
sys.path.insert(0, str(pathlib.Path(__file__).resolve().parent.parent / "demo"))
import servers
import timing

rng = random.Random(1)

# Each gives the value at a part of the length, from 0 to 1.
SHAPES = {
    "straight": lambda x: min(3 * x, 1.5 * (1 - x)),
    "curved": lambda x: math.sin(math.pi * x),
    "five spans": lambda x: math.sin(5 * math.pi * x) * (1 - abs(x - 0.5)),
    "a jump at the end": lambda x: -x,
    "a jump in the middle": lambda x: x if x < 0.4 else x - 1,
    "a flat top": lambda x: min(1, 5 * x, 5 * (1 - x)),
    "flat all along": lambda x: 1,
    "measured": lambda x: math.sin(math.pi * x) + rng.gauss(0, 0.002),
}

busy = servers.Traffic(count=1_000, mean_gap_s=3)
quiet = servers.Traffic(count=1_000, mean_gap_s=25)

# Trucks that are all alike and evenly spaced bend the beam about as much all the time, so far fewer
# of their moments can be ruled out.
convoy = servers.Traffic(count=1_000, mean_gap_s=3)
convoy.times = [4_000 * id for id in range(1_000)]
convoy.trucks = [(ms, 80, *servers.LAYOUTS[2]) for ms in convoy.times]

for index, (traffic, factor) in enumerate([(busy, 10), (quiet, 10), (convoy, 100)]):
    settings = servers.serve(traffic, int(os.environ["PORT"]) + index)
    for name, shape in SHAPES.items():
        length, share = rng.randint(500, 1500), rng.uniform(-1, 1)
        options = "--before 2026-03-03 --top 1000" + rng.choice(["", " --lanes 1:up,2:down,3:up"])
        seconds = []
        for count in (20, 4_000):
            values = [100 * shape(i / count) for i in range(count + 1)]
            rows = ((length * i / count, y, y, share * y, y / 2) for i, y in enumerate(values))
            line = timing.table(rows, "position_m,knm_per_kn,lane_1,lane_2,lane_3")
            seconds.append(timing.run(settings, line, options, cpu_limit_s=30)[1])

        # Trying every row would take 200 times as long.
        assert seconds[1] <= factor * seconds[0] + 2, (index, name, options, seconds)
