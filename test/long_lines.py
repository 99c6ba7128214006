#!/usr/bin/env python3
# Runs the built program on long bridges whose lines have thousands of rows.
import math
import os
import pathlib
import sys

sys.dont_write_bytecode = True
sys.path.insert(0, str(pathlib.Path(__file__).resolve().parent.parent / "demo"))
import servers
import timing

port = int(os.environ["PORT"])

# A day on a curve of 300 m, with a row every 0.1 m.
day = servers.Traffic(count=15_000, mean_gap_s=6)
curve = timing.table((i / 10, 60 * math.sin(math.pi * i / 3000)) for i in range(3001))
report, _ = timing.run(servers.serve(day, port), curve, "--before 2026-03-03", cpu_limit_s=10)
assert "\n1. 125,972.7 kN·m at 2026-03-02T15:19:46.323549Z, in a crossing of 16 trucks\n" in report, report
assert len(day.fetched) == 7_080

# A week on a span of 1,000 m, with a row every meter.
week = servers.Traffic(count=100_000, mean_gap_s=6)
span = timing.table((x, min(x, 1000 - x) / 2) for x in range(1001))
report, _ = timing.run(servers.serve(week, port + 1), span, "--before 2026-03-09", cpu_limit_s=40)
assert "\n1. 813,535.8 kN·m at 2026-03-03T08:05:17.594242Z, in a crossing of 6,185 trucks\n" in report, report
assert len(week.fetched) == 97_803
