#!/usr/bin/env python3
# Runs the built program on a busy month, on a bridge so long that it's never empty, and on one
# where a truck has all but stopped.
import os
import pathlib
import re
import subprocess
import sys

sys.dont_write_bytecode = True
sys.path.insert(0, str(pathlib.Path(__file__).resolve().parent.parent / "demo"))
import servers


def run(traffic, span, port):
    line = f"position_m,knm_per_kn\n0,0\n{span / 2},{span / 4}\n{span},0\n"
    pathlib.Path("line.csv").write_text(line)
    command = [os.environ["PROGRAM"], "line.csv", "--from", "2026-03-02", "--before", "2027-03-02"]
    settings = servers.serve(traffic, port)
    return subprocess.check_output(command, env={**os.environ, **settings}, text=True, timeout=50)


def bounded_groups(traffic, span):
    """Returns each group's bound in kN·m and its trucks, for trucks of up to 50 m."""
    groups, present = [], []
    for id, (ms, kmh, _, weights) in enumerate(traffic.trucks):
        if traffic.is_faulty(ms):
            continue
        present = [(leaves, kg) for leaves, kg in present if leaves > ms]
        if not present:
            groups.append([0, set()])
        present.append((ms + (span + 50.001) * 3600 / kmh, sum(weights)))
        groups[-1][0] = max(groups[-1][0], sum(kg for _, kg in present) * 0.00980665 * span / 4)
        groups[-1][1].add(id)
    return groups


port = int(os.environ["PORT"])
month = servers.Traffic(count=150_000, mean_gap_s=18)
report = run(month, 30, port)
assert "Records: 150,000\n" in report, report

# Just the groups that reach the list are fetched. Its last effect is printed to the nearest 0.1.
last = float(re.search(r"^10\. ([\d,.]+)", report, re.M)[1].replace(",", ""))
fetched = set(month.fetched)
for bound, ids in bounded_groups(month, 30):
    if abs(bound - last) > 0.05:
        assert ids & fetched == (ids if bound > last else set()), (bound, last, ids)

# One crossing goes over five pages.
stream = servers.Traffic(count=5_000, mean_gap_s=2)
report = run(stream, 1000, port + 1)
assert "in a crossing of 5,000 trucks\n" in report and "\n2. " not in report, report

# One truck takes over a day to cross, and all the others pass it. Only a few are on at once.
passing = servers.Traffic(count=40_000, mean_gap_s=3)
passing.faults = []
passing.trucks[0] = (passing.times[0], 0.001, [0, 5.2], [6500, 11000])
report = run(passing, 40, port + 2)
assert "in a crossing of 40,000 trucks\n" in report, report
