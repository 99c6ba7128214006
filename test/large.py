#!/usr/bin/env python3
# Runs the built program on a busy month, on a bridge so long that it's never empty, and on one
# where a truck has all but stopped.
import os
import pathlib
import re
import subprocess
import sys

sys.dont_write_bytecode = True
sys.path.insert(0, str(pathlib.Path(__file__).resolve().parent.parent / "demo"))
import servers


def run(traffic, span, port, start="2026-03-02", end="2027-03-02"):
    line = f"position_m,knm_per_kn\n0,0\n{span / 2},{span / 4}\n{span},0\n"
    pathlib.Path("line.csv").write_text(line)
    command = [os.environ["PROGRAM"], "line.csv", "--from", start, "--before", end]
    settings = servers.serve(traffic, port)
    return subprocess.check_output(command, env={**os.environ, **settings}, text=True, timeout=50)


def bounded_groups(traffic, span):
    """Returns each group's bound in kN·m and its trucks, for trucks of up to 50 m."""
    groups, present = [], []
    for id, (ms, kmh, _, weights) in enumerate(traffic.trucks):
        if traffic.is_faulty(ms):
            continue
        present = [(leaves, kg) for leaves, kg in present if leaves > ms]
        if not present:
            groups.append([0, set()])
        present.append((ms + (span + 50.001) * 3600 / kmh, sum(weights)))
        groups[-1][0] = max(groups[-1][0], sum(kg for _, kg in present) * 0.00980665 * span / 4)
        groups[-1][1].add(id)
    return groups


port = int(os.environ["PORT"])
month = servers.Traffic(count=150_000, mean_gap_s=18)
report = run(month, 30, port)
assert "Records: 150,000\n" in report, report

# Just the groups that reach the list are fetched. Its last effect is printed to the nearest 0.1.
last = float(re.search(r"^10\. ([\d,.]+)", report, re.M)[1].replace(",", ""))
fetched = set(month.fetched)
for bound, ids in bounded_groups(month, 30):
    if abs(bound - last) > 0.05:
        assert ids & fetched == (ids if bound > last else set()), (bound, last, ids)

# One crossing goes over five pages.
stream = servers.Traffic(count=5_000, mean_gap_s=2)
report = run(stream, 1000, port + 1)
assert "in a crossing of 5,000 trucks\n" in report and "\n2. " not in report, report

# A minute of that stream is joined by the trucks of an hour on each side, and has a warning of more.
minute = 80 * 60_000
report = run(stream, 1000, port + 2, servers.stamp(minute), servers.stamp(minute + 60_000))
inside = sum(minute <= ms < minute + 60_000 for ms in stream.times)
read = sum(minute - servers.HOUR_MS <= ms < minute + 60_000 + servers.HOUR_MS for ms in stream.times)
assert f"Records: {inside}\n" in report and f"axles: {inside} trucks in 1 group\n" in report, report
assert (
    f"in a crossing of {read:,} trucks\n"
    "   Warning: a truck from outside these dates may have been on the bridge too.\n"
    f"   Note: {read - inside:,} of its trucks came from outside these dates.\n"
) in report, report

# One truck takes over a day to cross, and all the others pass it. Only a few are on at once.
passing = servers.Traffic(count=40_000, mean_gap_s=3)
passing.faults = []
passing.trucks[0] = (passing.times[0], 0.001, [0, 5.2], [6500, 11000])
report = run(passing, 40, port + 3)
assert "in a crossing of 40,000 trucks\n" in report, report
