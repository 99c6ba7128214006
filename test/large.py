#!/usr/bin/env python3
# Runs the built program on a busy month in one lane, in a hundred and from distant scales, on a
# bridge so long that it's never empty, and on one where a truck has all but stopped.
import os
import pathlib
import re
import subprocess
import sys

sys.dont_write_bytecode = True
sys.path.insert(0, str(pathlib.Path(__file__).resolve().parent.parent / "demo"))
import servers


def run(traffic, span, port, start="2026-03-02", end="2027-03-02", shares=None, scales=None):
    """`shares` has the part of its load that each lane gives the beam. Any other lane is off."""
    line = f"position_m,knm_per_kn\n0,0\n{span / 2},{span / 4}\n{span},0\n"
    command = [os.environ["PROGRAM"], "line.csv", "--from", start, "--before", end]
    if scales is not None:
        command += ["--scales-at", str(scales)]
    if shares:
        courses = (f"{lane}:{['up', 'down'][lane % 2] if lane in shares else 'off'}" for lane in range(100))
        command += ["--lanes", ",".join(courses)]
        line = "position_m," + ",".join(f"lane_{lane}" for lane in shares) + "\n"
        for x in range(span + 1):
            line += f"{x}," + ",".join(f"{share * min(x, span - x) / 2:.6f}" for share in shares.values()) + "\n"
    pathlib.Path("line.csv").write_text(line)
    settings = servers.serve(traffic, port)
    return subprocess.check_output(command, env={**os.environ, **settings}, text=True, timeout=50)


def arrival(traffic, id, span, scales):
    """Returns when the truck comes onto the bridge, in ms. With `scales`, odd lanes go down it."""
    ms, kmh, _, _ = traffic.trucks[id]
    if scales is None:
        return ms
    return ms + (scales - span if traffic.lanes[id] % 2 else -scales) * 3600 / kmh


def bounded_groups(traffic, span, shares, scales):
    """Returns each group's bound in kN·m and its trucks, for trucks of up to 50 m."""
    groups, present = [], []
    for ms, id in sorted((arrival(traffic, id, span, scales), id) for id in range(len(traffic.trucks))):
        recorded, kmh, _, weights = traffic.trucks[id]
        if traffic.is_faulty(recorded) or traffic.lanes[id] not in shares:
            continue
        present = [(leaves, kg) for leaves, kg in present if leaves > ms]
        if not present:
            groups.append([0, set()])
        present.append((ms + (span + 50.001) * 3600 / kmh, sum(weights) * abs(shares[traffic.lanes[id]])))
        groups[-1][0] = max(groups[-1][0], sum(kg for _, kg in present) * 0.00980665 * span / 4)
        groups[-1][1].add(id)
    return groups


def check_fetches(traffic, report, shares, scales=None):
    """Just the groups that reach the list are fetched. Its last effect is printed to the nearest 0.1."""
    last = float(re.search(r"^10\. -?([\d,.]+)", report, re.M)[1].replace(",", ""))
    fetched = set(traffic.fetched)
    for bound, ids in bounded_groups(traffic, 30, shares, scales):
        if abs(bound - last) > 0.05:
            assert ids & fetched == (ids if bound > last else set()), (bound, last, ids)


port = int(os.environ["PORT"])
month = servers.Traffic(count=150_000, mean_gap_s=18)
report = run(month, 30, port)
assert "Records: 150,000\n" in report, report
check_fetches(month, report, {lane: 1 for lane in month.lanes})

# The same month in every lane that there can be, of which ten are off.
month.fetched, month.lanes = [], [id * 37 % 100 for id in range(150_000)]
shares = {lane: (lane - 30) / 100 for lane in range(10, 100)}
report = run(month, 30, port + 4, shares=shares)
assert "Records: 150,000\n" in report, report
check_fetches(month, report, shares)
assert all(month.lanes[id] in shares for id in month.fetched)

# And with the scales as far away as they can be, so that the trucks change their order.
month.fetched = []
report = run(month, 30, port + 5, shares=shares, scales=1030)
assert "Records: 150,000\n" in report, report
check_fetches(month, report, shares, scales=1030)

# One crossing goes over five pages.
stream = servers.Traffic(count=5_000, mean_gap_s=2)
report = run(stream, 1000, port + 1)
assert "in a crossing of 5,000 trucks\n" in report and "\n2. " not in report, report

# A minute of that stream is joined by the trucks of an hour on each side, and has a warning of more.
minute = 80 * 60_000
report = run(stream, 1000, port + 2, servers.stamp(minute), servers.stamp(minute + 60_000))
inside = sum(minute <= ms < minute + 60_000 for ms in stream.times)
read = sum(minute - servers.HOUR_MS <= ms < minute + 60_000 + servers.HOUR_MS for ms in stream.times)
assert f"Records: {inside}\n" in report and f"axles: {inside} trucks in 1 group\n" in report, report
assert (
    f"in a crossing of {read:,} trucks\n"
    "   Warning: a truck from outside these dates may have been on the bridge too.\n"
    f"   Note: {read - inside:,} of its trucks came from outside these dates.\n"
) in report, report

# One truck takes over a day to cross, and all the others pass it. Only a few are on at once.
passing = servers.Traffic(count=40_000, mean_gap_s=3)
passing.faults = []
passing.trucks[0] = (passing.times[0], 0.001, [0, 5.2], [6500, 11000])
report = run(passing, 40, port + 3)
assert "in a crossing of 40,000 trucks\n" in report, report
