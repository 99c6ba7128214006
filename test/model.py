#!/usr/bin/env python3
# Runs the built program over real sockets, and compares its list with a model that knows every
# truck's axles and simply looks at the bridge every millisecond.
import bisect
import math
import os
import pathlib
import re
import subprocess
import sys

sys.dont_write_bytecode = True
sys.path.insert(0, str(pathlib.Path(__file__).resolve().parent.parent / "demo"))
import servers

# The middle of the first of two continuous spans, so that the second span relieves it.
SHORT_LINE = [(0, 0), (5, 1.9), (10, 4.06), (15, 1.7), (20, 0), (28, -0.96), (40, 0)]

# The middle of the second span, as a curve with a row every 100 mm.
LONG_LINE = [(i / 10, round(-0.96 * math.sin(math.pi * i / 200), 4)) for i in range(200)] + [
    (20 + i / 10, round(4.06 * (1 - abs(i - 100) / 100) ** 1.2, 4)) for i in range(201)
]

# A crane of ten axles, and a low loader of twelve with its load at the back.
LONG_LAYOUTS = [
    ([0, 1.6, 1.7, 1.6, 2.4, 1.6, 1.6, 1.7, 1.6, 1.6], [9000] * 6 + [12000] * 4),
    ([0, 2.6, 1.4, 1.4, 2.5, 1.4, 9.0, 1.4, 1.4, 1.4, 1.4, 1.4], [7000] * 6 + [12000] * 6),
]
TOP = 15


def ordinate(line, x):
    if not line[0][0] <= x < line[-1][0]:
        return 0
    after = bisect.bisect_right(line, (x, math.inf))
    (x0, y0), (x1, y1) = line[after - 1], line[after]
    return y0 + (y1 - y0) * (x - x0) / (x1 - x0)


def model(ways, traffic, scales):
    """Returns each crossing's worst effect in kN·m, its number of trucks and its milliseconds, worst first.

    `ways` has the line and the direction of each lane that crosses the bridge. `scales` is
    where a truck is at its recorded time, or None if that's where it comes on.
    """
    effects, present = {}, {}
    for id, (start, kmh, spacings, weights) in enumerate(traffic.trucks):
        if traffic.is_faulty(start) or traffic.lanes[id] not in ways:
            continue
        line, direction = ways[traffic.lanes[id]]
        entry, sign = (line[0][0], 1) if direction == "up" else (line[-1][0], -1)
        axles = [(sum(spacings[: i + 1]), kg * 0.00980665) for i, kg in enumerate(weights)]
        past_entry = 0 if scales is None else sign * (scales - entry)
        ms = start + math.ceil(-past_entry * 3600 / kmh)
        while (front := past_entry + (ms - start) * kmh / 3600) <= line[-1][0] + sum(spacings):
            effect = sum(kn * ordinate(line, entry + sign * (front - back)) for back, kn in axles)
            effects[ms] = effects.get(ms, 0) + effect
            present.setdefault(ms, []).append(id)
            ms += 1

    crossings = []
    for ms in sorted(effects):
        if ms - 1 not in effects:
            crossings.append([0, set(), []])
        crossings[-1][0] = max(crossings[-1][0], abs(effects[ms]))
        crossings[-1][1].update(present[ms])
        crossings[-1][2].append(ms)
    return sorted(((effect, len(ids), times) for effect, ids, times in crossings), reverse=True)


def compare(line, traffic, max_length, port, down_line=None, scales=None):
    """With a `down_line`, lane 1 goes up `line`, lane 2 goes down that one, and lane 3 is off."""
    traffic.faults = [(600_000, 1_500_000)]
    settings = servers.serve(traffic, port)
    arguments = f"line.csv --from 2026-03-02 --before 2026-03-03 --top {TOP} --max-length {max_length}".split()
    if scales is not None:
        arguments += ["--scales-at", str(scales)]
    if down_line:
        ways = {1: (line, "up"), 2: (down_line, "down")}
        arguments += ["--lanes", "1:up,2:down,3:off"]
        rows = ["position_m,lane_1,lane_2"] + [f"{x},{y},{z}" for (x, y), (_, z) in zip(line, down_line)]
    else:
        ways = {lane: (line, "up") for lane in traffic.lanes}
        rows = ["position_m,knm_per_kn"] + [f"{x},{y}" for x, y in line]
    pathlib.Path("line.csv").write_text("\n".join(rows))
    report = subprocess.check_output([os.environ["PROGRAM"], *arguments], env={**os.environ, **settings}, text=True)

    listed = re.findall(r"^\d+\. ([\d,.]+) kN·m at (\S+), .* of (\d+) truck", report, re.M)
    assert len(listed) == TOP, report
    crossings = model(ways, traffic, scales)
    for (effect, moment, count), (ranked_effect, _, _) in zip(listed, crossings):
        # The model can't order two crossings that all but tie, so each is found by its moment.
        [(model_effect, model_count, _)] = [one for one in crossings if round(servers.ms_of(moment)) in one[2]]

        # The report rounds to 0.1, and the model can miss a peak by half a millisecond's travel.
        for expected in (model_effect, ranked_effect):
            assert -0.1 <= float(effect.replace(",", "")) - expected <= 1.5, (effect, expected)
        assert int(count) == model_count, (effect, count, model_count)

    faulty = {id for id, ms in enumerate(traffic.times) if traffic.is_faulty(ms)}
    assert f"not ranked: {len(faulty)}\n" in report and faulty.isdisjoint(traffic.fetched)
    off = {id for id, lane in enumerate(traffic.lanes) if lane not in ways} - faulty
    assert (f"off the bridge: {len(off)}\n" in report) == bool(down_line) and off.isdisjoint(traffic.fetched)
    assert f"Assessed by their axles: {len(set(traffic.fetched))} trucks" in report
    assert len(set(traffic.fetched)) == len(traffic.fetched) < len(traffic.trucks) - len(faulty) - len(off)


port = int(os.environ["PORT"])
compare(SHORT_LINE, servers.Traffic(count=400, mean_gap_s=12, page_size=7), 13, port)

mixed = servers.Traffic(count=250, mean_gap_s=12, page_size=7, layouts=servers.LAYOUTS + LONG_LAYOUTS)
compare(LONG_LINE, mixed, 26, port + 1)

# The two lanes' lines have different shapes, and opposite signs on the second span.
FAR_LINE = [(0, 0), (5, 0.4), (10, 1.2), (15, 2.9), (20, 0), (28, 0.7), (40, 0)]
compare(SHORT_LINE, servers.Traffic(count=500, mean_gap_s=8, page_size=7), 13, port + 2, FAR_LINE)

# From far before the bridge, trucks overtake on the way. The other scales are on it, and past it.
compare(SHORT_LINE, servers.Traffic(count=500, mean_gap_s=8), 13, port + 3, FAR_LINE, scales=-1000)
compare(SHORT_LINE, servers.Traffic(count=500, mean_gap_s=8), 13, port + 4, FAR_LINE, scales=12.345)
compare(SHORT_LINE, servers.Traffic(count=400, mean_gap_s=12), 13, port + 5, scales=640.5)
