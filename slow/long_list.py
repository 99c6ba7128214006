#!/usr/bin/env python3
# Lists every crossing of a million trucks, and checks that the time grows about in step with them.
# It takes a few minutes, so the gate doesn't run it. After `stet build`, run it as slow/long_list.py.
import os
import pathlib
import sys
import tempfile

sys.dont_write_bytecode = True
project = pathlib.Path(__file__).resolve().parent.parent
sys.path[:0] = [str(project / "demo"), str(project / "test")]
import servers
import timing

os.environ.setdefault("PROGRAM", str(project / "tmp/main"))
line = (project / "demo/midspan.csv").read_text()
options = "--before 2027-03-02 --lanes 1:up,2:down,3:off --top 1000000"

seconds = []
with tempfile.TemporaryDirectory() as folder:
    os.chdir(folder)
    for count in (250_000, 1_000_000):
        traffic = servers.Traffic(count=count, mean_gap_s=10.3)
        report, taken = timing.run(servers.serve(traffic, 0), line, options, cpu_limit_s=100)
        print(f"{count:,} trucks took {taken:.1f} s")
        seconds.append(taken)

assert "\n1. 2,846.7 kN·m at 2026-06-23T03:58:05.606849Z, in a crossing of 4 trucks\n" in report
assert len(traffic.fetched) == 899_257
assert seconds[1] <= 6 * seconds[0], seconds
