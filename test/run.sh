#!/bin/sh
# Tests how the built program, $PROGRAM, starts. It runs in an empty folder.
set -eu

"$PROGRAM" --help | grep -q -- --max-length
"$PROGRAM" --help | grep -q -- --scales-at

printf 'position_m,knm_per_kn\n0,0\n10,5\n20,0\n' > span.csv
code=0
env -u STATION_URL "$PROGRAM" span.csv --from 2026-03-02 --before 2026-03-03 2> err || code=$?
[ "$code" = 2 ]
grep -q "STATION_URL isn't set" err
