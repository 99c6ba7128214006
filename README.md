# Heaviest Real Crossings
Rolls the trucks that a roadside weighing station recorded across a bridge's influence line, and
lists the crossings that bent the beam most, with the axle positions that did it.

Trucks that may have shared the bridge make a *group*. A group's *bound* is the most weight that can
be on at once, times the line's peak. Axles are fetched from the highest bound down, until no bound
can reach the list. A *crossing* lasts from an empty bridge until it's empty again.

## Running it
Build it with `stet build`. This tries it on a week of made-up traffic:

    python3 demo/servers.py 8040 &
    sleep 2
    export STATION_URL=http://127.0.0.1:8040/station FAULTS_URL=http://127.0.0.1:8040/log
    tmp/main demo/midspan.csv --from 2026-03-02 --before 2026-03-09 --top 1
    kill $!

It prints:

    From 2026-03-02T00:00:00.000Z to 2026-03-09T00:00:00.000Z
    Records: 20,058
    From faulty periods, and not ranked: 123
    Assessed by their axles: 1,201 trucks in 535 groups
    Skipped by their bounds: 18,734 trucks in 17,303 groups, none above 4,390.4 kN·m
    Longest truck allowed for: 50 m

    1. 4,391.1 kN·m at 2026-03-03T07:31:12.896732Z, in a crossing of 2 trucks
       truck  km/h  axle     kg    at m   kN·m
        3777  76.1     1  6,525  24.600  172.8
        3777  76.1     2  6,023  22.000  236.3
        3777  76.1     3  9,537  20.600  439.6
        3777  76.1     4  7,529  15.000  553.8
        3777  76.1     5  7,529  13.700  505.8
        3777  76.1     6  7,529  12.400  457.8
        3778  82.6     1  7,102  17.752  426.5
        3778  82.6     2  7,102  15.852  492.7
        3778  82.6     3  9,131  13.052  584.4
        3778  82.6     4  9,131  11.652  521.7

- **The influence line** is CSV with the columns `position_m` and `knm_per_kn`, with positions rising
  in the direction of travel. It's straight between its rows, and 0 outside them. Each truck's front
  axle reaches the first position at its recorded time, and keeps its recorded speed.
- **`--from` and `--before`** take a date in UTC or an RFC 3339 time. **`--top`** is 10 by default.
- **`--max-length`** is the furthest, in meters, that any truck's last axle is from its first, and
  is 50 by default. The list relies on it, since a truck that's never fetched can't be checked. A
  lower one means fewer fetches.

It exits with 1 if a server fails or sends what can't be right, 2 for a mistake in the options,
settings or line, and 3 if the output can't be written. With 1 or 2, nothing is listed.

A made-up year of 3 million trucks took a minute and a half and 1.2 GB, with servers on the same
machine, and fetched the axles of 11% of them.

## The servers
| Call | Reply |
|-|-|
| `GET $STATION_URL/trucks?from=…&to=…` | `{"items": [{"id": 7, "time": "2026-03-02T08:00:00.120Z", "speed_kmh": 80.5, "weight_kg": 17000}], "next": "…"}` |
| `GET $STATION_URL/trucks/7/axles` | `{"axles": [{"spacing_m": 0, "weight_kg": 6000}, {"spacing_m": 5.2, "weight_kg": 11000}]}` |
| `GET $FAULTS_URL/faults?from=…&to=…` | `{"items": [{"from": "2026-03-02T09:00:00Z", "to": "2026-03-02T10:00:00Z"}], "next": null}` |

A page's `next` is sent back as `&cursor=…`, until it's null, empty or missing. A spacing is from the
axle in front, so the first is 0. Ids and weights are whole numbers, and a truck's axles add up to
its weight. The faults have to include all that touch the window, and one that's still going on has
a `to` of null.

## What's proved
These suppose that no truck is longer than `--max-length`, and that its axles add up to its weight.
Both are checked for each truck that's fetched.

- Whatever a group's axles are, none of its crossings is worse than its bound.
- A group is skipped only if the list is full of crossings that are worse than its bound.
- Of the crossings that are offered to the list, none is left out for a milder one, and the worst
  comes first.
- Each truck is in one group, and trucks in different groups are never on the bridge at once.
- No record in a faulty period goes on to be grouped. Just those are counted as faulty, and the two
  counts add up to the records that were read.
- A crossing's listed axles add up to its effect, before rounding for print.

## What's only tested
- That the moment given for a crossing is its worst, against models that try every microsecond or
  millisecond. Positions are whole millimeters, so with several trucks it can fall short by what
  1 mm of travel would change.
- That the whole list is what fetching every truck would give, and that only the groups whose bounds
  reach it are fetched.
- Reading the line, its values between rows, reading both servers' pages wherever they break, retries
  and failures, the warnings, and the units and layout of the report.
