# Heaviest Real Crossings
Rolls the trucks that a roadside weighing station recorded across a bridge's influence line, and
lists the crossings that bent the beam most, with the axle positions that did it.

Trucks that may have shared the bridge make a *group*. A group's *bound* is the most that the trucks
which can be on at once would do, each with all its weight at its own lane's peak, whatever that
peak's sign. Axles are fetched from the highest bound down, until no bound can reach the list. A
*crossing* lasts from an empty bridge until it's empty again.

## Running it
Build it with `stet build`. This tries it on a day of made-up two-way traffic:

    python3 demo/servers.py 8040 &
    sleep 2
    export STATION_URL=http://127.0.0.1:8040/station FAULTS_URL=http://127.0.0.1:8040/log
    tmp/main demo/midspan.csv --lanes 1:up,2:down,3:off --from 2026-03-04 --before 2026-03-05 --top 1
    kill $!

It prints:

    From 2026-03-04T00:00:00.000Z to 2026-03-05T00:00:00.000Z
    Sound trucks recorded: 2026-03-04T00:00:21.628Z to 2026-03-04T23:59:39.576Z
    Records: 2,919
    From faulty periods, and not ranked: 0
    In lanes off the bridge: 283
    Assessed by their axles: 172 trucks in 79 groups
    Skipped by their bounds: 2,464 trucks in 2,311 groups, none above 1,854.1 kN·m
    Longest truck allowed for: 50 m
    Lanes: 1 up, 2 down, 3 off

    1. 1,856.9 kN·m at 2026-03-04T21:57:22.058210Z, in a crossing of 2 trucks
       truck  lane  km/h  axle      kg    at m   kN·m
        8389     2  73.5     1   6,619   4.271   55.4
        8389     2  73.5     2  10,401   7.971  162.6
        8389     2  73.5     3   7,092  13.771  191.6
        8389     2  73.5     4   7,092  15.071  207.7
        8389     2  73.5     5   7,092  16.371  189.6
        8390     1  81.7     1   5,826  19.000  157.1
        8390     1  81.7     2   5,378  16.400  179.3
        8390     1  81.7     3   8,515  15.000  313.1
        8390     1  81.7     4   6,722   9.400  154.9
        8390     1  81.7     5   6,722   8.100  133.5
        8390     1  81.7     6   6,722   6.800  112.1

- **The influence line** is CSV with the columns `position_m`, which rises, and `knm_per_kn`. It's
  straight between its rows, and 0 outside them. Without `--lanes`, every truck goes up that line.
- **`--lanes`** names each of the station's lanes once, by a number from 0 to 99, as `up`, `down` or
  `off`. Each `up` or `down` lane then has a column of its own, such as `lane_2`, in place of
  `knm_per_kn`. Those lanes share the bridge, and their effects add with their signs. A truck in an
  `off` lane doesn't cross this bridge, and is only counted. A record in any other lane, or in none,
  is unusable, and stops the run if it's inside the dates and in no faulty period.
- **Two trucks can seem to overlap in one lane,** if the scales are distant or one truck is recorded
  under two ids. With `--lanes`, a crossing has a warning if two trucks in its table of axles are in
  one lane, and touch or overlap at the listed moment. A truck reaches from its first axle to its
  last, on the bridge or off it. The crossing keeps its effect and its place. There's no such
  warning without `--lanes`, for trucks that are only very close, for an overlap at another moment,
  or for a truck that isn't in the table because none of its axles is on the bridge.
- **`--scales-at`** says where the scales are, in meters, measured as `position_m` is. So
  `--scales-at -100` is 100 m before a line that starts at 0. It takes up to three decimal places,
  from 1,000 m before the line's first position to 1,000 m after its last. At its recorded time, a
  truck's front axle is there, in every lane and both directions. It keeps its recorded speed all the
  way, so one that's rolling away from the bridge has already crossed it. **The further away the
  scales are, the more the list relies on trucks keeping their speed.** Over 1,000 m, a truck that
  averages 1 km/h less than its recorded 80 km/h is 12.5 m from where the list has it.
- **Without `--scales-at`, each direction's time is taken where it comes onto the bridge.** At its
  recorded time, an `up` truck's front axle reaches the line's first position, and a `down` truck's
  reaches the last. Each rolls toward the other end at its recorded speed. With the option or
  without, a crossing's time is its worst moment, and `at m` is the line's own position.
- **`--from` and `--before`** take a date in UTC or an RFC 3339 time. **`--top`** is 10 by default.
  A crossing can be listed if one of its sound trucks has its recorded time inside those dates,
  wherever the scales are. It's assessed whole, with a note of how many trucks came from outside, so
  its worst moment may be outside the dates, and it can be on two neighboring runs' lists. The
  heading only counts the records inside the dates, and the groups that have a truck there.
- **`Sound trucks recorded`** has the earliest and latest recorded times of the sound trucks inside
  the dates, assessed or skipped, or `none`. Compare it with the dates above it, since a station may
  have records for only part of them. A gap between those times isn't shown.
- **One extra hour** of trucks and faults is read on each side of the dates, and no more. A crossing
  with a truck from beyond that is cut short, and may be missed. If it's listed, it has a warning,
  unless that truck was slower than the listed ones. A record in the extra hours with no usable
  lane, speed or weight is left out, with the same warning. A run made within an hour after
  `--before` sees only what's recorded so far, and doesn't warn of that.
- **`--max-length`** is the furthest, in meters, that any truck's last axle is from its first, and
  is 50 by default. A lower one means fewer fetches. The list relies on it: a longer truck that's
  never fetched can't be checked, and can hide a crossing.
- **Faulty periods** are read once, after the trucks, so one that's logged later waits for the next
  run. Sound trucks beside a faulty record are ranked by themselves, with a warning. That record's
  speed isn't trusted, so a truck that's slower than the listed ones may give no warning. Faults go
  by the time at the scales. A record's truck may have been in any lane, and faster by any amount,
  so the further away the scales are, the more crossings near a fault have the warning.

It exits with 1 if a server fails or sends what can't be right, 2 for a mistake in the options,
settings or line, and 3 if the output can't be written. With 1 or 2, nothing is listed. A closed
pipe ends it quietly with 141.

A made-up year of 3 million trucks in the demo's lanes took about half a minute and 1.3 GB, with
servers on the same machine, and fetched the axles of 6% of them. A week of 100,000 on 1,000 m, with
a row every meter, took about 10 s. Listing every crossing of a million trucks took under two
minutes. Most of each was spent waiting for the servers. A line's rows cost more where many moments
are nearly the worst, as under identical trucks at exact intervals.

## The servers
| Call | Reply |
|-|-|
| `GET $STATION_URL/trucks?from=…&to=…` | `{"items": [{"id": 7, "time": "2026-03-02T08:00:00.120Z", "lane": 2, "speed_kmh": 80.5, "weight_kg": 17000}], "next": "…"}` |
| `GET $STATION_URL/trucks/7/axles` | `{"axles": [{"spacing_m": 0, "weight_kg": 6000}, {"spacing_m": 5.2, "weight_kg": 11000}]}` |
| `GET $FAULTS_URL/faults?from=…&to=…` | `{"items": [{"from": "2026-03-02T09:00:00Z", "to": "2026-03-02T10:00:00Z"}], "next": null}` |

A page's `next` is sent back as `&cursor=…`, until it's null, empty or missing. A spacing is from the
axle in front, so the first is 0. Ids and weights are whole numbers, and a truck's axles add up to
its weight. `lane` is only read with `--lanes`. The faults cover every lane, and have to include all
that touch the times asked for. One that's still going on has a `to` of null, and one with no `to`
is refused.

A record's speed or weight may be any JSON value. One that isn't a usable number, such as null,
`"ERR"`, `"72"` or `1e999`, only stops the run inside the dates, in no faulty period and no `off`
lane. Two different records with one id always stop it.

## What's proved
These hold with `--lanes` and `--scales-at`, and without. They have three limits:
- They suppose that each truck keeps its recorded speed, is no longer than `--max-length`, and has
  axles that add up to its weight.
- They start once the options, the line and the servers' replies have been read, and stop before the
  report is laid out. Reading and printing are only tested.
- The list and the groups only take account of *sound* trucks. A faulty or unusable record, or a
  truck from outside the window, can make a real crossing worse than it's listed, or keep it off the
  list.

The *window* is the dates and their extra hours, in recorded time. A *sound* truck is a usable record
from the window, in no faulty period, whose lane crosses the bridge. *Worse* means a larger effect,
whatever its sign, so -900 kN·m is worse than 800.

**The list**
- Nothing that belongs on it is missed, whatever axles the skipped trucks have. A crossing with a
  truck from inside the dates is only left off if the list is full, and it's no worse than the last
  one there.\*
- Each listed crossing has a truck from inside the dates.
- A listed crossing runs from an empty bridge until it's empty again, and has every sound truck that
  was on in that time, in any lane, from inside the dates or out. None is listed twice, and the
  worst comes first.
- A listed effect is what those trucks did at the listed moment, and no moment of the crossing is
  worse,\* however many axles and rows there are.
- Each listed axle is one of theirs, where its lane's direction put it at that moment. It counts by
  its own lane's line, and the axles add up to the effect.
- With `--scales-at`, each truck is always where its recorded time, speed and direction put it,
  starting from the scales and in whole millimeters, or at most 1 mm behind that. Without the option,
  each comes onto the bridge at its recorded time.
- Each `up` or `down` lane has the direction that `--lanes` gave it, and the line that was read for it.
- A line has each row's value at that row, is straight between rows to within a millionth, and is
  0 outside them.

\* That's exact whenever an axle gets to a row of the line. Positions are whole millimeters, so a
moment in between can be slightly worse: by what 1 mm more of each axle's travel would change, plus 4
millionths of a kN·m per kN for rounding. On the demo's lanes that's under 0.3 kN·m for each 100
tonnes on the bridge. A steeper line has a wider margin, but a jump at the line's end, or between
rows 1 mm apart, adds nothing to it.

**What's fetched**
- Each sound truck is in one group, and trucks in different groups are never on the bridge at once.
  A truck only joins a group if an earlier one may still be on when it arrives.
- Whatever a group's axles are, they never do more than its bound, and the bound is no more than the
  trucks that can be on at once would do, each at its own lane's peak.
- A group's axles are asked for if it has a truck from inside the dates and its bound reaches the
  final list, and only then.

**Faults, lanes and warnings**
- The window runs from an hour before `--from` until an hour after `--before`. The faults are asked
  for after the last page of trucks, and for the same window.
- Only records from the window are used, and no two of them have one id.
- A record from a faulty period is never ranked or fetched. Just those inside the dates are counted
  as faulty.
- Any other record in an `off` lane is never ranked or fetched either, and gives no warning. Just
  those inside the dates are counted as off the bridge.
- Each sound truck is considered once, with its own id, time, lane, speed and weight.
- The heading's two times are the earliest and the latest of the sound trucks inside the dates, and
  there are none just if there's no such truck.
- An unusable lane, speed or weight stops the run if its record is inside the dates, in no faulty
  period and in no `off` lane, and only then. But a reply that can't be read always stops it, as
  when a record has no time, and so do two different records with one id.
- A listed crossing gets a warning if a truck from a faulty period, an unusable record or a truck
  from outside the window could have joined it, in any lane on the bridge. That only covers a truck
  that's at least as fast as the slowest in the crossing's table of axles. With distant scales, one
  that's just a little slower can join with no warning.
- A listed crossing gets the warning of an overlap just if there's `--lanes`, and two trucks in its
  table of axles take up the same point of one lane at the listed moment.

**Failures**
- No report is printed unless both servers' pages were read up to one with no `next`, and every
  call for a page or for axles worked, if only on a retry.

## What's checked as it runs
That a fetched truck is no longer than `--max-length`, and that its axles add up to its weight. A
truck that's never fetched can't be checked.

## What's only tested
- Reading the line's CSV, the options and the servers' JSON, and rounding their numbers. That
  includes finding each lane's column and each record's lane, the range of `--scales-at`, and that a
  fault with a `to` of null lasts to the end of the window.
- That a speed or weight of any JSON value is read, and counts as null if it isn't a number.
- That every record and fault on every page is kept, wherever the pages break, that two different
  records with one id are refused, and that each truck gets the reply that was meant for it.
- That a lone truck's worst moment needs no margin, against a model that tries every millimeter,
  on up to 14 axles and 400 rows. Other models try every microsecond or millisecond of several trucks.
- That the earliest of a crossing's equally bad moments is given, that each axle on the bridge is
  shown once, and that the other two warnings aren't given needlessly.
- The definitions that the claims share with the code: how far a speed takes a truck, and how long
  it stays on the bridge.
- That moving the dates leaves a crossing's trucks, effect and moment as they are, against a model
  that finds the crossings without the dates.
- That the whole report is the same without the trucks in `off` lanes, apart from its counts.
- That a line with many rows gives the very moment that trying every axle at every row would.
- That many rows take little more time than a few, and that a long list takes time in step with its
  trucks. The largest such run is slow/long_list.py, which is run by hand.
- Putting the window into the servers' URLs.
- Retries, time limits, exit codes, and that good data gives a report at all.
- The report's units, rounding and layout, its counts of trucks and groups, its notes, and that it
  prints the heading's two times, and every crossing, axle and warning.
