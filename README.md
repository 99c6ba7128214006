# Heaviest Real Crossings
This command tells a bridge engineer which real trucks have bent a beam the most. You give it the
beam's influence line, which is a table of how much a load at each position bends the beam, and the
dates that you care about. It gets the trucks from a roadside weighing station, leaves out those that
were weighed while the scales were faulty, and rolls the rest across the bridge. Then it lists the
worst crossings, with the position of each axle at the worst moment.

A *crossing* lasts from when a truck comes onto an empty bridge until the bridge is empty again. So
trucks that were on the bridge together count together.

## Trying it
You need Stet to build it, and Python 3 for the demo, which stands in for the station with made-up
traffic. Run these commands from the top of the project. They find the worst crossing of one day, on
a span of 30 m with a lane in each direction.

    stet build
    python3 demo/servers.py 8040 &
    sleep 2
    export STATION_URL=http://127.0.0.1:8040/station FAULTS_URL=http://127.0.0.1:8040/log
    tmp/main demo/midspan.csv --lanes 1:up,2:down,3:off --from 2026-03-04 --before 2026-03-05 --top 1
    kill $!

The program prints this report:

    From 2026-03-04T00:00:00.000Z to 2026-03-05T00:00:00.000Z
    Sound trucks recorded: 2026-03-04T00:00:21.628Z to 2026-03-04T23:59:39.576Z
    Records: 2,919
    From faulty periods, and not ranked: 0
    In lanes off the bridge: 283
    Assessed by their axles: 172 trucks in 79 groups
    Skipped by their bounds: 2,464 trucks in 2,311 groups, none above 1,854.1 kN·m
    Longest truck allowed for: 50 m
    Lanes: 1 up, 2 down, 3 off

    1. 1,856.9 kN·m at 2026-03-04T21:57:22.058210Z, in a crossing of 2 trucks
       truck  lane  km/h  axle      kg    at m   kN·m
        8389     2  73.5     1   6,619   4.271   55.4
        8389     2  73.5     2  10,401   7.971  162.6
        8389     2  73.5     3   7,092  13.771  191.6
        8389     2  73.5     4   7,092  15.071  207.7
        8389     2  73.5     5   7,092  16.371  189.6
        8390     1  81.7     1   5,826  19.000  157.1
        8390     1  81.7     2   5,378  16.400  179.3
        8390     1  81.7     3   8,515  15.000  313.1
        8390     1  81.7     4   6,722   9.400  154.9
        8390     1  81.7     5   6,722   8.100  133.5
        8390     1  81.7     6   6,722   6.800  112.1

### Reading the report
The worst crossing of the day bent the beam by 1,856.9 kN·m, just after 21:57:22 UTC, when trucks
8389 and 8390 met on the bridge. Each crossing is listed once, at its worst moment. Its table has a
row for each axle that was on the bridge then, counting from the front of each truck. `at m` is the
axle's position on your line, and `kN·m` is what that axle added, so the last column adds up to the
crossing's effect.

The heading accounts for every record inside the dates. Of the 2,919 here, none was from a faulty
period, and 283 were in a lane that doesn't cross the bridge. The rest are the *sound* trucks.

The station gives a truck's axles in a call of their own, so the program asks for as few as it can.
It puts trucks that may have shared the bridge in a *group*. A group's *bound* is the most that those
of its trucks which can be on at once would do, each with all its weight at the peak of its own
lane's line, whatever that peak's sign. Axles are fetched from the highest bound down, until no bound
can reach the list. Here 172 trucks were assessed by their axles. The other 2,464 were skipped,
because none of their groups could have done more than 1,854.1 kN·m.

`Sound trucks recorded` has the earliest and the latest recorded time of the sound trucks inside the
dates, or `none`. Compare it with the dates above it, since a station may have records for only part
of them.

A crossing may have these lines above its table. None of them changes its effect or its place.

| The line | What it means |
|-|-|
| `Warning: a truck from a faulty period…` | A truck that was weighed by faulty scales could have joined the crossing. Only the sound trucks were counted, so the real effect may have been worse. |
| `Warning: a truck from outside these dates…` | An unusable record from the extra hour on each side of the dates, or a truck from beyond those hours, could have joined it. |
| `Warning: two trucks overlap in one lane…` | Two trucks in its table touch or overlap at the listed moment, so it may not have happened. That can come from distant scales, or from one truck that was recorded under two ids. |
| `Note: 1 of its trucks came from outside these dates.` | The crossing was assessed whole, with trucks that were recorded before or after the dates. |

## Running it on your bridge
Set `STATION_URL` to the weighing station's server, and `FAULTS_URL` to the server that knows when
its scales were faulty. [The servers](#the-servers) says what they have to send. Then run:

    tmp/main LINE --from TIME --before TIME

**Write the influence line** as a CSV file, and give its name as `LINE`. It needs the columns
`position_m`, which has to rise from row to row, and `knm_per_kn`. The line is taken to be straight
between its rows, and 0 outside them. This one is for the middle of a simple span of 30 m:

    position_m,knm_per_kn
    0,0
    15,7.5
    30,0

**Choose the dates** with `--from` and `--before`, each of which takes a date in UTC or an RFC 3339
time. A crossing can be listed if one of its sound trucks was recorded inside those dates. The
program also reads one extra hour on each side, to find the trucks that joined such a crossing. So a
crossing's worst moment may be outside the dates, and it can be on two neighboring runs' lists. The
heading only counts the records inside the dates, and the groups that have a truck there.

That's enough for a first run. It lists ten crossings, and takes every truck to come onto the bridge
at the line's first position at its recorded time, and to keep its recorded speed. Four more options
change that.

**`--top`** sets how many crossings to list.

**`--lanes`** gives each lane its own direction and line. Name each of the station's lanes once, by
its number from 0 to 99, as in `--lanes 1:up,2:down,3:off`. An `up` truck comes on at the line's
first position, and a `down` truck comes on at its last. Each of those lanes needs a column of its
own, such as `lane_2`, in place of `knm_per_kn`. They share the bridge, and their effects add with
their signs. A truck in an `off` lane doesn't cross this bridge, so it's only counted.

**`--scales-at`** says where the scales are, if trucks aren't timed as they come onto the bridge. It's
in meters, measured as `position_m` is, so `--scales-at -100` is 100 m before a line that starts
at 0. It takes up to three decimal places, from 1,000 m before the line's first position to 1,000 m
after its last. Each truck's front axle is there at its recorded time, in every lane and both
directions, so a truck that's rolling away from the bridge has already crossed it. The dates, the
faulty periods and the heading still go by the recorded time.

**`--max-length`** is the furthest, in meters, that any truck's last axle is from its first. It's 50
by default, and a lower one means fewer fetches.

### When a run fails
The program exits with 1 if a server fails or sends what can't be right, and with 2 if there's a
mistake in the options, the two URLs or the line. In both cases it says why, and lists nothing. It
exits with 3 if the output can't be written, and a closed pipe ends it quietly with 141.

A record is *unusable* if its speed or its weight isn't a usable number, as with null, 0, `"ERR"`,
`"72"` or `1e999`. With `--lanes`, it's also unusable if it isn't in one of the lanes that you named.
Such a record stops the run if it's inside the dates, in no faulty period and in no `off` lane. In
the extra hours it's left out. Two different records with one id always stop the run. So does a
fetched truck that's longer than `--max-length`, or whose axles don't add up exactly to its weight.

## Limits
Read these before you rely on a list.

**What the list shows**
- Crossings are ranked by the size of their effect, whatever its sign. So a line with both signs may
  never show its worst effect of one sign.
- A crawling truck, or a long bridge that's busy, keeps the bridge from emptying. That makes one
  entry of many trucks, and only its worst moment is shown.
- A line that has lost its last rows is taken as a shorter bridge. A jump in the line needs two rows
  that are 1 mm apart.
- The further away the scales are, the more the list relies on trucks keeping their speed. Over
  1,000 m, a truck that averages 1 km/h less than its recorded 80 km/h is 12.5 m from where the list
  has it.
- A truck that's longer than `--max-length` can hide a crossing, since one that's never fetched
  can't be checked.

**The records**
- A fetched axle of 0 kg stops the run, and no option leaves a record out.
- A record that's timed outside the dates and their extra hours, as after a clock is reset, is
  ignored without notice. A gap between the first and the last sound truck isn't shown either.
- A crossing with a truck from beyond the extra hours is cut short, and may be missed.
- A run that's made within an hour after `--before` sees only what's recorded so far, and doesn't
  warn of that.
- The faulty periods are read once, after the trucks, so one that's logged later waits for the next
  run.

**The warnings**
- The first two warnings allow for a truck in any lane that's as slow as the slowest in the table,
  or faster by any amount. So a slower truck may give no warning, and the further away the scales
  are, the more crossings near a fault have one.
- The warning of an overlap needs `--lanes`. It takes a truck to reach from its first axle to its
  last, on the bridge or off it. It isn't given for trucks that are only very close, for an overlap
  at another moment, or for a truck that isn't in the table because none of its axles is on the
  bridge.

**How long it takes**
- Groups are fetched in turn, so a month of traffic took nearly four minutes with servers that were
  50 ms away. Nothing slows the calls for a server that has a quota, and a server that sends endless
  new cursors never lets the run end.
- With servers on the same machine, a made-up year of 3 million trucks in the demo's lanes took about
  a minute and 420 MB, and fetched the axles of 6% of them. A week of 100,000 trucks on 1,000 m, with
  a row every meter, took about 10 s. Listing every crossing of a million trucks took under two
  minutes. Most of each was spent waiting for the servers.
- A line's rows cost more where many moments are nearly the worst, as under identical trucks at exact
  intervals.

## The servers
The program makes these three calls.

| Call | Reply |
|-|-|
| `GET $STATION_URL/trucks?from=…&to=…` | `{"items": [{"id": 7, "time": "2026-03-02T08:00:00.120Z", "lane": 2, "speed_kmh": 80.5, "weight_kg": 17000}], "next": "…"}` |
| `GET $STATION_URL/trucks/7/axles` | `{"axles": [{"spacing_m": 0, "weight_kg": 6000}, {"spacing_m": 5.2, "weight_kg": 11000}]}` |
| `GET $FAULTS_URL/faults?from=…&to=…` | `{"items": [{"from": "2026-03-02T09:00:00Z", "to": "2026-03-02T10:00:00Z"}], "next": null}` |

A page's `next` is sent back as `&cursor=…`, until it's null, empty or missing. A spacing is from the
axle in front, so the first is 0. Ids and weights are whole numbers, and a truck's axles add up to
its weight. `lane` is only read with `--lanes`. The faults cover every lane, and have to include all
that touch the times asked for. One that's still going on has a `to` of null, and one with no `to`
is refused.

A record's speed or weight may be any JSON value, since faulty scales may report anything.

## What's proved
Stet's compiler proves the rules below for every input, with `--lanes` and `--scales-at` and without.
The proofs have three limits:
- They suppose that each truck keeps its recorded speed, is no longer than `--max-length`, and has
  axles that add up to its weight. The last two are checked for each truck that's fetched, and can't
  be checked for the others.
- They start once the options, the line and the servers' replies have been read, and stop before the
  report is laid out. Reading and printing are only tested.
- The list and the groups only take account of sound trucks. A faulty or unusable record, or a truck
  from outside the window, can make a real crossing worse than it's listed, or keep it off the list.

The *window* is the dates and their extra hours, in recorded time. A *sound* truck is a usable record
from the window, in no faulty period, whose lane crosses the bridge. *Worse* means a larger effect,
whatever its sign, so -900 kN·m is worse than 800.

**The list**
- Nothing that belongs on it is missed, whatever axles the skipped trucks have. A crossing with a
  truck from inside the dates is only left off if the list is full, and it's no worse than the last
  one there.\*
- Each listed crossing has a truck from inside the dates.
- A listed crossing runs from an empty bridge until it's empty again, and has every sound truck that
  was on in that time, in any lane, from inside the dates or out. None is listed twice, and the
  worst comes first.
- A listed effect is what those trucks did at the listed moment, and no moment of the crossing is
  worse,\* however many axles and rows there are.
- Each listed axle is one of theirs, where its lane's direction put it at that moment. It counts by
  its own lane's line, and the axles add up to the effect.
- With `--scales-at`, each truck is always where its recorded time, speed and direction put it,
  starting from the scales and in whole millimeters, or at most 1 mm behind that. Without the option,
  each comes onto the bridge at its recorded time.
- Each `up` or `down` lane has the direction that `--lanes` gave it, and the line that was read for it.
- A line has each row's value at that row, is straight between rows to within a millionth, and is
  0 outside them.

\* That's exact whenever an axle gets to a row of the line. Positions are whole millimeters, so a
moment in between can be slightly worse: by what 1 mm more of each axle's travel would change, plus 4
millionths of a kN·m per kN for rounding. On the demo's lanes that's under 0.3 kN·m for each 100
tonnes on the bridge. A steeper line has a wider margin, but a jump at the line's end, or between
rows 1 mm apart, adds nothing to it.

**What's fetched**
- Each sound truck is in one group, and trucks in different groups are never on the bridge at once.
  A truck only joins a group if an earlier one may still be on when it arrives.
- Whatever a group's axles are, they never do more than its bound, and the bound is no more than the
  trucks that can be on at once would do, each at its own lane's peak.
- A group's axles are asked for if it has a truck from inside the dates and its bound reaches the
  final list, and only then.

**Faults, lanes and warnings**
- The window runs from an hour before `--from` until an hour after `--before`. The faults are asked
  for after the last page of trucks, and for the same window.
- Only records from the window are used, and no two of them have one id.
- A record from a faulty period is never ranked or fetched. Just those inside the dates are counted
  as faulty.
- Any other record in an `off` lane is never ranked or fetched either, and gives no warning. Just
  those inside the dates are counted as off the bridge.
- Each sound truck is considered once, with its own id, time, lane, speed and weight.
- The heading's two times are the earliest and the latest of the sound trucks inside the dates, and
  there are none just if there's no such truck.
- An unusable lane, speed or weight stops the run if its record is inside the dates, in no faulty
  period and in no `off` lane, and only then. But a reply that can't be read always stops it, as
  when a record has no time, and so do two different records with one id.
- A listed crossing gets a warning if a truck from a faulty period, an unusable record or a truck
  from outside the window could have joined it, in any lane on the bridge. That only covers a truck
  that's at least as fast as the slowest in the crossing's table of axles. With distant scales, one
  that's just a little slower can join with no warning.
- A listed crossing gets the warning of an overlap just if there's `--lanes`, and two trucks in its
  table of axles take up the same point of one lane at the listed moment.

**Failures**
- No report is printed unless both servers' pages were read up to one with no `next`, and every
  call for a page or for axles worked, if only on a retry.

## What's only tested
These are tried on chosen and drawn cases, and aren't proved.

**Reading**
- The line's CSV, the options and the servers' JSON are read and rounded correctly. That includes
  finding each lane's column and each record's lane, the range of `--scales-at`, and that a fault
  with a `to` of null lasts to the end of the window.
- A speed or weight of any JSON value is read. One that isn't a number is as unusable as null.
- Every record and fault on every page is kept, wherever the pages break. Two different records with
  one id are refused, and each truck gets the reply that was meant for it.
- The window is put into the servers' URLs.
- Retries, time limits and exit codes work as they should, and good data gives a report at all.

**The crossings**
- A lone truck's worst moment needs no margin. It's compared with a model that tries every
  millimeter, on up to 14 axles and 400 rows. Other models try every microsecond or millisecond of
  several trucks.
- A line with many rows gives the very moment that trying every axle at every row would, and the
  earliest of a crossing's equally bad moments is given.
- The claims share two definitions with the code, so those are tested: how far a speed takes a truck,
  and how long it stays on the bridge.
- Moving the dates leaves a crossing's trucks, effect and moment as they are. It's compared with a
  model that finds the crossings without the dates.

**The report**
- Its units, rounding, layout and notes are right, and so are its counts of trucks and groups. It
  prints the heading's two times, and every crossing, axle and warning.
- Each axle on the bridge is shown once, and the first two warnings aren't given needlessly.
- The whole report is the same without the trucks in `off` lanes, apart from its counts.

**Speed**
- Many rows take little more time than a few, and a long list takes time in step with its trucks.

## Working on it
Start at `run` in src/main.stet, which calls each step in turn. NOTES.md has the rules that must
always hold. Each module's tests are beside it, and those of whole runs are in src/end_to_end/, where
they share the servers in fakes.tests. The scripts in test/ run the built program.

Run `stet prove --thorough` and `stet test --thorough --scripts` before you hand in a change. The
largest test, slow/long_list.py, takes a few minutes, so it's run by hand.
