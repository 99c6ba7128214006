# Notes

## Open questions
- Are two records with one id different if only their junk is, as with speeds of `"ERR"` and null?
  Junk is to be treated as null is, but different records are to stop the run. For now they stop it,
  as two unusable lanes do, even in a faulty period.

## Rules that must always hold
1. A crossing that belongs on the list is never missed: a group is skipped only when its upper
   bound can't reach the list, and no crossing is worse than its group's bound. Only a crossing with
   a sound truck inside the dates belongs there. Any other is never listed, and never causes a group
   to be skipped.
2. Trucks that were on the bridge together are assessed together, whatever their lanes and wherever
   the pages break. Moving `--from` or `--before` never changes the trucks, effect or moment of a
   crossing that keeps a truck inside the dates, so long as all its trucks came within the hours
   that are read.
3. A record from a faulty period is never ranked, inside the dates or out. Inside them it's counted
   separately, and every other record is considered once.
4. A listed effect is the worst of its crossing, and the listed axles add up to it. Each axle bends
   the beam by its own lane's line, where its truck's recorded time, speed and direction put it,
   starting from the scales if `--scales-at` says where they are.
5. Axles are fetched only for groups that could still make the list, and so never for one with no
   truck inside the dates.
6. If a server fails or its data can't be right, I get an error and never a partial list.
7. A truck in an `off` lane is never fetched, and never changes the list, its warnings or what else
   is fetched.
8. With `--lanes`, no crossing is listed with two trucks of its table overlapping in a lane, at its
   listed moment, and no warning.
9. No speed or weight in a record from a faulty period or an `off` lane stops the run, unless it
   contradicts another record with that id.

## Other rules
- The dates, the extra hours, the faulty periods and the heading's counts go by a truck's recorded
  time, wherever the scales are. Groups and crossings go by when it's on the bridge.
- With `--scales-at`, the time when a truck comes onto the bridge is rounded up to the microsecond,
  and its travel is counted from then. A crossing's trucks are shown in that order, and then by id.
- `--scales-at` goes by its exact value, as `--max-length` does, so `1.5000` and `15e-1` are 1.5. Its
  range is checked once the line has been read.
- The hours that are read include the instant an hour before `--from`, and not the one an hour after
  `--before`. The servers are never asked for a time outside the years 0 to 9999.
- A group with a truck inside the dates is bounded, and fetched or skipped, whole. Its trucks from
  the extra hours have their axles checked like any others.
- The servers' replies are as README.md has them, and a fault with no `to` is refused.
- Without `--lanes`, every truck rolls the same way along one line, and a record's `lane` isn't read.
- Trucks in all `up` and `down` lanes share one bridge, even where a line is 0, and may overlap in
  one lane. Their effects add with their signs, and crossings are ranked by the size of the sum. A
  truck's travel is rounded down to whole millimeters in both directions.
- `--lanes` takes digits, a colon and `up`, `down` or `off`, with commas between and no spaces. `07`
  is lane 7, and its column is `lane_7`. Like any option, if it's given twice the last one counts.
- Each lane's column needs a number in every row. They may all be 0, unless every lane's are.
- A record's `lane` goes by its exact value, so `2.0` is lane 2, and `"2"` and `2.5` are unusable.
- Rules 1 and 2 suppose that no truck is longer than `--max-length`. A longer one stops the run if
  it's fetched, and can hide a crossing if it isn't.
- Whole millimeters are close enough for rule 4.
- The faults are read once, after the trucks. One that's logged later waits for the next run.
- Sound trucks beside a faulty record are ranked by themselves, with a warning. That record's speed
  isn't trusted, so a truck that's slower than the listed ones may give no warning.
- A faulty period includes both of its ends, and a record is faulty if its time is in one. Its lane
  may then be anything.
- Any other record in an `off` lane is only counted, and only inside the dates.
- Any other record with no usable lane, speed or weight stops the run if it's inside the dates, with
  a message about the first of those, and is left out if it isn't. Axles that don't add up exactly
  to their truck's weight stop the run.
- A record that comes twice is counted once, and two different records with one id stop the run,
  even in a faulty period or beyond the extra hours. Otherwise records from beyond them are ignored.
  Two records differ if their speeds, their weights or, with `--lanes`, their lanes do, even if
  neither value is usable. So `"ERR"` differs from null. A missing value is the same as null, and a
  speed or weight that fits a 64-bit float is compared as one.
- A crossing carries one warning if a truck from a faulty period could have joined it, and another
  if an unusable record or a truck from beyond the extra hours could have. That truck may be in any
  lane on the bridge, and as slow as the slowest that the crossing lists, or faster by any amount.
  The warning of an overlap comes after those, once, and then the note on trucks from outside.
- A crossing is listed once, at its worst moment, however many trucks it has. Only the axles that
  are on the bridge at that moment are shown.
- Of two equally bad crossings, the earlier comes first. So a group whose bound ties with the last
  on the list is fetched.
- Positions and spacings are rounded to 1 mm, speeds to 0.001 km/h and the line's values to six
  places. The arithmetic takes positions within 100 km of 0, values within 1,000 of 0, speeds up to
  3,600 km/h and weights up to a million tonnes, and anything beyond those is refused.
- Effects are static, with no allowance for bounce, and use g = 9.80665 m/s².
- A call is tried up to four times, for 30 s each, and a reply may have up to 16 MiB. Up to eight of
  a group's trucks are fetched at once.
