# Notes

## Rules that must always hold
1. A crossing that belongs on the list is never missed, so long as no truck is longer than
   `--max-length`: a group is skipped only when its upper bound can't reach the list, and no crossing
   is worse than its group's bound. Only a crossing with a sound truck inside the dates belongs
   there. Any other is never listed, and never causes a group to be skipped.
2. Trucks that were on the bridge together are assessed together, whatever their lanes and wherever
   the pages break, if none is longer than `--max-length`. Moving `--from` or `--before` never
   changes the trucks, effect or moment of a crossing that keeps a truck inside the dates, so long as
   all its trucks came within the hours that are read.
3. A record from a faulty period is never ranked, inside the dates or out. Inside them it's counted
   separately, and every other record is considered once.
4. A listed effect is the worst of its crossing, and the listed axles add up to it. Each axle bends
   the beam by its own lane's line, where its truck's recorded time, speed and direction put it,
   starting from the scales if `--scales-at` says where they are. Whole millimeters are close enough.
5. Axles are fetched only for groups that could still make the list, and so never for one with no
   truck inside the dates.
6. If a server fails or its data can't be right, I get an error and never a partial list.
7. A truck in an `off` lane is never fetched, and never changes the list, its warnings or what else
   is fetched.
8. With `--lanes`, no crossing is listed with two trucks of its table overlapping in a lane, at its
   listed moment, and no warning.
9. No speed or weight in a record from a faulty period or an `off` lane stops the run, unless it
   contradicts another record with that id.

## Other rules
These are the ones that neither SPEC.md nor README.md gives.

### The options and the line
- `--lanes` takes digits, a colon and `up`, `down` or `off`, with commas between and no spaces. `07`
  is lane 7, and its column is `lane_7`. Like any option, if it's given twice the last one counts.
- `--scales-at`, `--max-length` and a record's `lane` go by their exact values. So `1.5000` and
  `15e-1` are 1.5, and `2.0` is lane 2, while `"2"` and `2.5` are unusable lanes.
- The range of `--scales-at` is checked once the line has been read.
- Each column that's read needs a number in every row, but a row of nothing but commas is skipped.
  A lane's values may all be 0, unless every lane's are.

### The records
- The hours that are read include the instant an hour before `--from`, and not the one an hour after
  `--before`. The servers are never asked for a time outside the years 0 to 9999.
- A faulty period includes both of its ends.
- A record that comes twice is counted once. Two records with one id differ if their times, their
  speeds, their weights or, with `--lanes`, their lanes do, even if only their junk does, as `"ERR"`
  and null do. They then stop the run, even in a faulty period, in an `off` lane or beyond the extra
  hours. A missing value is the same as null, and a speed or weight that fits a 64-bit float is
  compared as one. When an unusable record stops the run, the message is about the first of its lane,
  speed and weight that's unusable.
- A call is tried up to four times, for 30 s each, and a reply may have up to 16 MiB. Up to eight of
  a group's trucks are fetched at once.

### The crossings
- A group with a truck inside the dates is bounded, and fetched or skipped, whole. Its trucks from
  the extra hours have their axles checked like any others.
- A truck is on the bridge even where its lane's line is 0.
- A truck's travel is rounded down to whole millimeters, in both directions. With `--scales-at`, the
  time when it comes onto the bridge is rounded up to the microsecond, and its travel is counted from
  then. A crossing's trucks are shown in the order that they come on, and then by id.
- Of two equally bad crossings, the earlier comes first. So a group whose bound ties with the last
  on the list is fetched.
- A crossing has each warning at most once: first that of a faulty period, then that of a truck from
  outside the dates, and then that of an overlap. The note on trucks from outside comes after them.
- Positions and spacings are rounded to 1 mm, speeds to 0.001 km/h and the line's values to six
  places. The arithmetic takes positions within 100 km of 0, values within 1,000 of 0, speeds up to
  3,600 km/h and weights up to a million tonnes, and anything beyond those is refused.
- Effects are static, with no allowance for bounce, and use g = 9.80665 m/s².
