# Notes

## Open questions
- **Should trucks just outside the dates be read?** They aren't, so rules 1 and 2 only hold among
  the trucks inside them. Two trucks that share the bridge across midnight are parted, and both
  days' lists can miss that crossing with no warning. The alternative is to read a margin on each
  side, and list every crossing that touches the dates. That needs a slowest speed to size the
  margin, and a crossing could then be on both days' lists.
- **Should the faults be read again at the end?** They're read once, after the trucks, so one that's
  logged while axles are being fetched is only seen by the next run. The alternative is to read them
  again before printing, and search again if they've changed.
- **What do the two servers look like?** SPEC.md names no real service, so README.md defines a
  small JSON API for each.
- **How long can a truck be?** Its length isn't known until its axles are fetched, but grouping and
  bounding come before that. So the engineer gives a limit (`--max-length`). A fetched truck that's
  longer stops the run, but one that's never fetched can't be checked, and may hide a crossing.
- **Do lanes and directions matter?** The brief's records have neither, so every truck rolls the
  same way along the one line, and trucks may be side by side.
- **Is bending one way worse than the other?** Crossings are ranked by the size of the effect,
  whatever its sign.
- **What if a sound truck shared the bridge with a faulty record?** Hiding a heavy truck seems the
  greater harm, so the sound trucks are ranked by themselves, and the crossing carries a warning.
  A faulty record's speed isn't trusted, so one that's slower than the listed trucks may give none.
- **Is a millimeter close enough for rule 4?** Positions are whole millimeters, so with trucks at
  different speeds, some moment can be worse than the listed one by what 1 mm of travel changes.
  That's far less than a scale's error, so it's taken to be.

## Rules that must always hold
1. A crossing that belongs on the list is never missed: a group is skipped only when its upper
   bound can't reach the list, and no crossing is worse than its group's bound.
2. Trucks that were on the bridge together are assessed together, wherever the pages break.
3. A record from a faulty period is counted separately and never ranked, and every other record is
   considered once.
4. A listed effect is the worst of its crossing, and the listed axle positions add up to it.
5. Axles are fetched only for groups that could still make the list.
6. If a server fails or its data can't be right, I get an error and never a partial list.

## Other rules
- A faulty period includes both of its ends, and a record is faulty if its time is in one. Its speed
  and weight may then be any number that fits a 64-bit float, or null.
- Any other record with no usable speed or weight stops the run, as do axles that don't add up
  exactly to their truck's weight.
- A record that comes twice is counted once, and two different records with one id stop the run,
  even in a faulty period or outside the window. Otherwise records from outside it are ignored.
- A crossing carries a warning if a truck from a faulty period, or from outside the window, could
  have joined it. That truck is taken to be as slow as the slowest that the crossing lists.
- A crossing is listed once, at its worst moment, however many trucks it has. Only the axles that
  are on the bridge at that moment are shown.
- Of two equally bad crossings, the earlier comes first. So a group whose bound ties with the last
  on the list is fetched.
- Positions and spacings are rounded to 1 mm, speeds to 0.001 km/h and the line's values to six
  places. The arithmetic takes positions within 100 km of 0, values within 1,000 of 0, speeds up to
  3,600 km/h and weights up to a million tonnes, and anything beyond those is refused.
- Effects are static, with no allowance for bounce, and use g = 9.80665 m/s².
- A call is tried up to four times, for 30 s each, and a reply may have up to 16 MiB. Up to eight of
  a group's trucks are fetched at once.
