# Notes

## Open questions
- **What do the two servers look like?** SPEC.md names no real service, so README.md defines a
  small JSON API for each.
- **How long can a truck be?** Its length isn't known until its axles are fetched, but grouping and
  bounding come before that. So the engineer gives a limit (`--max-length`). A fetched truck that's
  longer stops the run, but one that's never fetched can't be checked.
- **Do lanes and directions matter?** The brief's records have neither, so every truck rolls the
  same way along the one line, and trucks may be side by side.
- **Is bending one way worse than the other?** Crossings are ranked by the size of the effect,
  whatever its sign.
- **What if a sound truck shared the bridge with a faulty record?** Hiding a heavy truck seems the
  greater harm, so the sound trucks are ranked by themselves, and the crossing carries a warning.

## Rules that must always hold
1. A crossing that belongs on the list is never missed: a group is skipped only when its upper
   bound can't reach the list, and no crossing is worse than its group's bound.
2. Trucks that were on the bridge together are assessed together, wherever the pages break.
3. A record from a faulty period is counted separately and never ranked, and every other record is
   considered once.
4. A listed effect is the worst of its crossing, and the listed axle positions add up to it.
5. Axles are fetched only for groups that could still make the list.
6. If a server fails or its data can't be right, I get an error and never a partial list.
