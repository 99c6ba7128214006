# Reviews

## 2027-01-09, of bb60482
I found one bug, which is about speed, and no wrong answer.

### What I tried
All of it was through the built program, with stand-in servers.
- 3,000 drawn runs against a model of my own, with mixed lanes, signs, jumps, scales and speeds,
  shuffled and repeated pages, and trucks at the ends of the dates, extra hours and faults. The
  counts of records, the effects, axles and notes agreed, and no faulty truck's warning was missing.
- About 30 odd CSV files, with `--lanes` and without, a line from a pipe or a link, and the edges of
  the options.
- Odd cursors, ids, times, lanes and URLs, and replies of 16 MiB and a byte more.
- Replies that were dropped, cut short, hung or rate-limited, and output that couldn't be written.
- Up to 150,000 trucks, lines of up to 3,001 rows, and `--top 1000000`.

### Bug: a long bridge with a row every meter takes minutes for a week of traffic
- **Input:** `Traffic(count=100_000, mean_gap_s=6)` from demo/servers.py, which is about 14,000 trucks
  a day, with `--from 2026-03-02 --before 2026-03-09`. The line has a row for each whole meter `x`
  from 0 to 1,000, with the value `min(x, 1000 - x) / 2`.
- **Right answer:** the list, in seconds. A row every meter is an ordinary table for an engineer to
  export. The same line as three rows (`0,0`, `500,250` and `1000,0`) takes 9 s, of which 1.3 s is
  the program's CPU time, with the same fetches and the same list to within 0.2 kN·m. It needn't
  depend on the line being straight: a throwaway C program, in floats, that visits every axle at all
  1,001 rows found the worst effect to within 0.2 kN·m in 12 s.
- **What it did:** it gave the right list after 251 s, of which 242 s was CPU time. At that rate a
  year takes over three hours.
- Curved lines are slow too. One of 1,000 m with a row every 0.5 m took 226 s for a day of 28,000
  two-way trucks, and one of 300 m with a row every 0.1 m took 29 s for a day of 14,000. On 30 m
  with a row every 0.1 m, a month took 4 s. Each of these is one timing.

### For the owner to decide
These are all allowed by README.md or NOTES.md, but could hurt a user. Unless it says otherwise, the
line is `0,0`, `10,6` and `30,0`, the dates are the day of 2026-05-04, and a truck goes at 72 km/h
with 10,000 kg on its front axle and 30,000 kg 4 m behind.

1. **With distant scales, a faulty record at an ordinary speed gives no warning.** Take
   `--scales-at -1000`, a truck at 12:00:00 and 65 km/h, and one at 12:00:10.5 and 80 km/h. They
   meet on the bridge, for 4,393.5 kN·m. With a fault from 11:50:00 to 12:00:01, the second is listed
   alone at 2,235.9 kN·m with no warning, because the first was slower. Should the warning allow for
   slower trucks?
2. **A truck that's longer than `--max-length` can hide the worst crossing, with no warning.** Take
   5,000 kg with 35,000 kg 85 m behind at 12:00:00, one axle of 40,000 kg at 12:00:04.25, and one of
   50,000 kg at 12:10. `--top 1` lists 2,942.0 kN·m, and adding `--max-length 85` lists 4,413.0.
   Abnormal loads are the likeliest to be that long.
3. **A line that has lost its last rows is taken as a shorter bridge.** Without the row `30,0`, one
   truck gives 1,765.2 kN·m and not 2,235.9. A line may end on any value, and the report doesn't
   say where it starts or ends. Should the heading?
4. **One crawling truck makes one entry of all that pass it.** Twenty trucks a minute apart from 12:01
   are twenty crossings. With one more at 12:00 and 0.1 km/h, the whole list is one crossing of 21
   trucks, at 4,376.5 kN·m, with no warning. A busy long bridge does the same: the worst crossing of
   the bug's week has 6,185 trucks, and only one of its moments is listed.
5. **One odd record stops the whole run, and no option leaves it out.** That's so for a speed of 0, as
   in a queue, for a fetched axle of 0 kg, as when one is lifted, and for a speed of `"ERR"`, even in
   a faulty period or an `off` lane.
6. **Nothing warns that the dates aren't over.** With `--before` at the present moment, or a year
   ahead, the report reads as complete.
7. **A very slow truck from beyond the extra hour is left out with no warning.** Take
   `--scales-at -1000`, a truck at 22:59:59 on the 3rd and 1 km/h, and one at midnight. The 4th's
   list has 2,235.9 kN·m, and with `--from 2026-05-03` it's 4,429.3. Real traffic is unlikely to do this.
