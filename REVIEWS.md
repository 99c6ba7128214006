# Reviews

## 2027-01-09, of bb60482
I found one bug, which is about speed, and no wrong answer.

### What I tried
All of it was through the built program, with stand-in servers.
- 3,000 drawn runs against a model of my own, with mixed lanes, signs, jumps, scales and speeds,
  shuffled and repeated pages, and trucks at the ends of the dates, extra hours and faults. The
  counts of records, the effects, axles and notes agreed, and no faulty truck's warning was missing.
- About 30 odd CSV files, with `--lanes` and without, a line from a pipe or a link, and the edges of
  the options.
- Odd cursors, ids, times, lanes and URLs, and replies of 16 MiB and a byte more.
- Replies that were dropped, cut short, hung or rate-limited, and output that couldn't be written.
- Up to 150,000 trucks, lines of up to 3,001 rows, and `--top 1000000`.

### Bug: a long bridge with a row every meter takes minutes for a week of traffic
- **Input:** `Traffic(count=100_000, mean_gap_s=6)` from demo/servers.py, which is about 14,000 trucks
  a day, with `--from 2026-03-02 --before 2026-03-09`. The line has a row for each whole meter `x`
  from 0 to 1,000, with the value `min(x, 1000 - x) / 2`.
- **Right answer:** the list, in seconds. A row every meter is an ordinary table for an engineer to
  export. The same line as three rows (`0,0`, `500,250` and `1000,0`) takes 9 s, of which 1.3 s is
  the program's CPU time, with the same fetches and the same list to within 0.2 kN·m. It needn't
  depend on the line being straight: a throwaway C program, in floats, that visits every axle at all
  1,001 rows found the worst effect to within 0.2 kN·m in 12 s.
- **What it did:** it gave the right list after 251 s, of which 242 s was CPU time. At that rate a
  year takes over three hours.
- Curved lines are slow too. One of 1,000 m with a row every 0.5 m took 226 s for a day of 28,000
  two-way trucks, and one of 300 m with a row every 0.1 m took 29 s for a day of 14,000. On 30 m
  with a row every 0.1 m, a month took 4 s. Each of these is one timing.

### For the owner to decide
These are all allowed by README.md or NOTES.md, but could hurt a user. Unless it says otherwise, the
line is `0,0`, `10,6` and `30,0`, the dates are the day of 2026-05-04, and a truck goes at 72 km/h
with 10,000 kg on its front axle and 30,000 kg 4 m behind.

1. **With distant scales, a faulty record at an ordinary speed gives no warning.** Take
   `--scales-at -1000`, a truck at 12:00:00 and 65 km/h, and one at 12:00:10.5 and 80 km/h. They
   meet on the bridge, for 4,393.5 kN·m. With a fault from 11:50:00 to 12:00:01, the second is listed
   alone at 2,235.9 kN·m with no warning, because the first was slower. Should the warning allow for
   slower trucks?
2. **A truck that's longer than `--max-length` can hide the worst crossing, with no warning.** Take
   5,000 kg with 35,000 kg 85 m behind at 12:00:00, one axle of 40,000 kg at 12:00:04.25, and one of
   50,000 kg at 12:10. `--top 1` lists 2,942.0 kN·m, and adding `--max-length 85` lists 4,413.0.
   Abnormal loads are the likeliest to be that long.
3. **A line that has lost its last rows is taken as a shorter bridge.** Without the row `30,0`, one
   truck gives 1,765.2 kN·m and not 2,235.9. A line may end on any value, and the report doesn't
   say where it starts or ends. Should the heading?
4. **One crawling truck makes one entry of all that pass it.** Twenty trucks a minute apart from 12:01
   are twenty crossings. With one more at 12:00 and 0.1 km/h, the whole list is one crossing of 21
   trucks, at 4,376.5 kN·m, with no warning. A busy long bridge does the same: the worst crossing of
   the bug's week has 6,185 trucks, and only one of its moments is listed.
5. **One odd record stops the whole run, and no option leaves it out.** That's so for a speed of 0, as
   in a queue, for a fetched axle of 0 kg, as when one is lifted, and for a speed of `"ERR"`, even in
   a faulty period or an `off` lane.
6. **Nothing warns that the dates aren't over.** With `--before` at the present moment, or a year
   ahead, the report reads as complete.
7. **A very slow truck from beyond the extra hour is left out with no warning.** Take
   `--scales-at -1000`, a truck at 22:59:59 on the 3rd and 1 km/h, and one at midnight. The 4th's
   list has 2,235.9 kN·m, and with `--from 2026-05-03` it's 4,429.3. Real traffic is unlikely to do this.

## 2027-01-09, of 764a5f9
The code is as it was for the review above, whose bug and gaps are still open. I looked where that
one didn't, and found one more bug about speed, a minor one, and no wrong answer.

### What I tried
All of it was through the built program, with stand-in servers.
- Replies that were gzipped, chunked, HTTP/1.0 or began with a byte-order mark, ten statuses, fields
  that were repeated, extra or renamed, and 20 forms of a record's time and a fault's end.
- 31 forms of a number in the line, with `--lanes` and without. Both read them alike.
- Signals during each kind of call, few file descriptors, `Retry-After`, and keys in the URLs. No run
  printed part of a list, and no message showed a key.
- A year of 3 million trucks, 60,000 faults, ids spread up to 2^62, and two hours of queues a day.
- Servers that take 50 ms to answer, and whether the listed trucks could really be where they're shown.

### Bug: a very long list takes half an hour where five minutes would do
- **Input:** `Traffic(count=3_000_000, mean_gap_s=10.3)` from demo/servers.py, which is a year as large
  as README.md's, with `demo/midspan.csv --from 2026-03-02 --before 2027-03-02` and
  `--lanes 1:up,2:down,3:off --top 1000000`. An engineer might ask for that many to study fatigue.
- **Right answer:** the list in about five minutes, nearly all of it for the 2.1 million calls. With
  `--top 100000`, 1.4 million calls take 195 s, of which 56 s is the program's CPU time. Putting the
  crossings in order should add only seconds: Python sorts 2.5 million pairs in 4 s.
- **What it did:** it listed a million crossings, in order, after 1,892 s, of which 1,467 s was CPU
  time. Each of these is one timing. `--top 10` takes 34 s, so ordinary lists aren't affected.

### For the owner to decide
These are allowed by README.md or NOTES.md, but could hurt a user. The numbers go on from the review
above, and the line, dates and truck are as they are there unless it says otherwise.

8. **With distant scales, the top of the list is trucks that drive through each other.** Take
   `--lanes 1:up,2:down --scales-at -240`, and two trucks in lane 1, at 12:00:00 and 72 km/h and at
   12:00:02.5 and 90 km/h. They're listed at 4,354.2 kN·m with their front axles 0.8 m apart in one
   lane, and no warning. Each alone does 2,235.9. The ranking seeks such pairs out. I took March from
   `Traffic(count=150_000, mean_gap_s=18)` on the demo's lanes, without any truck that was less than
   1 s behind another's tail in its lane. With the scales at -100, none of the top ten had trucks
   overlapping in one lane. At -300, five did. At -1000, all ten did, and the worst was 2,528.6 kN·m,
   while the first with no overlap was 13th, at 2,188.6. Should such a crossing carry a warning?
9. **A truck that's recorded twice, under two ids, counts twice.** Two records with the same time, lane,
   speed and axles give 4,471.8 kN·m, with both trucks in the very same place and no warning.
10. **A line with both signs may never show its worst effect of one sign.** With `0,0`, `15,6`, `30,0`,
    `42,-1.5` and `60,0`, a truck is listed at 2,196.7 kN·m. Its -555.7 on the second span isn't shown
    at any `--top`, though a beam may be much weaker that way. Should there be a list for each sign?
11. **Trucks can go missing with exit code 0 and no warning.** Take a truck at 12:00, and one at 13:00
    with 60,000 kg on its second axle, which does 4,001.1 kN·m. In each of these, the worst that's
    listed is 2,235.9:
    - The second is on page two, and the station calls its cursor `next_cursor`. A missing `next` ends
      the list, though a missing `to` in a fault is refused.
    - The station sends the second with a time in 1970, as after its clock is reset. It isn't counted.
    - Its total is given as 7,000 kg for 70,000, with `--top 1`. With `--top 2`, that stops the run.

    Nor does the report say when the first and last records were, so a station that has one day of the
    two years that were asked for gives a report headed with both years.
12. **A distant station makes a month take minutes.** Groups are fetched one after another, and most
    have two or three trucks. March of `Traffic(count=150_000, mean_gap_s=18)` on the demo's lanes takes
    2 s with servers on the same machine, and 226 s if each reply takes 50 ms. At that rate README.md's
    year would take about 50 minutes, with nothing printed meanwhile. Is it worth fetching several groups
    at once, even if a few turn out not to be needed?
13. **A station with a quota may never give a report.** If it allows 600 calls a minute, and then sends
    429 with no `Retry-After`, a week of the demo's traffic exits with 1 after 3 s. No option slows the
    calls, and another run starts from the beginning. `Retry-After: 60` is obeyed, but 150 ends the run.
14. **A station that always sends a new cursor keeps the run going for good,** as a live feed with
    empty pages would. I stopped it after 15 s and 220,000 pages, and it had printed nothing.
