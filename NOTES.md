# Notes

## Rules that must always hold
1. A scheduled request's corrected latency runs from when it should have gone out, or from when it
   did if that was sooner.
2. A trace that declares no schedule stays as measured, and the report says so. A schedule is never
   guessed.
3. Correction never makes my results look better than they were measured.
4. A percentile is the shortest time within which at least that share of the requests finished.
5. Overall percentiles come from all the requests pooled, with each counted once, and never from the
   workers' percentiles.
6. A scheduled request that was never sent is always reported, and is never given a made-up latency.
7. If a trace can't be read in full, I get an error that says where, and no figures.
8. Every request, sent or never sent, is counted exactly once: outside the range, or inside it and
   in exactly one window of any timeline.
9. Choosing a range or windows never changes a request's latency, and never turns a sent request
   into a never-sent one.
10. A timeline's row has the counts and figures that I'd get by asking for just that part of the
    range.
11. A run that's checked against limits exits with 0 only if it meets every one of them.
12. A verdict never depends on the unit that its figure is shown in, or on the other limits.
13. No file is counted twice, whatever happens to its names during the run.
14. A CR never hides a request or a schedule without an error.
15. With a verdict, I'm always told if requests in the range were sent early, and of each trace that
    has none there.

## Other rules
- A file that's given twice, under any name, is refused with exit code 2. That's before any trace is
  read if it shows from the start, and otherwise when the second name is opened. Two files with equal
  contents are two workers.
- A new file isn't taken for one that was read and then removed. Only with more traces than half the
  system's limit on open files can it be refused as a repeat, if it gets the removed one's inode.
- A file whose size or modification time changes while it's being read is refused, with exit code 2.
  That includes one that a worker is still adding to. A pipe is read until its writer closes it.
- White space in a trace is spaces, tabs, form feeds and CRs. So anything else after a CR in a
  comment is refused, even another `#` or a no-break space.
- With one trace there's no pooled section, since it would be the same.
- In a trace with no schedule, slots have to be whole numbers from 0, but are otherwise ignored, and
  may repeat.
- A trace may have no requests. Its raw and corrected percentiles are shown as `-`.
- A due time that falls between two nanoseconds is rounded down, and so is its request's place.
- Percentiles are printed in the order asked for. Each is above 0 and at most 100, with up to six
  decimal places, and 100 is labeled `max`.
- `--to 0s` is refused even with no `--from`, since that defaults to 0.
- A timeline's last window stops at `--to`, so it may be shorter than the others.
- A schedule can run past 2^63 - 1 ns, the largest TIME. With no `--to`, those requests are in the
  range too, and in the timeline.
- A timeline with too many rows is only refused once every trace has been read, so an invalid trace
  is reported first.
- A limit whose percentile falls among never-sent requests fails, and its figure is `never`, with no
  unit. That includes a range in which none of the requests was sent.
- With `--limit`, never-sent requests are counted on standard error, after the verdicts: one line if
  the range has any, and one if any are outside it.
- The same percentile may have several limits, and a repeated limit gets a line each time.
