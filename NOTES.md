# Notes

## Rules that must always hold
1. A scheduled request's corrected latency runs from when it should have gone out, or from when it
   did if that was sooner. So correction never makes my results look better than they were measured.
2. A trace that declares no schedule stays as measured, and the report says so. A schedule is never
   guessed.
3. A percentile is the shortest time within which at least that share of the requests finished.
4. Overall percentiles come from all the requests pooled, and never from the workers' percentiles.
   No file is counted twice, whatever happens to its names during the run. Every request, sent or
   never sent, is counted exactly once: outside the range, or inside it and in exactly one window of
   any timeline.
5. A scheduled request that was never sent is always reported, and is never given a made-up latency.
6. If a trace can't be read in full, or a CR could hide a request or a schedule in it, I get an error
   that says where, and no figures.
7. Choosing a range or windows never changes a request's latency, and never turns a sent request
   into a never-sent one. A timeline's row has the counts and figures that I'd get by asking for
   just that part of the range.
8. A run that's checked against limits exits with 0 only if it meets every one of them. A verdict
   never depends on the unit that its figure is shown in, or on the other limits.
9. With a verdict, I'm always told if requests in the range were sent early, and of each trace that
   has none there.

## Other rules

### Files
- A file that's given twice, under any name, is refused with exit code 2. That's before any trace is
  read if it shows from the start, and otherwise when the second name is opened.
- A new file isn't taken for one that was read and then removed. Only with more traces than half the
  system's limit on open files can it be refused as a repeat, if it gets the removed one's inode.
- A file is refused, with exit code 2, if its size or modification time changes during the read. One
  whose worker is still running is refused for this only if the worker writes to it in that time.
- A pipe is read until its writer closes it.

### Traces
- White space in a trace is spaces, tabs, form feeds and CRs. So anything else after a CR in a
  comment is refused, even another `#` or a no-break space.
- In a trace with no schedule, slots have to be whole numbers from 0, but are otherwise ignored.
- A trace may have no requests. Its raw and corrected percentiles are shown as `-`.
- A due time that falls between two nanoseconds is rounded down, and so is its request's place.
- A schedule can run past 2^63 - 1 ns, the largest TIME. With no `--to`, those requests are in the
  range too, and in the timeline.

### Options and output
- With one trace there's no pooled section, since it would be the same.
- Percentiles are printed in the order asked for. Each is above 0 and at most 100, with up to six
  decimal places, and 100 is labeled `max`.
- `--to` has to be above `--from`. That defaults to 0, so `--to 0s` is always refused.
- A timeline's last window stops at `--to`, so it may be shorter than the others.
- A timeline with too many rows is only refused once every trace has been read, so an invalid trace
  is reported first.
- A verdict's `never` has no unit. It's also the figure, in place of `-`, if the range has requests
  but none of them was sent.
- The same percentile may have several limits, and a repeated limit gets a line each time.
