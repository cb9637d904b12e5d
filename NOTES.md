# Notes

## Open questions about the spec
- **What about a request that goes out before it's due?** Measured from its due time, as the spec
  says, it would look faster than it was, or even negative. For now it's measured from when it was
  sent, and the report counts such requests.
- **What does "corrected" mean for a mix of scheduled and unscheduled workers?** For now the overall
  corrected figures pool every request, with the unscheduled ones as measured, and the report says
  how many of those there are.
- **Should a trace have to end with a marker?** One that stops partway through a line is refused,
  and so is a complete one with no final line ending, since it looks the same. But one that stops
  exactly between two lines passes for a whole one. Its lost lines go unnoticed, or with a schedule
  count as never sent. A required last line such as `end` would catch that, but every worker would
  have to write it, and every existing trace would be refused.

## Rules that must always hold
1. A scheduled request's corrected latency runs from when it should have gone out, or from when it
   did if that was sooner.
2. A trace that declares no schedule stays as measured, and the report says so. A schedule is never
   guessed.
3. Correction never makes my results look better than they were measured.
4. A percentile is the shortest time within which at least that share of the requests finished.
5. Overall percentiles come from all the requests pooled, with each counted once, and never from the
   workers' percentiles.
6. A scheduled request that was never sent is always reported, and is never given a made-up latency.
7. If a trace can't be read in full, I get an error that says where, and no figures.

## Other rules
- A file that's given twice, under any name, is refused. Two files with equal contents are two
  workers.
- A file whose size or modification time changes while it's being read is refused, with exit code 2.
  That includes one that a worker is still adding to. A pipe is read until its writer closes it.
- With one trace there's no pooled section, since it would be the same.
- In a trace with no schedule, slots have to be whole numbers from 0, but are otherwise ignored, and
  may repeat.
- A trace may have no requests. Its raw and corrected percentiles are shown as `-`.
- A due time that falls between two nanoseconds is rounded down.
- Percentiles are printed in the order asked for. Each is above 0 and at most 100, with up to six
  decimal places, and 100 is labeled `max`.
