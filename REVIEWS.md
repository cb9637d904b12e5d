# Reviews

## 2027-01-06, at c4791a4

**No bug was found.**

### What was tried, on the built program

- About 9,000 random runs against a separate model in exact arithmetic: reports, ranges, timelines
  and limits, with mixed units, rates, exponents, early sends, ties, huge schedules and times up to
  2^63 - 1 ns. Most limits were within a nanosecond of their figure. Every figure, verdict and exit
  code agreed.
- Some 35 odd spellings of `--limit`, and odd traces: CR endings, NULs, extra cells, a schedule in a
  comment, two traces joined into one, and the program's own report.
- Links, copies, pipes, a pipe that stalls for 35 s, odd file names, a closed output, and a file that
  grows, shrinks or is replaced during the read. One that shrinks is rightly refused, though the
  message only says "it's busy".
- 21 million requests (8 s), 10,000 traces in 10,000 windows (4 s), a 300 MB line, and the timeline
  at 10,000 rows and one more.

### For the owner to decide

Each of these follows the rules as written, but can pass a build that you might want to fail.

1. **A trace that's unfinished can pass.** With `unit ms`, no schedule, and the requests `0,1`, `1,2`
   and `2,5000`, `--limit 99=10ms` fails. Without the last line it passes, with no warning. You've
   already chosen to have no end marker, but that was before limits, when a person saw the counts.
   Nor is a worker that's still running usually noticed, though NOTES.md may read that way: with one
   adding a line every 10 ms, 98 of 100 runs passed, 2 were refused, and the finished trace failed.
   With a schedule, the missing lines do count as never sent. Should a limit's line give the number
   of requests?
2. **A schedule on the wrong clock turns correction off, and a limit's line doesn't show it.** Take
   `unit ms`, `schedule start=0 interval=10 count=3`, and the requests `0,0,10`, `1,500,510` and
   `2,900,910`. `--limit 100=20ms` fails at 890 ms. With `start=1800000000000`, a wall-clock time,
   every request counts as early, and it prints only `PASS max 10.000 ms, limit 20ms (corrected)`.
   The report would have said "Sent early, and so measured from the send: 3 requests." Should that
   note go to standard error, as the never-sent counts do?
3. **A worker that recorded nothing goes unmentioned.** Add a trace with just `unit ms` and
   `sent,finished` to examples/unpaced.trace, and `--limit 99=10ms` passes as before. The report would
   have shown "0 requests sent" for it. Should that be noted too?
4. **A request that failed counts as finished.** README.md says to list it with the time when the
   worker gave up. So a run whose requests all time out at 100 ms (`0,100` and `100,200`) passes
   `--limit 100=250ms`. Should a trace be able to mark a request as failed?
5. **Help exits with 0, even with a limit.** `--limit 99=1ms -h examples/unpaced.trace` does, and
   without `-h` it exits with 4. It takes a stray `-h` in a build script, so the risk is small.
