# Reviews

## 2027-01-06, at c4791a4

**No bug was found.**

### What was tried, on the built program

- About 9,000 random runs against a separate model in exact arithmetic: reports, ranges, timelines
  and limits, with mixed units, rates, exponents, early sends, ties, huge schedules and times up to
  2^63 - 1 ns. Most limits were within a nanosecond of their figure. Every figure, verdict and exit
  code agreed.
- Some 35 odd spellings of `--limit`, and odd traces: CR endings, NULs, extra cells, a schedule in a
  comment, two traces joined into one, and the program's own report.
- Links, copies, pipes, a pipe that stalls for 35 s, odd file names, a closed output, and a file that
  grows, shrinks or is replaced during the read. One that shrinks is rightly refused, though the
  message only says "it's busy".
- 21 million requests (8 s), 10,000 traces in 10,000 windows (4 s), a 300 MB line, and the timeline
  at 10,000 rows and one more.

### For the owner to decide

Each of these follows the rules as written, but can pass a build that you might want to fail.

1. **A trace that's unfinished can pass.** With `unit ms`, no schedule, and the requests `0,1`, `1,2`
   and `2,5000`, `--limit 99=10ms` fails. Without the last line it passes, with no warning. You've
   already chosen to have no end marker, but that was before limits, when a person saw the counts.
   Nor is a worker that's still running usually noticed, though NOTES.md may read that way: with one
   adding a line every 10 ms, 98 of 100 runs passed, 2 were refused, and the finished trace failed.
   With a schedule, the missing lines do count as never sent. Should a limit's line give the number
   of requests?
2. **A schedule on the wrong clock turns correction off, and a limit's line doesn't show it.** Take
   `unit ms`, `schedule start=0 interval=10 count=3`, and the requests `0,0,10`, `1,500,510` and
   `2,900,910`. `--limit 100=20ms` fails at 890 ms. With `start=1800000000000`, a wall-clock time,
   every request counts as early, and it prints only `PASS max 10.000 ms, limit 20ms (corrected)`.
   The report would have said "Sent early, and so measured from the send: 3 requests." Should that
   note go to standard error, as the never-sent counts do?
3. **A worker that recorded nothing goes unmentioned.** Add a trace with just `unit ms` and
   `sent,finished` to examples/unpaced.trace, and `--limit 99=10ms` passes as before. The report would
   have shown "0 requests sent" for it. Should that be noted too?
4. **A request that failed counts as finished.** README.md says to list it with the time when the
   worker gave up. So a run whose requests all time out at 100 ms (`0,100` and `100,200`) passes
   `--limit 100=250ms`. Should a trace be able to mark a request as failed?
5. **Help exits with 0, even with a limit.** `--limit 99=1ms -h examples/unpaced.trace` does, and
   without `-h` it exits with 4. It takes a stray `-h` in a build script, so the risk is small.

## 2027-01-06, a second review, at 55ebf22

**One bug was found.** It needs a file or a link to change during the run, so it should be rare.

### Bug: a file that's given twice can be counted twice

It happens if a name comes to mean that file while an earlier trace is still being read. In bash:

    printf 'unit ms\nsent,finished\n0,1\n1,2\n' > fast.trace
    printf 'unit ms\nsent,finished\n0,500\n500,1000\n1000,1500\n' > slow.trace
    rm -f new.trace
    tmp/main --limit 50=10ms <(sleep 1; cp fast.trace new.trace; cat slow.trace) new.trace new.trace

- **The right answer** is exit code 2 and no figures, as when new.trace is there from the start.
  NOTES.md says that a file given twice, under any name, is refused, and its rule 5 says that each
  request is counted once. Counted once, these requests give `FAIL p50 500.000 ms` and exit code 4.
- **The program** printed `PASS p50 1.000 ms, limit 10ms (not corrected)` and exited with 0, with no
  warning, in 10 runs of 10. Its report says "7 requests sent", though there are 5.
- **It doesn't take a pipe or a missing file.** Run it on `big.trace fast.trace latest.trace`, where
  big.trace has 5,000,000 requests and latest.trace is a link to slow.trace. After 0.2 s, run
  `ln -sfn fast.trace latest.trace`. It pooled fast.trace twice ("5,000,004 requests sent") and exited
  with 0, in 5 runs of 5. With the link moved beforehand, it's refused.

### What else was tried, on the built program

- 20,000 spellings of a time against exact arithmetic, with signs, exponents, hundreds of zeros,
  values near 2^63, 2^64 and 2^128, and junk. Each was read exactly or rightly refused.
- Some 45 odd command lines: empty, repeated, joined and misplaced options, `--`, and folders.
- Named pipes with late writers, a trace that arrives a byte at a time (with a byte-order mark and
  CR LF), signals during the read, slow, full and non-blocking outputs, and a limit on file size.
- Two million latencies in eight shapes that can upset a sort, slots that could collide in a hash
  table, 1,000 percentiles in 10,000 rows, 20,000 limits, and 50,000 traces with only 32 open files
  allowed. None took 2 s. README.md's time and memory for 20 million requests are about right.

### For the owner to decide

These add to the five above. Each follows the rules as written, but can pass a slow run.

6. **A worker that starts late can lose its slow requests to a warm-up.** With `unit s` and no
   schedules, give one worker `0,0.01`, `10,10.01`, `20,20.01` and `30,30.01`, and another, on the same
   clock, `20,25` and `25,30`. `--from 10s --limit 100=1s` passes at 10 ms, since workers are treated
   as starting together, which puts all of the second one outside the range. Should a limit say how
   many sent requests were left out, as the report does?
7. **A stall that begins just before `--from` is missed, if there's no schedule.** With `unit s` and
   the requests `0,0.01`, `9,60` and `60,60.01`, `--from 10s --limit 100=1s` passes at 10 ms, though the
   server hung for nearly all of the range. Should requests still waiting at `--from` be noted?
8. **Copied requests count again.** With the bug's files, `--limit 50=10ms slow.trace fast.trace`
   fails, and adding a copy of fast.trace makes it pass. So does a repeated line in a trace that has
   slots but no schedule: `0,0,1` and `1,1,501` (in ms) fail `--limit 60=10ms`, and pass with `0,0,1`
   added again. NOTES.md allows both. Should equal files or repeated slots get a warning?
9. **A second `--from` or `--to` replaces the first.** On examples/paced.trace,
   `--to 50ms --limit 100=40ms` fails, and adding `--to 10ms` passes. That's usual for a command, but
   `--limit` may be repeated and prints no `Range:` line, so someone may give each limit its own range
   and not see that only the last applies. Should a repeat be refused?
