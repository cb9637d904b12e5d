# Latency Omission Corrector

A load tester that waits for a slow reply before it sends again skips the moments when the server
was worst, so its results look too good. This command reads one trace for each worker, and prints
raw and corrected latency percentiles, for each worker and for all their requests pooled.

Build it with `stet build`, which writes tmp/main. Then:

    $ tmp/main -p 50 -p 90 -p 99 examples/paced.trace examples/unpaced.trace
    All 2 traces, pooled
      12 requests sent, 1 scheduled but never sent.
      Partly corrected: no schedule was declared for 3 requests in 1 trace, pooled as measured.

      percentile  raw (ms)  corrected (ms)  with unsent (ms)
      p50            2.000           2.500            20.000
      p90            9.500          44.000            52.000
      p99           52.000          52.000             never

A section for each trace follows. Without `-p`, it prints p50, p90, p99, p99.9 and the maximum.
`-u` sets the report's unit to `ns`, `us`, `ms` or `s`. Only `-p` and `--limit` may be repeated: a
second `--from`, `--to`, `--every` or `-u` is refused, even with the same value.

It exits with 1 for an invalid trace, 2 for a wrong command line or an unreadable file, and 3 if the
report couldn't be written, or 141 if its pipe was closed. With none of those errors, it exits with 4
if a limit fails. It holds every latency in memory: 20 million requests in four traces took about 6
seconds and 1.1 GB, or 1.4 GB with a timeline of 10,000 rows.

## Traces

    # Blank lines, and lines that begin with #, are skipped.
    unit ms
    schedule start=0 interval=10 count=4
    slot,sent,finished
    0,0,32.5
    1,32.5,34
    3,34,36

1. `unit` is `ns`, `us`, `ms` or `s`, and applies to every time in the file. Times are decimal
   numbers from 0 to 2^63 - 1 ns, no finer than a nanosecond. Each worker can use its own clock.
2. `schedule` is only for a worker that meant to send at fixed times. It declares `count` requests,
   in slots numbered from 0, with slot n due at `start + n × interval`. In place of `interval`,
   `rate=300` gives the requests per second, with up to nine decimal places.
3. The column names are `slot,sent,finished`. With no schedule, `sent,finished` will do.
4. Each request has a line, in any order. No two share a slot of a schedule, and a slot with no line
   was never sent. List a request that failed or timed out too, with the time when the worker gave
   up as its finish.
5. Every line is UTF-8, even a comment, and ends with LF or CR LF, even the last. A trace with no
   final line ending is refused, since it may have been cut off partway through a number. There's
   no end marker, so a trace that was cut off exactly between two lines passes for a whole one. Its
   lost lines go unnoticed, or with a schedule count as never sent.
6. A CR alone doesn't end a line. A comment is refused if it has a CR after its `#` with anything but
   white space after that, since it could hide a request or a schedule.

## Figures

- **A percentile** is the shortest time within which at least that share of the requests finished
  (the nearest rank, with no interpolation). It's rounded up for display.
- **raw** latencies run from the send to the finish.
- **corrected** latencies run from when the request was due, or from its send if that was sooner.
  A trace with no schedule stays as measured, in the pool too, and the report says so.
- **with unsent** appears if some scheduled requests were never sent. They have no latency, so the
  other columns leave them out, and may look too good. This column counts them as never finishing,
  and shows `never` where the percentile falls among them.

## Part of a run, and a timeline

`--from TIME`, `--to TIME` and `--every TIME` work alone or together. TIME is a number as in a trace,
followed directly by its unit, such as `10s` or `2.5ms`. They go by each request's **place**:

- With a schedule, it's the due time minus the schedule's start, whether the request went out late,
  early or never.
- Without one, it's the send time minus that trace's earliest send.

**This treats the workers as starting together,** whatever their clocks say.

The range holds the places from `--from` (or 0) up to, but not including, `--to` (or with no end).
Every figure and count of requests covers only the range, and each section notes how many were
outside it. Latencies are never cut short at its edges, and every trace is still checked in full.

`--every` adds a timeline of all the traces pooled, in windows of that length that begin at `--from`:

    $ tmp/main --from 10ms --every 20ms -p 50 -p 100 examples/paced.trace
    Range: from 10ms to the end
    …
    Timeline, every 20ms
      Corrected: latencies run from when each request was due.
      Never-sent requests count as never finishing.

      from (ms)  sent  never sent  p50 (ms)  max (ms)
      10            2           0     2.000     2.500
      30            2           0    44.000    52.000
      50            2           0    28.500    36.000
      70            2           0    20.000    20.500
      90            0           1     never     never

Its percentiles are worked out as "with unsent" is, and an empty window shows `-`. The rows run
through the last window that holds a request, sent or not. More than 10,000 rows exits with 2, and
prints no figures.

## Passing or failing a run

`--limit PERCENT=TIME` prints a verdict in place of the report. PERCENT is as for `-p`, and TIME is as
for `--from`. It may be repeated, but can't be given with `-p` or `--every`.

    $ tmp/main --limit 50=20ms --limit 90=0.03s examples/paced.trace examples/unpaced.trace
    PASS p50 20.000 ms, limit 20ms (partly corrected)
    FAIL p90 52.000 ms, limit 0.03s (partly corrected)
    latency-corrector: 12 requests sent, 1 scheduled but never sent.

The figure is for all the traces pooled, within any `--from` and `--to`, and is worked out as "with
unsent" is. A limit passes if that's at most TIME, compared to the nanosecond, before any rounding
for display. It fails if the figure is `never`, or `-` because the range holds no requests. The
command exits with 0 if every limit passes, and with 4 if any fails.

Standard output has just a line for each limit. Notes follow on standard error, as the last line above
does, since a limit can pass in spite of what they say. They come whether the run passes or fails, in
this order, and one that can't be written exits with 3:

1. The counts of any never-sent requests, in the range and outside it.
2. `Sent early, and so measured from the send: 3 requests.`, if the range has any, in all the traces.
   Those requests weren't corrected, so check the schedule's clock if there are many.
3. `idle.trace: no requests in the range.`, for each trace that has none there, sent or never sent,
   in the order of the command line.

## What's proved, and what's tested

**Proved of each line that the parser is given:**

- The unit, the schedule and the columns are those that their lines declare, and they stay so. A
  schedule only comes from a line that begins with `schedule`.
- After the column names, a line is accepted exactly when it's valid. Each request's line adds just
  that request, and keeps the earlier ones.
- A blank line is accepted anywhere. So is a UTF-8 comment, unless it has a CR after its `#` with
  anything but white space after that, and then it's refused. Neither changes anything, and nor does
  a refused line.
- A time that's written out to the nanosecond, such as `1.500000` in ms, is read exactly.

**Proved of the figures, for the traces as they were read:**

- Each request has the place and the raw and corrected latencies defined above, whatever the range
  or the windows. With no schedule, its two latencies are the same.
- Each percentile, in all three columns, meets the definition above.
- Each trace has a section of its own, and reaches the pool exactly once. The overall percentiles
  are those of all the workers' individual requests in the range.
- A corrected percentile is never below the raw one, nor one with unsent below the corrected one.
- A schedule's sent and never-sent requests, inside the range and outside it, add up to its count.
  Only a slot with no line counts as never sent.
- Every request, sent or not, is counted exactly once: outside the range, or inside it and in exactly
  one row of any timeline.
- A timeline's row has the counts, and the figures "with unsent", of a report on just its window.
- The rows are the windows in order, through the last that holds a request. A timeline is too long
  exactly when that would take more than 10,000.
- Each limit has a verdict, in order, whose figure is the pool's "with unsent".
- A limit passes exactly when the range has requests, and at least PERCENT of them have a corrected
  latency of at most TIME. A never-sent request counts as too slow. So neither the report's unit nor
  another limit can change a verdict.
- A limit that passes would also pass on the raw latencies.

**Proved of the command:**

- It reads one trace from each file that's named, and prints no figures unless every read reached
  the end of its file with no error, and the parser refused no line.
- No file is counted twice: of the open files that the traces are read from, no two have the same
  disk and inode, whatever has happened to their names.
- If it exits with 0 with no `--limit`, other than for help, it printed the report on just those
  traces: the pool's section if there are several, then each trace's, and then any timeline.
- With `--limit`, it exits with 0, other than for help, only if those traces meet every limit. A run
  with no error exits with 0 if they do, and with 4 if they don't.
- With `--limit` and no error, it prints just a line for each limit, which begins with its `PASS` or
  `FAIL` and ends with how much was corrected. It also writes to standard error the counts of any
  never-sent requests, in the range and outside it, the count of any that were sent early in the
  range, and a note for each trace that has no request there.
- A section's notes say "Corrected" if all its traces declared a schedule, "Not corrected" if none
  did, and otherwise "Partly corrected". They give the count of never-sent requests in the range if
  there are any.
- The report's legend on never-sent requests is printed exactly when the range has some.

**Only tested.** The proofs cover how the figures and verdicts are worked out, but not all of the
way from what you type to what you see:

- **The command line:** reading it, and passing on the times and percentiles that it gives, or the
  default percentiles. That includes each limit's PERCENT and TIME, and refusing a repeated option.
- **Files:** splitting one into lines and passing on every line, refusing one that ends inside a
  line or changes during the read, and not taking two different files for the same one.
- **A trace's text:** other spellings of a time (such as `1.5` or `1e-3`), which times are refused,
  and accepting a valid header.
- **Printing the figures:** that each is written correctly, with the right label, in the tables and
  on a limit's line. Two of the steps are proved: choosing a trace's or the pool's columns, and
  rounding for display, which only goes up, and by less than the last digit.
- **The rest of the output:** the titles, all of the timeline's text, the time on a limit's line,
  what's said about the range and when, and the notes' other words and numbers. So are the order of
  a verdict's notes, the traces' names in them, and that a trace with requests gets no such note.
- **Errors:** their messages, which exit code each gets, and that a valid run has none.

**Not guaranteed:** that a trace holds the whole run. One that was cut off exactly between two
lines, or whose worker is still running, can be taken as complete. If it has no schedule, a limit can
then pass with no warning.

The tests compare every line of the report with a simple model, on generated runs with intervals and
rates, mixed units, ranges, timelines and any percentiles, and do the same for limits and their exit
codes. They fail the disk at each call, cut a trace off at each byte of a line, and shrink, grow and
overwrite one at each step of its read. They move the traces' links at each step of a run, and end
comments with several mixes of CR and LF. They run two million requests through the built program, check
them against limits, and split them and a huge schedule into 10,000 windows.

The claims are about runs that don't panic or run out of memory. Overflows and indexes that aren't
proved safe are checked at run time.
