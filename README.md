# Latency Omission Corrector

This command reads the traces of a load test, one for each worker that sent requests, and prints
their latency percentiles, both as measured and corrected for coordinated omission.

**Coordinated omission** happens when a load tester waits for a slow reply before it sends its next
request. It then skips the very moments when the server is worst, so its results look too good. If a
worker declares the fixed schedule that it meant to follow, this command corrects for that by
measuring each request from when it should have gone out.

## A first run

Build the command with `stet build`, which writes tmp/main. Then give it a trace:

    $ cat examples/stall.trace
    # This worker meant to send a request every 10 ms, but waited for each reply.
    unit ms
    schedule start=0 interval=10 count=5
    slot,sent,finished
    0,0,2
    1,10,50
    2,50,52
    3,52,54
    4,54,56

    $ tmp/main -p 50 -p 80 -p 100 examples/stall.trace
    Trace examples/stall.trace
      5 requests sent, 0 scheduled but never sent.
      Corrected: latencies run from when each request was due.

      percentile  raw (ms)  corrected (ms)
      p50            2.000          24.000
      p80            2.000          32.000
      max           40.000          40.000

The server stalled for 40 ms on the second request. The next three were due at 20, 30 and 40 ms, but
the worker held them back until the stall was over, and then each took 2 ms. So the raw figures say
that 80% of the requests finished within 2 ms. Counted from when they were due, those three took 32,
24 and 16 ms. The gap between raw and corrected is the waiting that the load tester left out, and
that users who arrived on schedule would have felt.

Name several traces, and the report begins with all their requests pooled. A section for each trace
follows.

    $ tmp/main -p 50 -p 90 -p 99 examples/paced.trace examples/unpaced.trace
    All 2 traces, pooled
      12 requests sent, 1 scheduled but never sent.
      Partly corrected: no schedule was declared for 3 requests in 1 trace, pooled as measured.

      percentile  raw (ms)  corrected (ms)  with unsent (ms)
      p50            2.000           2.500            20.000
      p90            9.500          44.000            52.000
      p99           52.000          52.000             never
    …

Without `-p`, it prints p50, p90, p99, p99.9 and the maximum. `-u` sets the report's unit to `ns`,
`us`, `ms` or `s`. Only `-p` and `--limit` may be repeated: a second `--from`, `--to`, `--every` or
`-u` is refused, even with the same value.

## Traces

A trace is a text file, which may begin with a byte-order mark. It may also come through a pipe, as in
`zcat worker.trace.gz | tmp/main /dev/stdin`.

    # Blank lines, and lines that begin with #, are skipped.
    unit ms
    schedule start=0 interval=10 count=4
    slot,sent,finished
    0,0,32.5
    1,32.5,34
    3,34,36

1. `unit` is `ns`, `us`, `ms` or `s`, and applies to every time in the file. Times are decimal
   numbers from 0 to 2^63 - 1 ns, no finer than a nanosecond. Each worker can use its own clock.
2. `schedule` is only for a worker that meant to send at fixed times. It declares `count` requests,
   in slots numbered from 0, with slot n due at `start + n × interval`. In place of `interval`,
   `rate=300` gives the requests per second, with up to nine decimal places.
3. The column names are `slot,sent,finished`. With no schedule, `sent,finished` will do.
4. Each request has a line, in any order. No two share a slot of a schedule, and a slot with no line
   was never sent. List a request that failed or timed out too, with the time when the worker gave
   up as its finish.
5. Every line is UTF-8, even a comment, and ends with LF or CR LF, even the last. A trace with no
   final line ending is refused, since it may have been cut off partway through a number.
6. A CR alone doesn't end a line. A comment is refused if it has a CR after its `#` with anything but
   white space after that, since it could hide a request or a schedule.

## Figures

- **A percentile** is the shortest time within which at least that share of the requests finished
  (the nearest rank, with no interpolation). It's rounded up for display.
- **raw** latencies run from the send to the finish.
- **corrected** latencies run from when the request was due, or from its send if that was sooner.
  A trace with no schedule stays as measured, in the pool too, and the report says so.
- **with unsent** appears if some scheduled requests were never sent. They have no latency, so the
  other columns leave them out, and may look too good. This column counts them as never finishing,
  and shows `never` where the percentile falls among them.

## Part of a run, and a timeline

`--from TIME`, `--to TIME` and `--every TIME` work alone or together. TIME is a number as in a trace,
followed directly by its unit, such as `10s` or `2.5ms`. They go by each request's **place**:

- With a schedule, it's the due time minus the schedule's start, whether the request went out late,
  early or never.
- Without one, it's the send time minus that trace's earliest send.

**This treats the workers as starting together,** whatever their clocks say.

The range holds the places from `--from` (or 0) up to, but not including, `--to` (or with no end).
Every figure and count of requests covers only the range, and each section notes how many were
outside it. Latencies are never cut short at its edges, and every trace is still checked in full.

`--every` adds a timeline of all the traces pooled, in windows of that length that begin at `--from`:

    $ tmp/main --from 10ms --every 20ms -p 50 -p 100 examples/paced.trace
    Range: from 10ms to the end
    …
    Timeline, every 20ms
      Corrected: latencies run from when each request was due.
      Never-sent requests count as never finishing.

      from (ms)  sent  never sent  p50 (ms)  max (ms)
      10            2           0     2.000     2.500
      30            2           0    44.000    52.000
      50            2           0    28.500    36.000
      70            2           0    20.000    20.500
      90            0           1     never     never
    …

Its percentiles are worked out as "with unsent" is, and an empty window shows `-`. The rows run
through the last window that holds a request, sent or not. More than 10,000 rows exits with 2, and
prints no figures.

## Passing or failing a run

`--limit PERCENT=TIME` prints a verdict in place of the report. PERCENT is as for `-p`, and TIME is as
for `--from`. It may be repeated, but can't be given with `-p` or `--every`.

    $ tmp/main --limit 50=20ms --limit 90=0.03s examples/paced.trace examples/unpaced.trace
    PASS p50 20.000 ms, limit 20ms (partly corrected)
    FAIL p90 52.000 ms, limit 0.03s (partly corrected)
    latency-corrector: 12 requests sent, 1 scheduled but never sent.

The figure is for all the traces pooled, within any `--from` and `--to`, and is worked out as "with
unsent" is. A limit passes if that's at most TIME, compared to the nanosecond, before any rounding
for display. It fails if the figure is `never`, or `-` because the range holds no requests. The
command exits with 0 if every limit passes, and with 4 if any fails.

Standard output has just a line for each limit. Notes follow on standard error, as the last line above
does, since a limit can pass in spite of what they say. They come whether the run passes or fails, in
this order, and one that can't be written exits with 3:

1. The counts of any never-sent requests, in the range and outside it.
2. `Sent early, and so measured from the send: 3 requests.`, if the range has any, in all the traces.
   Those requests weren't corrected, so check the schedule's clock if there are many.
3. `idle.trace: no requests in the range.`, for each trace that has none there, sent or never sent,
   in the order of the command line.

## Exit codes

The command exits with 1 for an invalid trace, 2 for a wrong command line or an unreadable file, and
3 if the output couldn't be written, or 141 if its pipe was closed. With none of those errors, it
exits with 4 if a limit fails, and otherwise with 0.

## What it can miss

Each of these can make a run look better than it was:

- A trace has no end marker, so one that's unfinished, or cut off between two lines, can be taken as
  whole. With a schedule, its missing requests count as never sent. With no schedule, it can pass a
  limit with no warning.
- A failed request counts as finished, so quick failures look like good latencies.
- Workers are treated as starting together, so `--from` also drops the beginning of one that started
  late.
- With no schedule, a request that's sent before `--from` is left out, even if it's still waiting
  then.
- The same file can't be given twice, but a copy of a trace counts again. So does a repeated line in
  a trace with no schedule.
- `-h` exits with 0, even beside `--limit`.

## What's proved, and what's only tested

`stet prove` proves these for every run that doesn't panic, as on an overflow, or run out of memory:

- **Reading.** The parser takes the unit and any schedule from the lines that declare them. It
  accepts a request's line exactly when it's valid, and adds just that request. It refuses a comment
  that hides text after a CR. No figures are printed unless every file was read to its end with no
  line refused, and no two traces come from the same disk and inode.
- **Figures.** For the traces as they were read, each place, latency and percentile meets its
  definition above. Overall percentiles are those of the individual requests pooled. Correction
  never lowers a percentile, and a trace with no schedule stays as measured.
- **Counts.** Every request, sent or never sent, is counted exactly once: outside the range, or
  inside it and in one row of any timeline. A row has the counts, and the figures "with unsent", of
  a report on just its window.
- **The report.** It has a section for each trace, after the pool's if there are several. Each says
  whether it was corrected, and counts any never-sent requests.
- **Limits.** A limit passes exactly when the range has requests, and at least PERCENT of them have
  a corrected latency of at most TIME, with a never-sent one counted as too slow. Unless there's an
  error or a call for help, each limit gets its `PASS` or `FAIL`, the notes are written, and the exit
  code is 0 if they all pass and 4 if not.

The way from what you type to what you see is otherwise only tested:

- Tests check that the command line is read correctly, including each limit's PERCENT and TIME.
- Tests check that every line of a file reaches the parser, that a file which ends inside a line or
  changes during the read is refused, and that two different files aren't taken for one.
- Tests check that a valid header is accepted, and how times are read. That's only proved of a time
  that's written out to the nanosecond, such as `1.500000` in ms.
- Tests check that each figure is printed correctly under the right label, and the rest of the
  output's words, names and order. They also check each error's message and exit code, and that a
  valid run has no error.

`stet test --scripts` runs the tests. They compare whole reports and verdicts with a simple model on
generated runs, make files fail and change at each step of a read, and run two million requests
through the built program.

## Time and memory

The command holds every latency in memory. Twenty million requests in four traces took about 6
seconds and 1.1 GB, or 1.4 GB with a timeline of 10,000 rows.

## Finding your way in the code

The command is src/main.stet. It has trace_files.stet read the traces into a `LoadTest`, from
load_test.stet, which measures and pools them. Then report.stet lays out the report, or verdicts.stet
judges the limits. A module's tests are beside it, and its lemmas are in src/proofs/. The tests in
src/end_to_end/ run the whole command on a simulated machine, and the scripts in test/ run the built
program.
