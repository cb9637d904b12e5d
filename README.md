# Latency Omission Corrector

A load tester that waits for a slow reply before it sends again skips the moments when the server
was worst, so its results look too good. This command reads one trace for each worker, and prints
raw and corrected latency percentiles, for each worker and for all their requests pooled.

Build it with `stet build`, which writes tmp/main. Then:

    $ tmp/main -p 50 -p 90 -p 99 examples/paced.trace examples/unpaced.trace
    All 2 traces, pooled
      12 requests sent, 1 scheduled but never sent.
      Partly corrected: no schedule was declared for 3 requests in 1 trace, pooled as measured.

      percentile  raw (ms)  corrected (ms)  with unsent (ms)
      p50            2.000           2.500            20.000
      p90            9.500          44.000            52.000
      p99           52.000          52.000             never

A section for each trace follows. Without `-p`, it prints p50, p90, p99, p99.9 and the maximum.
`-u` sets the report's unit to `ns`, `us`, `ms` or `s`.

It exits with 1 for an invalid trace, 2 for a wrong command line or an unreadable file, and 3 if the
report couldn't be written, or 141 if its pipe was closed. It holds every latency in memory: 20
million requests in four traces took about 6 seconds and 1.1 GB.

## Traces

    # Blank lines, and lines that begin with #, are skipped.
    unit ms
    schedule start=0 interval=10 count=4
    slot,sent,finished
    0,0,32.5
    1,32.5,34
    3,34,36

1. `unit` is `ns`, `us`, `ms` or `s`, and applies to every time in the file. Times are decimal
   numbers from 0 to 2^63 - 1 ns, no finer than a nanosecond. Each worker can use its own clock.
2. `schedule` is only for a worker that meant to send at fixed times. It declares `count` requests,
   in slots numbered from 0, with slot n due at `start + n × interval`. In place of `interval`,
   `rate=300` gives the requests per second, with up to nine decimal places.
3. The column names are `slot,sent,finished`. With no schedule, `sent,finished` will do.
4. Each request has a line, in any order. No two share a slot of a schedule, and a slot with no line
   was never sent. List a request that failed or timed out too, with the time when the worker gave
   up as its finish.
5. Every line is UTF-8, even a comment, and ends with LF or CR LF, even the last. A trace with no
   final line ending is refused, since it may have been cut off partway through a number.

## Figures

- **A percentile** is the shortest time within which at least that share of the requests finished
  (the nearest rank, with no interpolation). It's rounded up for display.
- **raw** latencies run from the send to the finish.
- **corrected** latencies run from when the request was due, or from its send if that was sooner.
  A trace with no schedule stays as measured, in the pool too, and the report says so.
- **with unsent** appears if some scheduled requests were never sent. They have no latency, so the
  other columns leave them out, and may look too good. This column counts them as never finishing,
  and shows `never` where the percentile falls among them.

## What's proved, and what's tested

**Proved of each line that the parser is given:**

- The unit, the schedule and the columns are those that their lines declare, and they stay so. A
  schedule only comes from a line that begins with `schedule`.
- After the column names, a line is accepted exactly when it's valid. Each request's line adds just
  that request, and keeps the earlier ones.
- A blank line or a UTF-8 comment is accepted anywhere. It changes nothing, and nor does a refused
  line.
- A time that's written with all its places, down to the nanosecond, is read exactly.

Only tested: splitting a file into lines and passing on every one, refusing a file that ends inside a
line or changes during the read, other spellings of a time (such as `1.5` or `1e-3`), which times
are refused, accepting a valid header, and the error messages. A trace that was cut off exactly
between two lines isn't noticed.

**Proved of the figures, for the traces as they were read:**

- Each request has the raw and the corrected latency defined above, and with no schedule they're the
  same.
- Each percentile, in all three columns, meets the definition above.
- Each trace has a section of its own, and reaches the pool exactly once. The overall percentiles
  are those of all the workers' individual requests.
- A corrected percentile is never below the raw one, nor one with unsent below the corrected one.
- A schedule's sent and never-sent requests add up to its count.

**Proved of the command:**

- It reads one trace from each file that's named, and prints no figures unless every read reached
  the end of its file with no error, and the parser refused no line.
- If it exits with 0, other than for help, it printed the report on just those traces: the pool's
  section if there are several, and then each trace's.
- A section's notes say "Corrected" if all its traces declared a schedule, "Not corrected" if none
  did, and otherwise "Partly corrected". They give the count of never-sent requests if there are
  any.
- The legend on never-sent requests is printed exactly when there are some.

The proofs stop at a section's table. The choice of its columns is proved, and so is the rounding
for display, which only goes up, and by less than the last digit. Writing the figures out and
placing them is only tested. So are the titles, the rest of the notes' words and numbers, parsing
the command line, the usual percentiles, refusing a repeated file, which exit code a failure gets,
and that a valid run succeeds.

The tests compare every line of the report with a simple model, on generated runs with intervals and
rates, mixed units and any percentiles. They fail the disk at each call, cut a trace off at each
byte of a line, shrink, grow and overwrite one at each step of its read, and run two million
requests through the built program.

The claims are about runs that don't panic or run out of memory. Overflows and indexes that aren't
proved safe are checked at run time.
