// Ranges and timelines.
import server/scenarios { run_command, write_file }
import ../main { printed, refusal, stalled, with_tool }

// The words of each line that a successful run prints.
fn printed_words(arguments: Str) -> List<List<Text>> {
  result = run_command(arguments)
  expect result.exit_code == 0
  result.stdout.lines().map(line => line.words().map(word => "{word}"))
}

test "a range leaves out a warm-up, and says what it left out" with scenarios {
  with_tool(() => {
    write_file(
      "a.trace",
      """
        unit ms
        schedule start=1000 interval=10 count=5
        slot,sent,finished
        0,1000,1025
        2,1025,1027
        3,1030,1033
        4,1039,1040

        """,
    )
    expect run_command("--from 0.02s -p 50 -p 100 a.trace") == printed("""
      Range: from 0.02s to the end

      Trace a.trace
        3 requests sent, 0 scheduled but never sent.
        Corrected: latencies run from when each request was due.
        Sent early, and so measured from the send: 1 request.
        Outside the range: 1 request sent, 1 scheduled but never sent.

        percentile  raw (ms)  corrected (ms)
        p50            2.000           3.000
        max            3.000           7.000

      """)
  })
}

test "a timeline follows the traces, and precedes the legend" with scenarios {
  with_tool(() => {
    write_file("a.trace", stalled)
    expect run_command("--every 20ms -p 50 -p 100 a.trace") == printed("""
      Trace a.trace
        3 requests sent, 1 scheduled but never sent.
        Corrected: latencies run from when each request was due.

        percentile  raw (ms)  corrected (ms)  with unsent (ms)
        p50            2.000          24.000            24.000
        max           32.500          32.500             never

      Timeline, every 20ms
        Corrected: latencies run from when each request was due.
        Never-sent requests count as never finishing.

        from (ms)  sent  never sent  p50 (ms)  max (ms)
        0             2           0    24.000    32.500
        20            1           1     6.000     never

      A request that was never sent has no latency, so "raw" and "corrected" leave it out, and may
      look too good. "with unsent" is "corrected" with each one counted as never finishing.

      """)
  })
}

test "a timeline pools the traces, and its last window stops where the range does" with scenarios {
  with_tool(() => {
    write_file(
      "a.trace",
      """
        unit ms
        schedule start=100 interval=10 count=6
        slot,sent,finished
        0,100,101
        1,109,150
        2,150,152
        4,152,153

        """,
    )
    write_file(
      "b.trace",
      """
        unit us
        sent,finished
        5010000,5014000
        5000000,5001000
        5035000,5036000
        5034000,5094000

        """,
    )
    expect run_command("--from 10ms --to 35ms --every 20ms -p 50 -p 100 a.trace b.trace")
      == printed("""
        Range: from 10ms to 35ms

        All 2 traces, pooled
          4 requests sent, 1 scheduled but never sent.
          Partly corrected: no schedule was declared for 2 requests in 1 trace, pooled as measured.
          Sent early, and so measured from the send: 1 request.
          Outside the range: 4 requests sent, 1 scheduled but never sent.

          percentile  raw (ms)  corrected (ms)  with unsent (ms)
          p50            4.000          32.000            41.000
          max           60.000          60.000             never

        Trace a.trace
          2 requests sent, 1 scheduled but never sent.
          Corrected: latencies run from when each request was due.
          Sent early, and so measured from the send: 1 request.
          Outside the range: 2 requests sent, 1 scheduled but never sent.

          percentile  raw (ms)  corrected (ms)  with unsent (ms)
          p50            2.000          32.000            41.000
          max           41.000          41.000             never

        Trace b.trace
          2 requests sent.
          Not corrected: no schedule was declared, so latencies stay as measured.
          Outside the range: 2 requests sent.

          percentile  raw (ms)
          p50            4.000
          max           60.000

        Timeline, every 20ms
          Partly corrected: no schedule was declared for 2 requests in 1 trace, pooled as measured.
          Never-sent requests count as never finishing.

          from (ms)  sent  never sent  p50 (ms)  max (ms)
          10            3           0    32.000    41.000
          30            1           1    60.000     never

        A request that was never sent has no latency, so "raw" and "corrected" leave it out, and may
        look too good. "with unsent" is "corrected" with each one counted as never finishing.

        """)
  })
}

test "a timeline has exact starts, empty windows, and no never-sent column without a schedule"
    with scenarios {
  with_tool(() => {
    write_file("b.trace", "unit s\nsent,finished\n7,7.25\n9.001,9.5\n7.5,9\n17,18\n")
    expect run_command("--to 10s --every 1000.50ms -u s -p 100 -p 50 b.trace") == printed("""
      Range: from the start to 10s

      Trace b.trace
        3 requests sent.
        Not corrected: no schedule was declared, so latencies stay as measured.
        Outside the range: 1 request sent.

        percentile  raw (s)
        max           1.500
        p50           0.499

      Timeline, every 1000.50ms
        Not corrected: no schedule was declared, so latencies stay as measured.

        from (ms)  sent  max (s)  p50 (s)
        0             2    1.500    0.250
        1,000.5       0        -        -
        2,001         1    0.499    0.499

      """)
  })
}

test "a huge schedule is split at its rounded due times" with scenarios {
  with_tool(() => {
    write_file(
      "a.trace",
      """
        unit s
        schedule start=0 rate=3 count=9000000000000000000
        slot,sent,finished
        0,0,0.1
        1,0.4,0.5
        2,0.7,0.8

        """,
    )
    expect run_command("--from 333333333ns --to 2s --every 1s -u ns -p 50 a.trace") == printed("""
      Range: from 333333333ns to 2s

      Trace a.trace
        2 requests sent, 3 scheduled but never sent.
        Corrected: latencies run from when each request was due.
        Outside the range: 1 request sent, 8,999,999,999,999,999,994 scheduled but never sent.

        percentile     raw (ns)  corrected (ns)  with unsent (ns)
        p50         100,000,000     133,333,334             never

      Timeline, every 1s
        Corrected: latencies run from when each request was due.
        Never-sent requests count as never finishing.

        from (s)     sent  never sent     p50 (ns)
        0.333333333     2           1  166,666,667
        1.333333333     0           2        never

      A request that was never sent has no latency, so "raw" and "corrected" leave it out, and may
      look too good. "with unsent" is "corrected" with each one counted as never finishing.

      """)
  })
}

test "an empty range keeps its sections, and the timeline's column names" with scenarios {
  with_tool(() => {
    write_file("a.trace", stalled)
    expect run_command("--from 1s --every 1s -p 99 a.trace") == printed("""
      Range: from 1s to the end

      Trace a.trace
        0 requests sent, 0 scheduled but never sent.
        Corrected: latencies run from when each request was due.
        Outside the range: 3 requests sent, 1 scheduled but never sent.

        percentile  raw (ms)  corrected (ms)
        p99                -               -

      Timeline, every 1s
        Corrected: latencies run from when each request was due.

        from (s)  sent  never sent  p99 (ms)

      """)
  })
}

test "each row of a timeline is what I get by asking for just its part" with scenarios {
  with_tool(() => {
    lines = printed_words("--from 1ms --to 91ms --every 13ms -p 50 paced unpaced")
    headings = lines.find_where(line => line is ["from", ..]) else panic("there's a timeline")
    for index in 0..7 {
      from = 1 + index * 13
      alone = printed_words("--from {from}ms --to {min(from + 13, 91)}ms -p 50 paced unpaced")
      (counts, p50) = (alone[3], alone[8])
      expect lines[headings + 1 + index] == ["{from}", counts[0], counts[3], p50[p50.size - 1]]
    }
  })
}

test "too many rows don't hide a later trace that's invalid" with scenarios {
  with_tool(() => {
    write_file("empty", "")
    expect run_command("--every 1ns paced empty")
      == refusal(1, "empty: the trace ends before its column names")

    write_file("a.trace", stalled)
    write_file(
      "twice.trace",
      "unit ms\nschedule start=0 interval=10 count=4\nslot,sent,finished\n1,10,11\n1,12,13\n",
    )
    expect run_command("--every 1ns a.trace twice.trace")
      == refusal(1, "twice.trace:5: an earlier request has the same slot")
  })
}
