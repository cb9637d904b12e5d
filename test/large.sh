#!/bin/sh
# Runs large inputs, whose figures are known, through the built program, $PROGRAM: two million
# requests with clock readings since 1970, and then a huge schedule.
set -e

# Request n is due after n ms, goes out n us late, and takes 1 ms. The last 1,000 are never sent.
awk 'BEGIN {
  print "unit us\nschedule start=1800000000000000 rate=1000 count=1001000\nslot,sent,finished"
  for (n = 0; n < 1000000; n++) {
    slot = (n * 7919) % 1000000  # This visits every slot once, out of order.
    sent = 1800000000000000 + slot * 1001
    printf "%d,%.0f,%.0f\n", slot, sent, sent + 1000
  }
}' > paced

awk 'BEGIN {
  print "unit s\nsent,finished"
  for (n = 0; n < 1000000; n++) printf "%d.25,%d.2505\n", 1800000000 + n, 1800000000 + n
}' > unpaced

"$PROGRAM" -p 50 -p 99 -p 100 paced unpaced > report
head -n 8 report > pooled
diff - pooled <<'END'
All 2 traces, pooled
  2,000,000 requests sent, 1,000 scheduled but never sent.
  Partly corrected: no schedule was declared for 1,000,000 requests in 1 trace, pooled as measured.

  percentile  raw (ms)  corrected (ms)  with unsent (ms)
  p50            0.500           0.500             1.499
  p99            1.000         980.999           981.989
  max            1.000       1,000.999             never
END

code=0
"$PROGRAM" --limit 50=1499us --limit 99=981988999ns --limit 100=1000s paced unpaced > verdicts 2>&1 ||
  code=$?
test "$code" = 4
diff - verdicts <<'END'
PASS p50 1.499 ms, limit 1499us (partly corrected)
FAIL p99 981.989 ms, limit 981988999ns (partly corrected)
FAIL max never, limit 1000s (partly corrected)
latency-corrector: 2,000,000 requests sent, 1,000 scheduled but never sent.
END

# Prints the timeline's rows, with single spaces between their cells.
timeline_rows() {
  "$PROGRAM" -p 50 -p 100 "$@" > report
  sed -n '/^  from (/,/^$/p' report | awk 'NR > 1 && NF { $1 = $1; print }'
}

# These are the most rows that a timeline may have. Each tenth one gets an unpaced request.
timeline_rows --from 1s --to 1001s --every 100ms paced unpaced > rows
test "$(awk '{ sent += $2; unsent += $3 } END { print NR, sent, unsent }' rows)" = '10000 1000000 1000'
sed -n '1,2p; 9990,9991p; $p' rows > some_rows
diff - some_rows <<'END'
1,000 101 0 2.049 2.099
1,100 100 0 2.149 2.199
999,900 100 0 1,000.949 1,000.999
1,000,000 1 100 never never
1,000,900 0 100 never never
END

# This would take centuries if each slot were visited.
printf 'unit ns\nschedule start=0 interval=1000 count=9000000000000000000\n' > huge
printf 'slot,sent,finished\n8999999999999999999,5,6\n' >> huge
timeline_rows --every 900000000s huge > rows
test "$(tail -n 1 rows)" = '8,999,100,000,000 1 899,999,999,999,999 never never'
