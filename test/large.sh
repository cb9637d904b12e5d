#!/bin/sh
# Pools two million requests, with clock readings since 1970, whose percentiles are known.
set -e

# Request n is due after n ms, goes out n us late, and takes 1 ms. The last 1,000 are never sent.
awk 'BEGIN {
  print "unit us\nschedule start=1800000000000000 rate=1000 count=1001000\nslot,sent,finished"
  for (n = 0; n < 1000000; n++) {
    slot = (n * 7919) % 1000000  # This visits every slot once, out of order.
    sent = 1800000000000000 + slot * 1001
    printf "%d,%.0f,%.0f\n", slot, sent, sent + 1000
  }
}' > paced

awk 'BEGIN {
  print "unit s\nsent,finished"
  for (n = 0; n < 1000000; n++) printf "%d.25,%d.2505\n", 1800000000 + n, 1800000000 + n
}' > unpaced

"$PROGRAM" -p 50 -p 99 -p 100 paced unpaced > report
head -n 8 report > pooled
diff - pooled <<'END'
All 2 traces, pooled
  2,000,000 requests sent, 1,000 scheduled but never sent.
  Partly corrected: no schedule was declared for 1,000,000 requests in 1 trace, pooled as measured.

  percentile  raw (ms)  corrected (ms)  with unsent (ms)
  p50            0.500           0.500             1.499
  p99            1.000         980.999           981.989
  max            1.000       1,000.999             never
END
