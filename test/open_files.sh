#!/bin/sh
# Gives the built program, $PROGRAM, more traces than it may have open at once.
set -e

mkdir many
for n in $(seq 100); do printf 'unit ms\nsent,finished\n0,%d\n' "$n" > "many/$n"; done
echo 'PASS p50 50.000 ms, limit 1s (not corrected)' > expected

(ulimit -n 32 && exec "$PROGRAM" --limit 50=1s many/*) > verdicts 2>&1
diff expected verdicts

# Here, half of the files that it may have open are in use from the start.
(
  exec 3< expected 4<&3 5<&3 6<&3 7<&3 8<&3 9<&3
  ulimit -n 20
  exec "$PROGRAM" --limit 50=1s many/*
) > verdicts
diff expected verdicts
