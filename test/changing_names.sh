#!/bin/sh
# Changes what the traces' names lead to while the built program, $PROGRAM, is reading another one.
set -e
set -u

printf 'unit ms\nsent,finished\n0,1\n1,2\n' > fast
printf 'unit ms\nsent,finished\n0,500\n500,1000\n1000,1500\n' > slow
mkfifo pipe

# Runs the program on some traces, and makes a change once it has opened the one that's named `pipe`.
# That then gets the slow trace. The exit code and all that's printed go in the file `result`.
run_with_change() {
  timeout 60 sh -c "exec > pipe; $1; cat slow" &
  shift
  code=0
  "$PROGRAM" --limit 50=10ms "$@" > result 2>&1 || code=$?
  echo "exit $code" >> result
  wait
}

run_with_change 'cp fast new' pipe new new
diff - result <<'END'
latency-corrector: new: this file was already given, as new
exit 2
END

for traces in 'pipe fast latest' 'fast pipe latest'; do
  ln -sfn slow latest
  run_with_change 'ln -sfn fast latest' $traces
  diff - result <<'END'
latency-corrector: latest: this file was already given, as fast
exit 2
END
done

# A disk may give a new file the inode of one that was removed. It's another worker all the same.
cp fast old
run_with_change 'rm old; cp slow next' old pipe next
diff - result <<'END'
FAIL p50 500.000 ms, limit 10ms (not corrected)
exit 4
END
