#!/bin/sh
# Wide stretches among many narrow ones take about as long to plan as the narrow ones alone.
set -eu

ulimit -t 60  # Seconds of processor time for each run, which other load doesn't use up.

# Prints --avoid for a stretch of $4 km every $2 km, from $1 to $3.
spaced() {
  awk -v first="$1" -v pitch="$2" -v last="$3" -v width="$4" '
    BEGIN { for (at = first; at <= last; at += pitch) printf "--avoid %.3f-%.3f\n", at, at + width }'
}

# Plans a transpacific route into `out`, and prints the processor time that it took in milliseconds.
milliseconds() {
  (
    "$PROGRAM" --length 9000 --loss 0.155 --noise-figure 4.5 --efficiency 3 --distortion 300 \
      --max-voltage 15 "$@" > out 2>&1 || true
    times
  ) | awk 'NR == 2 { split($1, part, /[ms]/); print int((part[1] * 60 + part[2]) * 1000) }'
}

set_narrow() {
  narrow=$1
  alone=$(milliseconds $narrow)
  grep -q '^Recommended: ' out
}

# Fails if these stretches triple the time. They should add little, but a busy machine's speed varies.
add_wide() {
  taken=$(milliseconds $narrow "$@")
  if [ "$taken" -gt $((3 * alone)) ]; then
    echo "adding $1 $2 and the rest took $taken ms, and the narrow stretches alone took $alone"
    exit 1
  fi

  grep -q -e '^Recommended: ' -e 'no design works' out
}

set_narrow "$(spaced 5 9 8996 0.1)"
add_wide --avoid 100-700
grep -q 'no design works: the nearest has 21 repeaters and is 47.12 dB short of the required signal' out

set_narrow "$(spaced 3100 6 8914 0.1)"
add_wide $(spaced 50 100 2950 90)
grep -q '^Recommended: 114 repeaters$' out
