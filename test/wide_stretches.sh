#!/bin/sh
# Wide stretches among many narrow ones take about as long to plan as the narrow ones alone.
set -eu

ulimit -t 60  # Seconds of processor time for each run, which other load doesn't use up.

# Prints --avoid for a stretch of $4 km every $2 km, from $1 to $3.
spaced() {
  awk -v first="$1" -v pitch="$2" -v last="$3" -v width="$4" '
    BEGIN {
      for (at = first; at <= last; at += pitch) printf "--avoid %.3f-%.3f\n", at, at + width
    }'
}

# Plans a transpacific route into `out`, and prints the processor time that it took in milliseconds.
milliseconds() {
  (
    "$PROGRAM" --length 9000 --loss 0.155 --noise-figure 4.5 --efficiency 3 --distortion 300 \
      --max-voltage 15 "$@" > out 2>&1 || true
    times
  ) | awk 'NR == 2 { split($1, part, /[ms]/); print int((part[1] * 60 + part[2]) * 1000) }'
}

set_narrow() {
  narrow=$1
  alone=$(milliseconds $narrow)
  grep -q '^Recommended: ' out
}

# Fails if these stretches triple the time. They add little, but a busy machine's speed varies.
add_wide() {
  taken=$(milliseconds $narrow "$@")
  if [ "$taken" -gt $((3 * alone)) ]; then
    echo "adding $1 $2 and the rest took $taken ms, and the narrow stretches alone took $alone"
    exit 1
  fi

  grep -q -e '^Recommended: ' -e 'no design works' out
}

for pitch in 30 9; do
  set_narrow "$(spaced 5 $pitch 8996 0.1)"
  add_wide --avoid 100-700
  grep -q 'no design works: the nearest has 21 repeaters and is 47.12 dB short of the required' out
done

set_narrow "$(spaced 3100 6 8914 0.1)"
add_wide $(spaced 50 100 2950 90)
grep -q '^Recommended: 114 repeaters$' out

# Prints --avoid for $2 stretches of up to $3 km, drawn with seed $1 from $5 km that start at $4.
draw() {
  awk -v seed="$1" -v count="$2" -v widest="$3" -v start="$4" -v extent="$5" '
    function fraction() { seed = seed * 16807 % 2147483647; return seed / 2147483647 }
    BEGIN {
      for (i = 0; i < 3; i++) fraction()
      for (i = 0; i < count; i++) {
        first = start + fraction() * (extent - widest)
        printf "--avoid %.3f-%.3f\n", first, first + (0.5 + fraction() / 2) * widest
      }
    }'
}

# The same goes for any width, at either shore or between them. Single stretches run up to those
# that hide all other noise from a float.
set_narrow "$(draw 1 300 0.1 0 9000)"
for start in 100 3000 5900; do
  for width in 200 400 600 800 1000 1400; do add_wide --avoid $start-$((start + width)); done
  for widest in 10 30 90 200; do add_wide $(draw $start 30 $widest $start $((15 * widest))); done
  add_wide $(draw $start 30 90 $start 3000) --repairs 9
done
