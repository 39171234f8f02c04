#!/bin/sh
# A transpacific route with a thousand forbidden stretches is planned in seconds, and not minutes.
# Narrow stretches leave the search many layouts to compare, and wide ones many to rule out.
set -eu

ulimit -t 30  # Seconds of processor time for each run, which other load doesn't use up.

# Prints --avoid for a thousand stretches of up to $1 meters, drawn from the first $2 meters.
draw() {
  awk -v widest="$1" -v extent="$2" '
    function below(limit) { seed = seed * 16807 % 2147483647; return seed % limit }
    BEGIN {
      seed = widest
      for (i = 0; i < 1000; i++) {
        first = below(extent - widest)
        printf "--avoid %.3f-%.3f\n", first / 1000, (first + below(widest)) / 1000
      }
    }'
}

plan() {
  "$PROGRAM" --length 9000 --loss 0.155 --noise-figure 4.5 --efficiency 3 --distortion 300 \
    --max-voltage 15 "$@" > out
  grep -q '^Recommended: ' out
}

for widest in 20 600 6000; do plan $(draw $widest 9000000); done

# These crowd near one shore, and a trench further out makes the spans uneven.
plan $(draw 600 1000000) --avoid 4400-4490
