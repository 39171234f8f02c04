#!/bin/sh
# A transpacific route with a thousand forbidden stretches is planned in seconds, and not minutes.
set -eu

ulimit -t 30  # Seconds of processor time, which other load on the machine doesn't use up.

"$PROGRAM" --length 9000 --loss 0.155 --noise-figure 4.5 --efficiency 3 --distortion 300 \
  --max-voltage 15 \
  $(awk 'BEGIN { for (i = 0; i < 1000; i++) { at = 9 * i + (i * i) % 79 / 10; print "--avoid", at "-" at + 0.3 } }') \
  > out

grep -q '^Recommended: ' out
