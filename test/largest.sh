#!/bin/sh
# Plans the longest route on the worst fiber, which has the most repeater counts to try.
set -eu

"$PROGRAM" --length 50000 --loss 1 --noise-figure 3 --efficiency 100 --distortion 1 \
  --max-voltage 1000 --overhead 0 --required-snr 0 --avoid 20000-20005 --all > out

grep -q '^Recommended: ' out
grep -q '^ *shore  *50000.000 ' out
grep -q '^Tried up to 11,51[0-9] repeaters: another repeater would add more noise' out
