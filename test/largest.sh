#!/bin/sh
# Plans the longest route on the worst fiber, which has the most repeater counts to try.
set -eu

"$PROGRAM" --length 50000 --loss 1 --noise-figure 3 --efficiency 100 --distortion 1 \
  --max-voltage 1000 --overhead 0 --required-snr 0 --avoid 20000-20005 --all > out

grep -q '^Recommended: ' out
grep -q '^ *shore  *50000.000 ' out
grep -q '^Tried up to 11,51[0-9] repeaters: another repeater would add more noise' out

# The most wear there can be adds over a fifth more counts, and has repairs to share out for each.
"$PROGRAM" --length 50000 --loss 1 --noise-figure 3 --efficiency 100 --distortion 1 \
  --max-voltage 1000 --overhead 0 --required-snr 0 --avoid 20000-20005 --all \
  --aging 0.1 --repairs 200 --repair-loss 10 --repair-cable 100 > out

grep -q '^Basis     end of life, with 5000.00 dB of aging and 200 repairs$' out
grep -q '^Tried up to 14,11[0-9] repeaters: another repeater would add more noise' out
