#!/bin/sh
# Plans the longest route, on the worst fiber with the most wear, around a supplier's amplifier.
set -eu

"$PROGRAM" --length 50000 --loss 1 --noise-figure 3 --efficiency 100 --distortion 1 \
  --max-voltage 1000 --overhead 0 --required-snr 0 --avoid 20000-20005 --all \
  --aging 0.1 --repairs 200 --repair-loss 10 --repair-cable 100 --total-light 23 > out

grep -q '^Light     1.662719 mW (2.21 dBm) per channel, as specified$' out
grep -q '^Tried up to 14,11[0-9] repeaters: another repeater would add more noise' out

# Every count that's listed has that light.
awk '
  /^Tried/ { in_table = 0 }
  in_table { rows++; if ($2 != "2.21") others++ }
  /^Repeaters / { in_table = 1 }
  END { exit !(rows > 14110 && others == 0) }
' out
