#!/bin/sh
# Plans the longest route, on the worst fiber with the most wear, around a supplier's amplifier.
set -eu
. "$(dirname "$0")/largest_route.sh"

plan_largest $most_wear --total-light 23
grep -q '^Light     1.662719 mW (2.21 dBm) per channel, as specified$' out
grep -q '^Tried up to 14,11[0-9] repeaters: another repeater would add more noise' out

# Every count that's listed has that light.
awk '
  /^Tried/ { in_table = 0 }
  in_table { rows++; if ($2 != "2.21") others++ }
  /^Repeaters / { in_table = 1 }
  END { exit !(rows > 14110 && others == 0) }
' out
