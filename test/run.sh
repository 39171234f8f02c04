#!/bin/sh
# Plans a transpacific cable with the built program, $PROGRAM, and checks what it prints.
set -eu

# The route has a hundred forbidden stretches, of 2 to 30 km.
awk 'BEGIN { for (i = 0; i < 100; i++) { at = 88 * i + (i * i) % 41; print at, at + 2 + (i * 7) % 29 } }' \
  > stretches

"$PROGRAM" --length 9000 --loss 0.155 --noise-figure 4.5 --efficiency 3 --distortion 300 \
  --max-voltage 15 $(awk '{ print "--avoid", $1 "-" $2 }' stretches) > out

awk '
  function check(holds, rule) { if (!holds) { print "broken: " rule; exit 1 } }
  NR == FNR { first[NR] = $1; last[NR] = $2; next }
  /^Recommended/ { repeaters = $2 }
  /^Feed/ { volts = $2 }
  /^$/ { in_table = 0 }
  in_table {
    spans++
    meters += int($3 * 1000 + 0.5)
    for (i in first) check($2 < first[i] || $2 > last[i], "a repeater is in a stretch at " $2)
  }
  /^Repeater / { in_table = 1 }
  END {
    check(repeaters > 100 && spans == repeaters + 1, "one more span than repeaters")
    check(meters == 9000000, "the spans add up to the route")
    check(volts > 14000 && volts <= 15000, "the feed is near the limit, and within it")
  }
' stretches out

# Output that can't be written is an error.
if [ -e /dev/full ]; then
  code=0
  "$PROGRAM" --length 100 --loss 0.2 --noise-figure 5 --efficiency 3 --distortion 300 \
    --max-voltage 15 > /dev/full 2> err || code=$?
  [ "$code" = 3 ]
fi
