#!/bin/sh
# Plans the longest route on the worst fiber, when new and with the most wear.
set -eu
. "$(dirname "$0")/largest_route.sh"

plan_largest
grep -q '^Recommended: ' out
grep -q '^ *shore  *50000.000 ' out
grep -q '^Tried up to 11,51[0-9] repeaters: another repeater would add more noise' out

# The most wear there can be adds over a fifth more counts, and has repairs to share out for each.
plan_largest $most_wear
grep -q '^Basis     end of life, with 5000.00 dB of aging and 200 repairs$' out
grep -q '^Tried up to 14,11[0-9] repeaters: another repeater would add more noise' out
