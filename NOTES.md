# Notes

## Open questions about the spec
The spec gives no formulas, units or input format. README.md states the ones that were chosen. An
owner should confirm these choices, since each changes the answer.
- **Do a stretch's two ends count as forbidden?** Taken as yes, which is the safer reading. So two
  stretches that touch leave no place between them.
- **What does the distortion coefficient measure?** Taken as the distortion that each span adds,
  whatever its length. A coefficient that was measured on long spans overstates it for short ones.
- **Is the line current given?** Taken as no. The command picks the current that needs the least
  voltage, up to a limit.
- **What is a signal margin measured from?** Taken as the signal-to-noise ratio that the receivers
  need, which is an option.
- **Should a margin allow for what the model leaves out?** Taken as no, so the planner has to add
  that to `--required-snr`. The power that noise takes from the signal would alone cost about 0.5 dB
  at a signal of 6 dB, and 0.15 dB at 12, so a design with less margin than that may not work.
- **Is there a limit on an amplifier's gain?** Taken as no. A 220 km stretch is crossed with 34 dB
  of gain, at the same noise figure and efficiency as the 14 dB spans beside it.
- **Is "each repeater count" every count, or those that could be best?** Taken as the latter. So on
  a 20 km route `--repeaters 1` is refused, though it would work, only less well than none.

## Rules that must always hold
1. There is always exactly one more span than repeaters, and the span lengths, in whole meters, add
   up to the route.
2. No repeater sits in a forbidden stretch.
3. A recommended design stays within the voltage limit when it's fed from one shore alone.
4. A recommended design's signal is strong enough for the receivers.
5. No other repeater count, placement or light power carries more data within those rules.

## Other rules that a user would notice
- A repeater may lie one meter from a stretch, a shore or another repeater, and no nearer.
- Stretches may overlap and come in any order. One that goes past the route's end is refused.
- A distance that's finer than a meter is refused, and not rounded. So is any voltage, current,
  resistance, power or efficiency with more decimal places than its option takes.
- Each number has a range that's far wider than real equipment needs, such as 50,000 km of route.
- Cost doesn't affect the recommendation. If two counts have the same capacity in whole Mb/s, the
  lower one is recommended.
- Counts are tried from none upward, until another repeater has no room, can't be powered or would
  raise the noise. `--repeaters` refuses a count beyond that. A saving that's too small to compute,
  as beside a span far too long for any light, is reported as raising the noise.
- If an option other than `--avoid` is given twice, the last value is used.
- A margin of exactly 0 dB is enough. One that's below it is shown as at least 0.01 dB short.
- Light is in whole nanowatts and current in whole milliamps, and the feed's needs are rounded up.
  So a light that would leave under 2 mV, and a microwatt for each repeater, may count as over the
  limit.
- A cable without repeaters needs no feed. Amplifiers on shore don't draw on the feed.
- Margins are for light that travels from the first shore. The other direction ends with the same.
- Printed voltages are each rounded up, so the parts may add up to 2 V more than the total.
- The tradeoff lists up to 12 of the counts that work and beat every lower count, and the one that
  costs least per Tb/s, if any carries a whole Mb/s.
- `--repeaters` still prints a design whose signal is too weak, says so, and exits with 1.
