# Notes

## Open questions about the spec
The spec gives no formulas, units or input format. README.md states the ones that were chosen. An
owner should confirm these choices, since each changes the answer.
- **Do a stretch's two ends count as forbidden?** Taken as yes, which is the safer reading. So two
  stretches that touch leave no place between them.
- **What does the distortion coefficient measure?** Taken as the distortion that each span adds,
  whatever its length. A coefficient that was measured on long spans overstates it for short ones.
- **Is the line current given?** Taken as no. The command picks the current that needs the least
  voltage, up to a limit.
- **What is a signal margin measured from?** Taken as the signal-to-noise ratio that the receivers
  need, which is an option.

## Rules that must always hold
1. There is always exactly one more span than repeaters, and the span lengths, in whole meters, add
   up to the route.
2. No repeater sits in a forbidden stretch.
3. A recommended design stays within the voltage limit when it's fed from one shore alone.
4. A recommended design's signal is strong enough for the receivers.
5. No other repeater count, placement or light power carries more data within those rules.
