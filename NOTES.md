# Notes

## Open questions about the spec
None.

## Rules that must always hold
1. There is always exactly one more span than repeaters, and the span lengths, in whole meters, add
   up to the route.
2. No repeater sits in a forbidden stretch.
3. At the one current that's shown, a recommended design stays within the voltage and current limits
   when it's fed from one shore alone, on its first day and after any number of repairs up to the
   allowance.
4. A recommended design's signal is strong enough for the receivers at end of life.
5. With its chosen light, its margin is never below the one reported for end of life, with any aging
   and repairs up to the allowance. That's so wherever the repairs fall, if no span gets two more
   than another. Where its spans differ by more than a meter, it's also so with a repair every
   route's length ÷ `--repairs`, wherever the first falls.
6. No other repeater count, placement or light power carries more data at end of life within those
   rules. With repairs, that covers only the counts that were tried, each placed as it would be on
   aged fiber without repairs. With `--total-light`, it covers only designs with that light.
7. With `--total-light`, every design that's shown or listed has exactly that light, on its first
   day and at end of life. It's the total over `--channels`, to the nearest nanowatt, with a half
   rounded up, and is never above `--max-light`.

## Other rules that a user would notice
- A stretch's two ends are forbidden, so two stretches that touch leave no place between them.
- A repeater may lie one meter from a stretch, a shore or another repeater, and no nearer.
- Stretches may overlap and come in any order. One that goes past the route's end is refused.
- A distance that's finer than a meter is refused, and not rounded. So is any voltage, current,
  resistance, power or efficiency with more decimal places than its option takes.
- Each number has a range that's far wider than real equipment needs, such as 50,000 km of route.
- Cost doesn't affect the recommendation. If two counts have the same capacity in whole Mb/s, the
  lower one is recommended.
- Counts are tried from none upward, until another repeater has no room, can't be powered or would
  raise the noise at end of life. With repairs, noise ends them only where none of the next ten
  counts is quieter. `--repeaters` refuses a count beyond that, even one that would work. A saving
  that's too small to compute, as beside a span far too long for any light, is reported as raising
  the noise.
- An amplifier's gain has no limit, and its noise figure and efficiency don't depend on it.
- A margin is over the required SNR, with nothing added for what the model leaves out.
- If an option other than `--avoid` is given twice, the last value is used.
- A margin of exactly 0 dB is enough. One that's below it is shown as at least 0.01 dB short.
- Any other figure that rounds to zero is shown without a sign.
- Light is in whole nanowatts and current in whole milliamps, and the feed's needs are rounded up.
  So a light that would leave under 2 mV, and a microwatt for each repeater, may count as over the
  limit.
- A cable without repeaters needs no feed. Amplifiers on shore don't draw on the feed.
- Margins are for light that travels from the first shore. The other direction ends with the same.
- Printed voltages are each rounded up, so the parts may add up to 2 V more than the total.
- The tradeoff lists up to 12 of the counts that work and beat every lower count, and the one that
  costs least per Tb/s, if any carries a whole Mb/s.
- `--repeaters` still prints a design whose signal is too weak, says so, and exits with 1.

### End of life
- With `--aging` or `--repairs` above 0, every choice, figure, verdict and exit code is for end of
  life. `--repair-loss` and `--repair-cable` do nothing without repairs.
- Repeaters lie where they would if `--loss` were the aged loss. Repairs don't move them.
- A span's gain covers its aged loss and its repairs. Its distortion doesn't change.
- Repair cable adds to the conductor's resistance, and not to earth potential, cost, loss, positions
  or span lengths.
- The report then has a `Basis` line with the whole route's aging and the repairs, and a `First day`
  line. The tradeoff's heading and a refusal for too weak a signal say `at end of life`. With
  repairs, the table of spans has a `Repairs` column.

### A supplier's amplifier
- `--total-light` takes any number of decimal places, like the other options in dB. It's the rounded
  light of one channel that's compared with `--max-light`, whether that was given or is the default.
- The light is never dimmed to fit the voltage. Counts end before the first one that a shore can't
  feed with it, and `--repeaters` refuses that count and those above it.
- The `Light` line ends `as specified`. So does a refusal that would have named the light's limit,
  but not one that blames a lack of power or room for another repeater.
