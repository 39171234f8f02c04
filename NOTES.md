# Notes

## Open questions about the spec
None.

## Rules that must always hold
1. There is always exactly one more span than repeaters, and the span lengths, in whole meters, add
   up to the route.
2. No repeater sits in a forbidden stretch.
3. At the one current that's shown, a recommended design stays within the voltage and current limits
   when it's fed from one shore alone, on its first day and after any number of repairs up to the
   allowance.
4. A recommended design's signal is strong enough for the receivers at end of life. With its chosen
   light, its margin is never below the one that's reported, with any aging and repairs up to the
   allowance. That's so wherever the repairs fall, if no span gets two more than another. Where its
   spans differ by more than a meter, it's also so with a repair every route's length ÷ `--repairs`,
   wherever the first falls.
5. No other repeater count, placement or light power carries more data at end of life within those
   rules. With repairs, that covers only the counts that were tried, each placed as it would be on
   aged fiber without repairs. With `--total-light`, it covers only designs with that light.
6. With `--total-light`, every design that's shown or listed has exactly that light, on its first
   day and at end of life, and it's never above `--max-light`.

## Other rules that a user would notice
### Options
- Each number has a range that's far wider than real equipment needs, such as 50,000 km of route.
- A distance that's finer than a meter is refused, and not rounded. So is any voltage, current,
  resistance, power or efficiency with more decimal places than its option takes. The options in dB
  and dBm take any number of places.
- If an option other than `--avoid` is given twice, the last value is used.
- Stretches may overlap and come in any order. One that goes past the route's end is refused.
- `--repair-loss` and `--repair-cable` do nothing without repairs.

### Designs
- A repeater may lie one meter from a stretch, a shore or another repeater, and no nearer. A stretch
  includes both of its ends, so two that touch leave no place between them.
- An amplifier's gain has no limit, and its noise figure and efficiency don't depend on it.
- A cable without repeaters needs no feed. Amplifiers on shore don't draw on the feed.
- Light is in whole nanowatts and current in whole milliamps, and the feed's needs are rounded up.
- Cost doesn't affect the recommendation. Capacities are compared in whole Mb/s.
- `--repeaters` refuses a count that wasn't tried, even one that would work. For one whose signal is
  too weak, it still prints the design, says so, and exits with 1.

### Reports
- Margins are for light that travels from the first shore. The other direction ends with the same.
- A margin that's below 0 dB is shown as at least 0.01 dB short. Any other figure that rounds to
  zero is shown without a sign.
- Printed voltages are each rounded up, so the parts may add up to 2 V more than the total.
- The tradeoff lists up to 12 of the counts that work and beat every lower count, and the one that
  costs least per Tb/s, if any carries a whole Mb/s.
- If another repeater's saving is too small to compute, as beside a span far too long for any light,
  it's reported as raising the noise.
- A refusal for too weak a signal says `at end of life` if there's aging or repairs. Unless it
  blames a lack of power or room for another repeater, "no design works" names the light's limit,
  which with `--total-light` is `as specified`.
