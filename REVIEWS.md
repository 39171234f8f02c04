# Reviews

## 2027-01-07, at 50f5654
One bug, of speed. No wrong figure, broken rule or panic was found. The commands below use:

    E="--loss 0.155 --noise-figure 4.5 --efficiency 3 --distortion 300 --max-voltage 15"

### Bug: one wide stretch among many narrow ones takes minutes
    S=$(for k in $(seq 5 9 8999); do echo --avoid $k-$k.1; done)  # 1,000 stretches of 100 m
    tmp/main $E --length 9000 $S --avoid 100-700

- **Right:** a refusal in seconds. README.md says that a transpacific route with 1,000 stretches
  takes 5 to 7. The narrow stretches alone take 4 s here, and the wide one alone takes 0.01 s.
- **Seen:** nothing for 110 s, and then the right refusal. A release build is no faster.
- With 300 narrow stretches (`seq 5 30 8999`), it takes 11 s, where README.md says about one. With
  1,000 random ones of up to 20 m and `--avoid 100-900`, it took 177 s. Only refusals were this
  slow: `$S` with `--avoid 100-300` gets its design in 6 s.

### Known gaps, for the owner to decide
README.md or NOTES.md names each of these, so none counts as a bug. The figures that the command
doesn't print come from a separate model of README.md's formulas.

1. **Two repairs in one span can break a recommended cable, well within its allowance.**
   `$E --length 9000 --aging 0.005 --repairs 9 --avoid 4400-4600` reports a margin of 1.04 dB. With
   just two repairs, both in the span over that stretch, it's -0.68 dB. The report says "9 repairs",
   and not that they have to be spread evenly. Should it say so, or allow for this?
2. **With repairs, "no design works" can be false.** `$E --length 600 --repairs 12 --total-light 14
   --avoid 180-210 --avoid 330-420 --required-snr 21` stops at 17 repeaters, 0.11 dB short. Yet 25,
   placed by the same rule, reach 21.04 dB, and `--repeaters 25` is refused. Stopping early cost under
   1% of capacity with this equipment, and at worst 18%, on a random route that was nearly all
   forbidden. Should higher counts be tried?
3. **A thin margin or a very high gain gets no warning.** `$E --length 9000 --avoid 4400-4640`
   recommends a margin of 0.23 dB, less than the 0.5 dB that README.md says the model leaves out.
   It also needs a gain of 37.2 dB from one amplifier. Should either be flagged, or limited?
4. **A repeated option silently loses its first value.** Someone who compares two offers by
   `--total-light 17 --total-light 18` gets only the second, in a report that doesn't name the total.
   Should that be refused?

### What was tried
- 6,000 random cables of up to 1,500 km, with stretches, wear and `--total-light`, against that
  model and a separate search for positions. Positions, each count's light, margin, feed, capacity
  and cost, the first day, the recommendation and exit codes agreed, within the rounding that
  NOTES.md gives. Without repairs, none of the next 12 counts past the last one tried did better.
- 9,000 more routes with repairs, looking for a better count past the last one tried.
- About 70 odd command lines: the ends of ranges, odd numbers and stretches, a wholly forbidden
  route, no voltage, no cost, and a full or closed output. The 16 given cases also pass.
- Times for up to 3,000 stretches, for regular, crowded and repeated ones, and for the longest route.
  That takes 8 s on the worst fiber, but 57 s with 100 stretches, which is no real user's input.
