# Reviews

## 2027-01-07, at 50f5654
One bug, of speed. No wrong figure, broken rule or panic was found. The commands below use:

    E="--loss 0.155 --noise-figure 4.5 --efficiency 3 --distortion 300 --max-voltage 15"

### Bug: one wide stretch among many narrow ones takes minutes
    S=$(for k in $(seq 5 9 8999); do echo --avoid $k-$k.1; done)  # 1,000 stretches of 100 m
    tmp/main $E --length 9000 $S --avoid 100-700

- **Right:** a refusal in seconds. README.md says that a transpacific route with 1,000 stretches
  takes 5 to 7. The narrow stretches alone take 4 s here, and the wide one alone takes 0.01 s.
- **Seen:** nothing for 110 s, and then the right refusal. A release build is no faster.
- With 300 narrow stretches (`seq 5 30 8999`), it takes 11 s, where README.md says about one. With
  1,000 random ones of up to 20 m and `--avoid 100-900`, it took 177 s. Only refusals were this
  slow: `$S` with `--avoid 100-300` gets its design in 6 s.

### Known gaps, for the owner to decide
README.md or NOTES.md names each of these, so none counts as a bug. The figures that the command
doesn't print come from a separate model of README.md's formulas.

1. **Two repairs in one span can break a recommended cable, well within its allowance.**
   `$E --length 9000 --aging 0.005 --repairs 9 --avoid 4400-4600` reports a margin of 1.04 dB. With
   just two repairs, both in the span over that stretch, it's -0.68 dB. The report says "9 repairs",
   and not that they have to be spread evenly. Should it say so, or allow for this?
2. **With repairs, "no design works" can be false.** `$E --length 600 --repairs 12 --total-light 14
   --avoid 180-210 --avoid 330-420 --required-snr 21` stops at 17 repeaters, 0.11 dB short. Yet 25,
   placed by the same rule, reach 21.04 dB, and `--repeaters 25` is refused. Stopping early cost under
   1% of capacity with this equipment, and at worst 18%, on a random route that was nearly all
   forbidden. Should higher counts be tried?
3. **A thin margin or a very high gain gets no warning.** `$E --length 9000 --avoid 4400-4640`
   recommends a margin of 0.23 dB, less than the 0.5 dB that README.md says the model leaves out.
   It also needs a gain of 37.2 dB from one amplifier. Should either be flagged, or limited?
4. **A repeated option silently loses its first value.** Someone who compares two offers by
   `--total-light 17 --total-light 18` gets only the second, in a report that doesn't name the total.
   Should that be refused?

### What was tried
- 6,000 random cables of up to 1,500 km, with stretches, wear and `--total-light`, against that
  model and a separate search for positions. Positions, each count's light, margin, feed, capacity
  and cost, the first day, the recommendation and exit codes agreed, within the rounding that
  NOTES.md gives. Without repairs, none of the next 12 counts past the last one tried did better.
- 9,000 more routes with repairs, looking for a better count past the last one tried.
- About 70 odd command lines: the ends of ranges, odd numbers and stretches, a wholly forbidden
  route, no voltage, no cost, and a full or closed output. The 16 given cases also pass.
- Times for up to 3,000 stretches, for regular, crowded and repeated ones, and for the longest route.
  That takes 8 s on the worst fiber, but 57 s with 100 stretches, which is no real user's input.

## 2027-01-07, a second review, at b7a9e25
One more bug of speed, which may be related to the one above. No wrong figure, broken rule or panic
was found. `$E` is as above.

### Bug: a route that has a good design can be slow too
The first review found only refusals to be slow, with a stretch too wide to cross. Here no stretch is
over 90 km, but the wide ones are all in one part of the route.

    W=$(for k in $(seq 50 100 2950); do echo --avoid $k-$((k+90)); done)  # 30 of 90 km
    N=$(for k in $(seq 3100 6 8914); do echo --avoid $k-$k.1; done)       # 970 of 100 m
    tmp/main $E --length 9000 $W $N

- **Right:** a design in 5 to 7 s, as README.md says for 1,000 stretches. `$W` alone takes 0.03 s,
  and `$N` alone takes 4 s.
- **Seen:** nothing for 31 s, and then 114 repeaters with a margin of 4.82 dB. A release takes 30 s.
- With 2,980 stretches (`seq 3100 2 8998` in `N`), it takes **three minutes**, where README.md says
  40 s. With 300 (`seq 3100 21 8749`), it takes 4 s, where README.md says about one.
- With twenty stretches of 140 km in `W` (`seq 10 150 2900`), it takes 51 s. Drawing the narrow ones
  at random is no faster, and with the wide ones at the far shore, that still takes 26 s.

### Known gaps, for the owner to decide
None of these breaks a rule, so none counts as a bug. Figures that the command doesn't print come
from README.md's formulas.

1. **With repairs, it can recommend extra repeaters whose only use is to take a share of them.**
   `$E --length 400 --repairs 8 --avoid 0-199 --avoid 201-400` recommends seven repeaters, 333 m
   apart, with a margin of 7.94 dB. That assumes that six of the eight repairs fall in those 2 km. If
   they fall one every 50 km, the margin is -0.03 dB, while two repeaters would keep 0.07 dB and cost
   $2 million less. `$E --length 300 --repairs 8 --avoid 30-270` likewise reports 5.20 dB, and has
   -9.23 dB with evenly spaced repairs. So the first review's gap 1 also steers what's bought. Should
   repairs be shared by length, or spans have a least length?
2. **The voltage limit holds only if the current is turned down as repairs are made.**
   `$E --length 2000 --max-voltage 4 --repairs 40` gives 0.867 A for the first day, and 0.792 A for
   end of life. Left at 0.867 A, the repaired cable needs 4,016 V of the 4,000 allowed. Should the
   report say so?
3. **A refusal never names the current limit.** `$E --length 9000 --max-current 0.1` says that no
   design works, with its light "limited by the voltage". That's true, but the same voltage with
   `--max-current 0.5` has a margin of 5.08 dB. Should it name both?
4. **Repair options without `--repairs` are silently ignored.** `$E --length 9000 --repair-loss 5
   --repair-cable 20` recommends a design that takes all 15,000 V on its first day. Should that be
   refused?

### What was tried
- 500 random routes of 3,000 to 14,000 km, with every number varied. Their stretches overlapped,
  left windows of a meter, repeated regularly, lay just on the even positions, or covered the shores.
  - For up to five counts on each, a separate search of every km and every stretch's edges found no
    quieter positions. Without repairs, it found no quieter count where noise had ended the study.
  - Every row's gain and margin, and the capacity, cost and exact feed, agreed with a separate model.
    On one route, that model itself overflowed on a span of over 3,000 dB, and so gave no answer.
  - Mirroring the route kept each count's margin. Shuffling, repeating and nesting the stretches
    changed no byte, in a release build.
  - Without the newer options, the output was the same as that of the builds from before each ticket.
- About 60 more odd command lines: commas, exponents, huge and tiny numbers, minus zero, pasted lists
  of stretches, stray operands, empty values, misspelled options and invalid UTF-8. Each was read
  rightly or refused. One blemish: a light of 0.999 mW is shown as `-0.00 dBm`.
- Times for about 40 more arrangements of stretches. The first review's bug is still there, and
  takes as long with `--repeaters 5`.
