# repeaters

Chooses the amplifier spacing and light power that give an undersea cable the most capacity that one
shore can power. For each repeater count, it places the repeaters around the stretches where they
can't lie, and balances noise against distortion within the voltage limit.

## Running it
Build it with `stet release -o out/repeaters`, and then:

    out/repeaters --length 9000 --loss 0.155 --noise-figure 4.5 --efficiency 3 --distortion 300 \
      --max-voltage 15 --avoid 1200-1260 --avoid 4400-4490.5

That's km, dB/km, dB, percent, 1/W² and kV, and two forbidden stretches in km from the first shore.
It prints this, with more rows:

    Recommended: 150 repeaters
    Capacity  412.89 Tb/s in each direction
    Cost      $240.00 million
    Spans     151, of 59.245 to 90.502 km, over 9000.000 km
    Light     0.248567 mW (-6.05 dBm) per channel, limited by the voltage
    Signal    11.70 dB (11.88 dB over noise, 25.53 dB over distortion)
    Margin    5.70 dB over the 6.00 dB required
    Feed      15000 V at 0.783 A from one shore, of 15000 V allowed
              (conductor 7047 V, repeaters 7053 V, earth potential 900 V)

    Repeater  Position km  Span km  Gain dB  Margin dB
           1       59.999   59.999     9.30      27.45
           2      119.999   60.000     9.30      24.44
       shore     9000.000   59.336     9.20       5.70

    Cost against capacity
    Repeaters  Light dBm  Margin dB  Feed V    Tb/s  Cost $M  $k per Tb/s
           59      -1.60       0.19   15000  218.52   203.60        931.7
          122      -5.02       5.48   15000  404.36   228.80        565.8  best value
          150      -6.05       5.70   15000  412.89   240.00        581.3  recommended
    Tried up to 317 repeaters: another repeater would add more noise than it saves.

- Add `--repeaters 122` to see another count's positions, or `--all` to list every count.
- `--help` lists the other options, such as fiber pairs, conductor resistance and prices. Their
  defaults are only typical, so enter your own.
- It exits with 1 and says why if it finds no design that works, with 2 for a wrong option, and with
  3 if its output was lost.

A transpacific route with 100 stretches takes about a second, and one with 300 takes 7. The time
grows with the square of their number, so 1,000 take minutes. The longest route on the worst fiber
(50,000 km at 1 dB/km) takes 15 seconds and 600 MB.

## The model
Each amplifier, including one on the receiving shore, restores every channel to the same power P.

| Quantity | Formula |
|-|-|
| Noise of a span | noise figure × span loss × photon energy at 1550 nm × symbol rate |
| Distortion of a span | distortion coefficient × P³, whatever its length |
| SNR | P ÷ the noise and distortion of all the spans |
| Margin | SNR − required SNR, in dB |
| Capacity | fiber pairs × channels × 2 × symbol rate × log₂(1 + SNR ÷ coding gap) |
| A repeater's power | 2 × fiber pairs × channels × P ÷ efficiency + overhead |
| Feed voltage | length × (current × resistance + earth potential) + all repeaters' power ÷ current |
| Cost | length × cable cost + repeaters × repeater cost |

The current is the one that needs the least voltage, up to `--max-current`. This is a model for
planning. It leaves out aging, repairs, gain ripple and the power that noise takes from the signal.

## What's proved, and what's tested
**Proved:**
- There's exactly one more span than repeaters. The spans are whole meters, add up to the route, and
  laid end to end put each repeater at its position.
- A recommended design's feed from one shore is within the voltage and current limits, and covers
  the conductor, the earth potential and every repeater, with no rounding in its favor.
- Among the designs that were worked out, the recommended one has the most capacity of those whose
  margin isn't negative, and there's a recommendation whenever there's such a design.

**Checked on every run:** no repeater sits in a forbidden stretch. It's proved that no design can
skip that check. If the search ever broke the rule, the program would stop instead of printing.

**Only tested:**
- That the positions are the quietest. They're compared with a search of every meter on short
  routes, and of a 10 km grid across an ocean.
- That no other light power, or count past the last one tried, does better.
- The figures for noise, distortion, margin, capacity and cost.
- Reading the options, and printing the results.
