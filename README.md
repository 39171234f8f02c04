# repeaters

Chooses the amplifier spacing and light power that give an undersea cable the most capacity that one
shore can power. For each repeater count, it places the repeaters around the stretches where they
can't lie, and balances noise against distortion within the voltage limit. Given an allowance for
aging and repairs, it designs for the end of the cable's life. Given a supplier's amplifier, it
keeps to that amplifier's light.

## Running it
Build it with `stet release -o out/repeaters`, and then:

    out/repeaters --length 9000 --loss 0.155 --noise-figure 4.5 --efficiency 3 --distortion 300 \
      --max-voltage 15 --avoid 1200-1260 --avoid 4400-4490.5

That's km, dB/km, dB, percent, 1/W² and kV, and two forbidden stretches in km from the first shore.
It prints this, with more rows:

    Recommended: 150 repeaters
    Capacity  412.89 Tb/s in each direction
    Cost      $240.00 million
    Spans     151, of 59.245 to 90.502 km, over 9000.000 km
    Light     0.248567 mW (-6.05 dBm) per channel, limited by the voltage
    Signal    11.70 dB (11.88 dB over noise, 25.53 dB over distortion)
    Margin    5.70 dB over the 6.00 dB required
    Feed      15000 V at 0.783 A from one shore, of 15000 V allowed
              (conductor 7047 V, repeaters 7053 V, earth potential 900 V)

    Repeater  Position km  Span km  Gain dB  Margin dB
           1       59.999   59.999     9.30      27.45
           2      119.999   60.000     9.30      24.44
       shore     9000.000   59.336     9.20       5.70

    Cost against capacity
    Repeaters  Light dBm  Margin dB  Feed V    Tb/s  Cost $M  $k per Tb/s
           59      -1.60       0.19   15000  218.52   203.60        931.7
          122      -5.02       5.48   15000  404.36   228.80        565.8  best value
          150      -6.05       5.70   15000  412.89   240.00        581.3  recommended
    Tried up to 317 repeaters: another repeater would add more noise than it saves.

- Add `--repeaters 122` to see another count's positions, or `--all` to list every count.
- `--help` lists the other options, such as fiber pairs, conductor resistance and prices. Their
  defaults are only typical, so enter your own.
- It exits with 1 and says why if it finds no design that works, with 2 for a wrong option, and with
  3 if its output was lost.

A transpacific route with 300 stretches takes under a second, and one with 1,000 takes 3 to 7. The
time grows with the square of their number, so 3,000 take 20 to 50 seconds. That's so with wide
stretches among them too, wherever they lie. The longer times are for dozens of stretches of 3 to
15 km with little room between them. The longest route on the worst fiber (50,000 km at 1 dB/km)
takes 15 seconds and 600 MB, or with the most wear, 20 and 850.

## Designing for end of life
| Option | Range | Default | Meaning |
|-|-|-|-|
| `--aging DB/KM` | 0 to 0.1 | 0 | The loss that the fiber gains over its life |
| `--repairs N` | 0 to 200 | 0 | The repairs to allow for |
| `--repair-loss DB` | 0 to 10 | 3 | All the loss that one repair adds to its span |
| `--repair-cable KM` | 0 to 100, in whole meters | 10 | The cable that one repair adds |

With aging or repairs, every choice and figure is for end of life, except for one line on how the
same positions, light and current do on new cable. The current is set once, for the cable's whole
life. The route above without its stretches, and with `--aging 0.005 --repairs 9`, gives this, with
more rows:

    Recommended: 159 repeaters
    Basis     end of life, with 45.00 dB of aging and 9 repairs
    Capacity  392.17 Tb/s in each direction
    Margin    5.17 dB over the 6.00 dB required
    Feed      15000 V at 0.776 A from one shore, of 15000 V allowed
    First day 411.67 Tb/s, margin 5.67 dB, 14931 V at 0.776 A

    Repeater  Position km  Span km  Repairs  Gain dB  Margin dB
           9      506.250   56.250        1    12.00      14.97
          10      562.500   56.250        0     9.00      14.73

Repeaters lie where they would on fiber with the aged loss, and repairs don't move them. Each span
gets repairs × its length ÷ the route's length, rounded down, or if no two spans differ by more than
a meter, an equal share. Those left over go one each to the longest spans, where they hurt most, and
of equal spans, to the one nearest the first shore.

So the margin at the far shore holds wherever the repairs really fall, if no span gets two more than
another. Where spans differ by more than a meter, it also holds with a repair every route's length ÷
`--repairs`, wherever the first falls. **Repairs that bunch up in one span can leave less margin.**

**With repairs, the promise that nothing carries more covers only the counts that were tried, placed
in that way.** The last count tried is the first that's at least as quiet, at end of life, as each
of the next ten that have room, powered or not. Lack of room or power ends the counts sooner. A
count beyond those ten, or positions chosen around the repairs, might carry more, or work where the
command says that no design does.

## Planning around a supplier's amplifier
Suppliers sell amplifiers with a set output. Give `--total-light DBM`, from 0 to 30, as on the data
sheet: the power of all of one fiber's channels together. The command then keeps to that light, even
where another would give a clearer signal. To compare two offers, run it once for each. The route
above without its stretches, and with `--total-light 17`, gives this, with more rows:

    Recommended: 94 repeaters
    Capacity  365.84 Tb/s in each direction
    Light     0.417656 mW (-3.79 dBm) per channel, as specified
    Margin    4.48 dB over the 6.00 dB required
    Feed      14966 V at 0.781 A from one shore, of 15000 V allowed

    Tried up to 94 repeaters: one shore can't power another repeater.

- A channel's light is the total divided by `--channels`, to the nearest nanowatt, with a half
  rounded up. Every amplifier emits it, on the first day and at end of life.
- If that's above `--max-light`, which is 2 mW by default, the command exits with 2. Equal is
  allowed.
- Each count's positions are the same as without the option. The light is never dimmed to fit the
  voltage, so fewer counts may be tried. `--repeaters` and `--all` work as usual.

**With `--total-light`, the promise that nothing carries more compares only designs with that
light.**

## The model
Each amplifier, including one on the receiving shore, restores every channel to the same power P.

| Quantity | Formula |
|-|-|
| Span loss | span length × (loss + aging) + its repairs × repair loss |
| Noise of a span | noise figure × span loss × photon energy at 1550 nm × symbol rate |
| Distortion of a span | distortion coefficient × P³, whatever its length |
| SNR | P ÷ the noise and distortion of all the spans |
| Margin | SNR − required SNR, in dB |
| Capacity | fiber pairs × channels × 2 × symbol rate × log₂(1 + SNR ÷ coding gap) |
| A repeater's power | 2 × fiber pairs × channels × P ÷ efficiency + overhead |
| Conductor's ohms | (length + repairs × repair cable) × resistance |
| Feed voltage | current × conductor's ohms + length × earth potential + all repeaters' power ÷ current |
| Cost | length × cable cost + repeaters × repeater cost |

The current is the one that needs the least voltage at end of life, up to `--max-current`. This is a
model for planning. It leaves out gain ripple and the power that noise takes from the signal, which
alone costs about 0.5 dB at a signal of 6 dB, and 0.15 dB at 12. Add an allowance for those to
`--required-snr`.

## What's proved, and what's tested
**Proved,** from the options once they're read, to the design that's handed over for printing:
- There's exactly one more span than repeaters. The spans are whole meters, add up to the route, and
  laid end to end put each repeater at its position.
- No repeater sits in a stretch that was given to `--avoid`. The search for positions always ends,
  never crashes, and never proposes such a place.
- Every design's feed from one shore is within the voltage and current limits, and in total covers
  the conductor with all its repair cable, the earth potential and every repeater, with no rounding
  in its favor.
- So is the feed for the same light on the first day, and after any number of repairs up to the
  allowance, at that same current.
- Sharing out the repairs loses none. Each span gets its share, rounded down, and at most one more.
  Those go to the longest spans, and of equal ones, to the nearest to the first shore.
- A design's signal, margin and capacity, at the far shore and at end of life, are worked out from
  its own positions and the light that its feed covers. The margin is the signal less
  `--required-snr`.
- Without `--total-light`, that light is the one that the model calls clearest, or if one shore
  can't power that, the strongest that it can.
- With `--total-light`, every design has exactly the light that was worked out from it and
  `--channels`. Working that out is only tested. Either way, no light is above `--max-light`.
- Counts are tried from none upward. They stop only when the search finds no room for another
  repeater, adding one (or with repairs, any number up to ten) doesn't lower the noise at end of
  life, or one shore can't power it. In that last case, it can't power any higher count either, with
  any light that's allowed. That they stop at the first such count is only tested.
- Among the counts that were tried, the recommended one has the most capacity of those whose margin
  isn't negative, and is the lowest in a tie. There's a recommendation whenever there's such a
  count.
- The design that's picked for printing is the recommended one, or the one that `--repeaters` asks
  for. Only the best gets the verdict "Recommended".
- The report names a problem just when every count that was tried is too weak, or with
  `--repeaters`, when that count is too weak or wasn't tried.

**Where those proofs stop:**
- They take the program's own figures for noise, signal and capacity. That those are right, and
  include all the aging and repairs, is only tested.
- They don't show that no better design exists. With repairs, a count that wasn't tried can carry
  more, and can work even though the command says that no design does.
- "Can't power" allows for rounding: a feed with under 2 mV, and a microwatt for each repeater, to
  spare may count as over the limit.
- They're about runs that finish. Outside the search for positions, they don't rule out a crash.
  They don't cover running out of memory.

**Only tested:**
- That the positions are the quietest on aged fiber without repairs, and that there's really no room
  when the search finds none. They're compared with a search of every meter on short routes, and of
  a 10 km grid across an ocean, and with the same search without its shortcuts.
- That the light which the model calls clearest is so, that weaker light is worse, and that without
  repairs, no count does better once a repeater has raised the noise.
- That the margin is never below the one for end of life, with less aging, fewer repairs, any even
  spread of them among the spans, or repairs at equal distances. On generated cables, every even
  spread is tried for up to seven spans, and every start of equal distances for up to twelve.
- The formulas for span loss, noise, distortion, capacity and cost, at end of life and on the first
  day, against a plain version of the table above on generated equipment. The model hasn't been
  compared with a real cable.
- The margin at each repeater, and that the first day's margin and capacity are for the design's
  own positions and light.
- Turning `--total-light` into a channel's nanowatts. Exact halves are tried for every number of
  channels.
- That `--total-light` moves no repeater, and that a light equal to `--max-light` is accepted.
- How the feed's voltage divides among the conductor, the repeaters and the earth potential.
- Reading the options' text, and their ranges and defaults.
- That the loss, noise figure, distortion, symbol rate, coding gap, `--max-light` and prices reach
  the model as they were entered.
- Wording and printing the figures, the choice of rows and remarks in the tradeoff, and exit codes.
- That a thousand stretches take seconds, and that wide ones among them don't make that minutes.
