# repeaters

This command helps to plan an undersea fiber cable. You describe the route, the equipment and the
voltage that a shore can supply. It tells you how many repeaters to lay, where to put them and how
strong their light should be, so that the cable carries the most data.

- A **repeater** is a set of amplifiers on the seabed, which makes up for the light that the fiber
  has lost. Its power comes from shore, through a conductor in the cable. That supply is the
  **feed**, and one shore has to be able to provide it alone.
- A **span** is the fiber between two neighboring repeaters, or between a repeater and a shore.
- A **margin** is how far the signal is above what the receivers need, in decibels (dB). A design
  works if its margin at the far shore is 0 dB or more. Weak light drowns in the amplifiers' noise
  and strong light distorts, so the best light lies in between.
- A **stretch** is a part of the route where no repeater may lie, such as a trench.

## Planning a cable
Build the command with `stet release -o out/repeaters`. Then plan a short cable:

    out/repeaters --loss 0.155 --noise-figure 4.5 --efficiency 3 --distortion 300 \
      --length 300 --max-voltage 0.5 --avoid 120-170.5

The fiber loses 0.155 dB per km. The amplifiers have a noise figure of 4.5 dB and turn 3% of their
electricity into light, and the distortion coefficient is 300 per square watt. The route is 300 km
long, and a shore can supply 0.5 kV. Those six options are required. `--avoid` keeps repeaters out
of the stretch from 120 to 170.5 km from the first shore, and you can repeat it for more stretches.

This is all that it prints:

    Recommended: 4 repeaters
    Capacity  1088.69 Tb/s in each direction
    Cost      $7.60 million
    Spans     5, of 59.999 to 60.001 km, over 300.000 km
    Light     0.320475 mW (-4.94 dBm) per channel, limited by the voltage
    Signal    27.37 dB (27.75 dB over noise, 38.12 dB over distortion)
    Margin    21.37 dB over the 6.00 dB required
    Feed      500 V at 0.783 A from one shore, of 500 V allowed
              (conductor 235 V, repeaters 236 V, earth potential 30 V)

    Repeater  Position km  Span km  Gain dB  Margin dB
           1       59.999   59.999     9.30      28.36
           2      119.999   60.000     9.30      25.35
           3      179.999   60.000     9.30      23.59
           4      239.999   60.000     9.30      22.34
       shore      300.000   60.001     9.30      21.37

    Cost against capacity
    Repeaters  Light dBm  Margin dB  Feed V     Tb/s  Cost $M  $k per Tb/s
            1       1.46      16.17     500   858.36     6.40          7.5
            2      -1.67      20.21     500  1037.03     6.80          6.6  best value
            3      -3.56      20.96     500  1070.37     7.20          6.7
            4      -4.94      21.37     500  1088.69     7.60          7.0  recommended
    Tried up to 9 repeaters: another repeater would add more noise than it saves.

### Reading the report
The first part describes the recommended design, which has the most capacity of those that work.
Its `Signal` is the signal-to-noise ratio (SNR) at the far shore, counting both noise and
distortion. Its `Light` line says what keeps the light from being stronger: distortion, the
amplifiers' `--max-light` or the voltage. Light that's "limited by the voltage" may also be helped
by a higher `--max-current`, if the current is at that limit.

The first table has a row for each span. It gives the position of the repeater or the shore where
the span ends, the span's length, the gain that makes up for its loss, and the margin that's left
there. Here the second repeater lies one meter short of the stretch.

The second table is the tradeoff between cost and capacity. It compares a sample of the repeater
counts, and marks the one that costs least for what it carries as the best value. The last line says
how many repeaters were tried, and why no more were.

### Going further
- Add `--repeaters 2` to see that count's design, or `--all` to list every count that was tried.
- `--help` lists the other options, such as fiber pairs, conductor resistance and prices. Their
  defaults are only typical, so enter your own.
- For a cable across the Pacific, try `--length 9000 --max-voltage 15`.
- The command exits with 1 and says why if it finds no design that works. It exits with 2 for a
  wrong option, and with 3 if its output was lost.

## Designing for end of life
Fiber loses more light as it ages, and each repair adds loss and cable. To allow for that, add
options such as `--aging 0.005 --repairs 2`.

| Option | Range | Default | Meaning |
|-|-|-|-|
| `--aging DB/KM` | 0 to 0.1 | 0 | The loss that the fiber gains over its life |
| `--repairs N` | 0 to 200 | 0 | The repairs to allow for |
| `--repair-loss DB` | 0 to 10 | 3 | All the loss that one repair adds to its span |
| `--repair-cable KM` | 0 to 100, in whole meters | 10 | The cable that one repair adds |

With aging or repairs, every choice, figure, verdict and exit code is for the end of the cable's
life, and the tradeoff's heading says so. The one exception is the `First day` line, which shows how
the same positions, light and current do on new cable. The current is set once, for the cable's
whole life. The report also gains a `Basis` line, with the whole route's aging and the repairs.

Repeaters lie where they would on fiber with the aged loss, and repairs don't move them. With
repairs, the table of spans has a `Repairs` column that shows how they're shared out. Each span gets
repairs × its length ÷ the route's length, rounded down, or if no two spans differ by more than a
meter, an equal share. Those left over go one each to the longest spans, where they hurt most, and
of equal spans, to the one nearest the first shore.

So the margin at the far shore holds wherever the repairs really fall, if no span gets two more than
another. Where spans differ by more than a meter, it also holds with a repair every route's length ÷
`--repairs`, wherever the first falls. **Repairs that bunch up in one span can leave less margin.**
With repairs, a row's margin before the far shore holds only for the repairs as the table shows
them.

## Planning around a supplier's amplifier
Suppliers sell amplifiers with a set output, which is the power of all of one fiber's channels
together. Give it in dBm, from 0 to 30, as on the data sheet: for example, `--total-light 17`. The
command then keeps to that light, even where another would give a clearer signal, and the `Light`
line ends with "as specified". To compare two offers, run it once for each.

- A channel's light is the total divided by `--channels`, to the nearest nanowatt, with a half
  rounded up. Every amplifier emits it, on the first day and at end of life.
- If that's above `--max-light`, which is 2 mW by default, the command exits with 2. A light
  that's equal to it is allowed.
- Each count's positions are the same as without the option. The light is never dimmed to fit the
  voltage, so fewer counts may be tried. `--repeaters` and `--all` work as usual.

## Which designs are compared
The command tries repeater counts from none upward. It stops when another repeater has no room,
can't be powered or would raise the noise at end of life. Its promise is that no other count,
placement or light carries more data than the design that it recommends, with two limits.

**With repairs, the promise covers only the counts that were tried, each placed as on aged fiber
without repairs.** The noise can then rise and fall again, so the last count tried is the first
that's at least as quiet, at end of life, as each of the next ten that have room, powered or not.
Lack of room or power ends the counts sooner. A count beyond those ten, or positions chosen around
the repairs, might carry more, or work where the command says that no design does.

**With `--total-light`, the promise covers only designs with that light.**

## How long it takes
A transpacific route with 300 stretches takes under a second, and one with 1,000 takes 3 to 7. The
time grows with the square of their number, so 3,000 take 20 to 50 seconds. That's so with wide
stretches among them too, wherever they lie. The longer times are for dozens of stretches of 3 to
15 km with little room between them. The longest route on the worst fiber (50,000 km at 1 dB/km)
takes up to 15 seconds and 600 MB, or with the most wear, 20 seconds and 850 MB.

## The model
Each amplifier, including one on the receiving shore, restores every channel to the same power P.

| Quantity | Formula |
|-|-|
| Span loss | span length × (loss + aging) + its repairs × repair loss |
| Noise of a span | noise figure × span loss × photon energy at 1550 nm × symbol rate |
| Distortion of a span | distortion coefficient × P³, whatever its length |
| SNR | P ÷ the noise and distortion of all the spans |
| Margin | SNR − required SNR, in dB |
| Capacity | fiber pairs × channels × 2 × symbol rate × log₂(1 + SNR ÷ coding gap) |
| A repeater's power | 2 × fiber pairs × channels × P ÷ efficiency + overhead |
| Conductor's ohms | (length + repairs × repair cable) × resistance |
| Feed voltage | current × conductor's ohms + length × earth potential + all repeaters' power ÷ current |
| Cost | length × cable cost + repeaters × repeater cost |

A span's gain equals its loss. The current is the one that needs the least voltage at end of life,
up to `--max-current`.

This is a model for planning, and it hasn't been compared with a real cable. It leaves out gain
ripple and the power that noise takes from the signal, which alone costs about 0.5 dB at a signal of
6 dB, and 0.15 dB at 12. A margin includes nothing for those, so add an allowance to
`--required-snr`.

## What's proved, and what's tested
A rule that's proved holds for every input, and `stet prove` checks that. One that's only tested
held for the cases that `stet test --scripts` tries.

### Proved
The proofs reach from the options, once they're read, to the design that's handed over for printing.
- There's exactly one more span than repeaters. The spans are whole meters, add up to the route, and
  laid end to end put each repeater at its position.
- No repeater sits in a stretch that was given to `--avoid`. The search for positions always ends,
  never crashes, and never proposes such a place.
- Every design's feed from one shore is within the voltage and current limits, and in total covers
  the conductor with all its repair cable, the earth potential and every repeater, with no rounding
  in its favor.
- So is the feed for the same light on the first day, and after any number of repairs up to the
  allowance, at that same current.
- Sharing out the repairs loses none. Each span gets its share, rounded down, and at most one more.
  Those go to the longest spans, and of equal ones, to the nearest to the first shore.
- A design's signal, margin and capacity, at the far shore and at end of life, are worked out from
  its own positions and the light that its feed covers. The margin is the signal less
  `--required-snr`.
- Without `--total-light`, that light is the one that the model calls clearest, or if one shore
  can't power that, the strongest that it can.
- With `--total-light`, every design has exactly the light that was worked out from it and
  `--channels`. Working that out is only tested. Either way, no light is above `--max-light`.
- Counts are tried from none upward. They stop only when the search finds no room for another
  repeater, adding one (or with repairs, any number up to ten) doesn't lower the noise at end of
  life, or one shore can't power it. In that last case, it can't power any higher count either, with
  any light that's allowed. That they stop at the first such count is only tested.
- Among the counts that were tried, the recommended one has the most capacity of those whose margin
  isn't negative, and is the lowest in a tie. There's a recommendation whenever there's such a
  count.
- The design that's picked for printing is the recommended one, or the one that `--repeaters` asks
  for. Only the best gets the verdict "Recommended".
- The report names a problem just when every count that was tried is too weak, or with
  `--repeaters`, when that count is too weak or wasn't tried.

### Where those proofs stop
- They take the program's own figures for noise, signal and capacity. That those are right, and
  include all the aging and repairs, is only tested.
- They don't show that no better design exists. With repairs, a count that wasn't tried can carry
  more, and can work even though the command says that no design does.
- "Can't power" allows for rounding: a feed with under 2 mV, and a microwatt for each repeater, to
  spare may count as over the limit.
- They're about runs that finish. Outside the search for positions, they don't rule out a crash.
  They don't cover running out of memory.

### Only tested
- The positions are the quietest on aged fiber without repairs, and there's really no room when the
  search finds none. They're compared with a search of every meter on short routes, and of a 10 km
  grid across an ocean, and with the same search without its shortcuts.
- The light that the model calls clearest is so, and weaker light is worse. Without repairs, no
  count does better once a repeater has raised the noise.
- The margin at the far shore is never below the one for end of life, with less aging, fewer
  repairs, any even spread of them among the spans, or repairs at equal distances. On generated
  cables, every even spread is tried for up to seven spans, and every start of equal distances for
  up to twelve.
- Span loss, noise, distortion, capacity and cost follow their formulas, at end of life and on the
  first day. They're compared with a plain version of the model's table, on generated equipment.
- The margin at each repeater is right, and the first day's margin and capacity are for the design's
  own positions and light.
- `--total-light` is turned into the right nanowatts for a channel. Exact halves are tried for every
  number of channels. It moves no repeater, and a light equal to `--max-light` is accepted.
- The feed's voltage is divided rightly among the conductor, the repeaters and the earth potential.
- The options' text is read rightly, with the right ranges and defaults. The loss, noise figure,
  distortion, symbol rate, coding gap, `--max-light` and prices reach the model as they were
  entered.
- The report has the right words and figures, the tradeoff has the right rows and remarks, and the
  exit codes are right.
- A thousand stretches take seconds, and wide ones among them don't make that minutes.

## Finding your way in the code
Each module in src/ opens with a comment on its job. The command uses them in about this order.

| Modules | What they do |
|-|-|
| main, options, cable | They read the command line into a `Cable`. |
| planner, lookahead | They try each repeater count in turn, decide where to stop, and choose one. |
| placement, run, chart, shortcuts | They find the quietest positions for a count. |
| design, first_day | They work out a count's light, signal, feed, capacity and cost. |
| report | It puts the answer into words and tables. |

The modules route, optics, feed, wear and decibels hold the geometry and physics that those use.

A module's tests are beside it, in a .tests file. They share the cables in samples.tests, the plain
model in model.tests and the report readers in printed.tests. test/reports/ has whole reports that
main.tests compares to the byte, and the scripts in test/ run the built command on large routes.
NOTES.md lists the rules that must always hold, and the smaller ones that this page leaves out.
