Recommended: 2 repeaters
Basis     end of life, with 0.00 dB of aging and 8 repairs
Capacity  214.88 Tb/s in each direction
Cost      $8.80 million
Spans     3, of 1.998 to 199.001 km, over 400.000 km
Light     2.000000 mW (3.01 dBm) per channel, limited by the amplifiers
Signal    6.07 dB (6.14 dB over noise, 24.44 dB over distortion)
Margin    0.07 dB over the 6.00 dB required
Feed      1042 V at 1.043 A from one shore, of 15000 V allowed
          (conductor 501 V, repeaters 501 V, earth potential 40 V)
First day 642.10 Tb/s, margin 11.22 dB, 958 V at 1.043 A

Repeater  Position km  Span km  Repairs  Gain dB  Margin dB
       1      199.001  199.001        4    42.85       3.10
       2      200.999    1.998        0     0.31       3.06
   shore      400.000  199.001        4    42.85       0.07

Cost against capacity at end of life
Repeaters  Light dBm  Margin dB  Feed V    Tb/s  Cost $M  $k per Tb/s
        2       3.01       0.07    1042  214.88     8.80         41.0  best value, recommended
Tried up to 2 repeaters: another repeater would add more noise than it saves.
