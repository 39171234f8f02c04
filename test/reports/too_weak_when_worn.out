Too weak: 4 repeaters
Basis     end of life, with 3.00 dB of aging and 1 repair
Capacity  760.86 Tb/s in each direction
Cost      $13.60 million
Spans     5, of 120.000 to 120.000 km, over 600.000 km
Light     0.668224 mW (-1.75 dBm) per channel, limited by the voltage
Signal    19.96 dB (20.25 dB over noise, 31.74 dB over distortion)
Margin    -0.04 dB over the 20.00 dB required
Feed      1000 V at 0.770 A from one shore, of 1000 V allowed
          (conductor 470 V, repeaters 471 V, earth potential 60 V)
First day 817.08 Tb/s, margin 1.24 dB, 993 V at 0.770 A

Repeater  Position km  Span km  Repairs  Gain dB  Margin dB
       1      120.000  120.000        1    22.20       4.85
       2      240.000  120.000        0    19.20       3.03
       3      360.000  120.000        0    19.20       1.75
       4      480.000  120.000        0    19.20       0.76
   shore      600.000  120.000        0    19.20      -0.04

Cost against capacity at end of life
Repeaters  Light dBm  Margin dB  Feed V    Tb/s  Cost $M  $k per Tb/s
        5      -2.78       1.44    1000  825.91    14.00         17.0
        6      -3.64       2.30    1000  863.90    14.40         16.7  best value
        7      -4.38       2.79    1000  885.72    14.80         16.7
        8      -5.02       3.05    1000  897.23    15.20         16.9
        9      -5.60       3.16    1000  901.86    15.60         17.3  recommended
Tried up to 22 repeaters: another repeater would add more noise than it saves.
