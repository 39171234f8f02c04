Recommended: 2 repeaters
Capacity  1155.44 Tb/s in each direction
Cost      $4.80 million
Spans     3, of 66.666 to 66.667 km, over 200.000 km
Light     0.343750 mW (-4.64 dBm) per channel, limited by the voltage
Signal    28.87 dB (29.24 dB over noise, 39.73 dB over distortion)
Margin    22.87 dB over the 6.00 dB required
Feed      300 V at 0.700 A from one shore, of 300 V allowed
          (conductor 140 V, repeaters 140 V, earth potential 20 V)

Repeater  Position km  Span km  Gain dB  Margin dB
       1       66.666   66.666    10.33      27.64
       2      133.333   66.667    10.33      24.63
   shore      200.000   66.667    10.33      22.87

Cost against capacity
Repeaters  Light dBm  Margin dB  Feed V     Tb/s  Cost $M  $k per Tb/s
        0       3.01      14.38       0   779.57     4.00          5.1
        1      -1.39      22.09     300  1120.90     4.40          3.9  best value
        2      -4.64      22.87     300  1155.44     4.80          4.2  recommended
Tried up to 6 repeaters: another repeater would add more noise than it saves.
