Recommended: 0 repeaters
Basis     end of life, with 1.00 dB of aging and 0 repairs
Capacity  1234.06 Tb/s in each direction
Cost      $2.00 million
Spans     1, of 100.000 to 100.000 km, over 100.000 km
Light     0.979993 mW (-0.09 dBm) per channel, limited by distortion
Signal    30.63 dB (32.39 dB over noise, 35.40 dB over distortion)
Margin    24.63 dB over the 6.00 dB required
Feed      none, since there are no repeaters
First day 1262.61 Tb/s, margin 25.27 dB, no feed

Repeater  Position km  Span km  Gain dB  Margin dB
   shore      100.000  100.000    16.50      24.63

Cost against capacity at end of life
Repeaters  Light dBm  Margin dB  Feed V     Tb/s  Cost $M  $k per Tb/s
        0      -0.09      24.63       0  1234.06     2.00          1.6  best value, recommended
Tried up to 0 repeaters: one shore can't power another repeater.
