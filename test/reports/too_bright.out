Recommended: 0 repeaters
Capacity  933.68 Tb/s in each direction
Cost      $3.00 million
Spans     1, of 150.000 to 150.000 km, over 150.000 km
Light     1.662719 mW (2.21 dBm) per channel, as specified
Signal    23.88 dB (27.94 dB over noise, 26.04 dB over distortion)
Margin    17.88 dB over the 6.00 dB required
Feed      none, since there are no repeaters

Repeater  Position km  Span km  Gain dB  Margin dB
   shore      150.000  150.000    23.25      17.88

Cost against capacity
Repeaters  Light dBm  Margin dB  Feed V    Tb/s  Cost $M  $k per Tb/s
        0       2.21      17.88       0  933.68     3.00          3.2  best value, recommended
        1       2.21      16.84     377  887.89     3.40          3.8
        2       2.21      15.19     531  815.12     3.80          4.7
        3       2.21      13.97     676  761.52     4.20          5.5
        4       2.21      13.01     821  719.72     4.60          6.4
Tried up to 4 repeaters: another repeater would add more noise than it saves.
