Recommended: 4 repeaters
Basis     end of life, with 0.14 dB of aging and 7 repairs
Capacity  1213.24 Tb/s in each direction
Cost      $3.04 million
Spans     5, of 14.400 to 14.400 km, over 72.000 km
Light     0.462484 mW (-3.35 dBm) per channel, limited by distortion
Signal    30.17 dB (31.93 dB over noise, 34.94 dB over distortion)
Margin    24.17 dB over the 6.00 dB required
Feed      291 V at 1.500 A from one shore, of 400 V allowed
          (conductor 113 V, repeaters 172 V, earth potential 8 V)
First day 1321.83 Tb/s, margin 26.60 dB, 287 V at 1.500 A

Repeater  Position km  Span km  Repairs  Gain dB  Margin dB
       1       14.400   14.400        2     8.26      30.07
       2       28.800   14.400        2     8.26      27.06
       3       43.200   14.400        1     5.26      25.87
       4       57.600   14.400        1     5.26      24.93
   shore       72.000   14.400        1     5.26      24.17

Cost against capacity at end of life
Repeaters  Light dBm  Margin dB  Feed V     Tb/s  Cost $M  $k per Tb/s
        0       3.01      13.23       0   729.11     1.44          2.0
        1      -0.12      21.69     205  1102.78     1.84          1.7  best value
        2      -1.92      23.52     236  1184.48     2.24          1.9
        3      -2.84      24.11     263  1210.93     2.64          2.2
        4      -3.35      24.17     291  1213.24     3.04          2.5  recommended
        5      -3.74      24.15     317  1212.59     3.44          2.8
        6      -4.05      24.11     341  1210.55     3.84          3.2
Tried up to 6 repeaters: another repeater would add more noise than it saves.
