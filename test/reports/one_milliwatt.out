Recommended: 3 repeaters
Capacity  1071.53 Tb/s in each direction
Cost      $7.40 million
Spans     4, of 77.500 to 77.500 km, over 310.000 km
Light     0.999583 mW (0.00 dBm) per channel, as specified
Signal    26.98 dB (30.95 dB over noise, 29.21 dB over distortion)
Margin    20.98 dB over the 6.00 dB required
Feed      735 V at 1.134 A from one shore, of 15000 V allowed
          (conductor 352 V, repeaters 352 V, earth potential 31 V)

Repeater  Position km  Span km  Gain dB  Margin dB
       1       77.500   77.500    12.01      27.00
       2      155.000   77.500    12.01      23.99
       3      232.500   77.500    12.01      22.23
   shore      310.000   77.500    12.01      20.98

Cost against capacity
Repeaters  Light dBm  Margin dB  Feed V     Tb/s  Cost $M  $k per Tb/s
        1       0.00      15.56     438   831.12     6.60          7.9
        2       0.00      20.17     606  1035.39     7.00          6.8  best value
        3       0.00      20.98     735  1071.53     7.40          6.9  recommended
Tried up to 10 repeaters: another repeater would add more noise than it saves.
