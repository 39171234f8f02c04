Recommended: 9 repeaters
Basis     end of life, with 2.50 dB of aging and 3 repairs
Capacity  907.94 Tb/s in each direction
Cost      $13.60 million
Spans     10, of 41.999 to 110.002 km, over 500.000 km
Light     0.589955 mW (-2.29 dBm) per channel, as specified
Signal    23.30 dB (24.39 dB over noise, 29.81 dB over distortion)
Margin    17.30 dB over the 6.00 dB required
Feed      1290 V at 1.169 A from one shore, of 15000 V allowed
          (conductor 620 V, repeaters 620 V, earth potential 50 V)
First day 991.21 Tb/s, margin 19.17 dB, 1255 V at 1.169 A

Repeater  Position km  Span km  Repairs  Gain dB  Margin dB
       1       44.999   44.999        0     7.20      30.64
       2       89.999   45.000        1    10.20      26.63
       3      134.999   45.000        1    10.20      24.58
       4      179.999   45.000        0     7.20      23.62
       5      290.001  110.002        1    20.60      18.37
       6      332.000   41.999        0     6.72      18.13
       7      374.000   42.000        0     6.72      17.91
       8      416.000   42.000        0     6.72      17.69
       9      458.000   42.000        0     6.72      17.49
   shore      500.000   42.000        0     6.72      17.30

Cost against capacity at end of life
Repeaters  Light dBm  Margin dB  Feed V    Tb/s  Cost $M  $k per Tb/s
        2      -2.29       6.23     635  433.93    10.80         24.9
        3      -2.29      10.70     766  619.96    11.20         18.1
        4      -2.29      14.83     877  799.33    11.60         14.5
        5      -2.29      16.01     974  851.32    12.00         14.1
        6      -2.29      16.85    1062  888.25    12.40         14.0  best value
        7      -2.29      17.13    1144  900.61    12.80         14.2
        8      -2.29      17.24    1219  905.65    13.20         14.6
        9      -2.29      17.30    1290  907.94    13.60         15.0  recommended
Tried up to 17 repeaters: another repeater would add more noise than it saves.
