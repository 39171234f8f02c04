Recommended: 6 repeaters
Basis     end of life, with 0.00 dB of aging and 3 repairs
Capacity  873.96 Tb/s in each direction
Cost      $12.40 million
Spans     7, of 59.999 to 110.002 km, over 500.000 km
Light     0.413658 mW (-3.83 dBm) per channel, limited by the voltage
Signal    22.53 dB (22.82 dB over noise, 34.44 dB over distortion)
Margin    16.53 dB over the 6.00 dB required
Feed      900 V at 0.818 A from one shore, of 900 V allowed
          (conductor 425 V, repeaters 426 V, earth potential 50 V)
First day 947.85 Tb/s, margin 18.20 dB, 885 V at 0.818 A

Repeater  Position km  Span km  Repairs  Gain dB  Margin dB
       1       59.999   59.999        0     9.30      29.07
       2      119.999   60.000        0     9.30      26.06
       3      179.999   60.000        0     9.30      24.29
       4      290.001  110.002        1    19.55      18.27
       5      360.000   69.999        0    10.85      17.80
       6      430.000   70.000        1    13.35      17.12
   shore      500.000   70.000        1    13.35      16.53

Cost against capacity at end of life
Repeaters  Light dBm  Margin dB  Feed V    Tb/s  Cost $M  $k per Tb/s
        2       1.20      10.75     900  621.73    10.80         17.4
        3      -0.62      13.28     900  731.48    11.20         15.3
        4      -1.94      15.97     900  849.31    11.60         13.7  best value
        5      -2.97      16.33     900  865.29    12.00         13.9
        6      -3.83      16.53     900  873.96    12.40         14.2  recommended
Tried up to 15 repeaters: another repeater would add more noise than it saves.
