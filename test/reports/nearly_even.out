Workable: 6 repeaters
Basis     end of life, with 0.00 dB of aging and 7 repairs
Capacity  865.05 Tb/s in each direction
Cost      $14.40 million
Spans     7, of 85.714 to 85.715 km, over 600.000 km
Light     0.964007 mW (-0.16 dBm) per channel, limited by distortion
Signal    22.32 dB (24.09 dB over noise, 27.10 dB over distortion)
Margin    16.32 dB over the 6.00 dB required
Feed      1497 V at 1.072 A from one shore, of 15000 V allowed
          (conductor 719 V, repeaters 719 V, earth potential 60 V)
First day 942.69 Tb/s, margin 18.08 dB, 1422 V at 1.072 A

Repeater  Position km  Span km  Repairs  Gain dB  Margin dB
       1       85.714   85.714        1    16.29      24.78
       2      171.428   85.714        1    16.29      21.77
       3      257.142   85.714        1    16.29      20.00
       4      342.856   85.714        1    16.29      18.76
       5      428.570   85.714        1    16.29      17.79
       6      514.285   85.715        1    16.29      16.99
   shore      600.000   85.715        1    16.29      16.32

Cost against capacity at end of life
Repeaters  Light dBm  Margin dB  Feed V    Tb/s  Cost $M  $k per Tb/s
        2       3.01       2.85    1243  306.17    12.80         41.8
        3       3.01      10.30    1509  602.83    13.20         21.9
        4       2.10      13.27    1570  731.06    13.60         18.6
        6      -0.16      16.32    1497  865.05    14.40         16.6
        7      -0.81      17.04    1506  896.57    14.80         16.5  best value
        8      -1.31      17.54    1522  918.83    15.20         16.5
       10      -2.06      18.16    1567  946.30    16.00         16.9
       11      -2.34      18.35    1593  954.59    16.40         17.2
       12      -2.58      18.48    1620  960.47    16.80         17.5
       14      -2.97      18.63    1677  967.23    17.60         18.2
       15      -3.13      18.67    1705  968.83    18.00         18.6
       17      -3.39      18.69    1763  969.64    18.80         19.4  recommended
Tried up to 26 repeaters: another repeater would add more noise than it saves.
