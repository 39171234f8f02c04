Recommended: 25 repeaters
Basis     end of life, with 0.00 dB of aging and 7 repairs
Capacity  820.27 Tb/s in each direction
Cost      $22.00 million
Spans     26, of 22.222 to 30.002 km, over 600.000 km
Light     0.132074 mW (-8.79 dBm) per channel, as specified
Signal    21.31 dB (21.39 dB over noise, 38.66 dB over distortion)
Margin    0.01 dB over the 21.30 dB required
Feed      1272 V at 0.904 A from one shore, of 15000 V allowed
          (conductor 606 V, repeaters 606 V, earth potential 60 V)
First day 866.34 Tb/s, margin 1.05 dB, 1209 V at 0.904 A

Repeater  Position km  Span km  Repairs  Gain dB  Margin dB
       1       23.124   23.124        0     3.58      15.20
       2       46.249   23.125        1     6.58      10.47
       3       69.374   23.125        1     6.58       8.26
       4       92.499   23.125        1     6.58       6.80
       5      115.624   23.125        1     6.58       5.71
       6      138.749   23.125        1     6.58       4.84
       7      161.874   23.125        1     6.58       4.12
       8      184.999   23.125        0     3.58       3.79
       9      208.124   23.125        0     3.58       3.49
      10      231.249   23.125        0     3.58       3.21
      11      254.374   23.125        0     3.58       2.94
      12      277.499   23.125        0     3.58       2.69
      13      300.624   23.125        0     3.58       2.45
      14      323.749   23.125        0     3.58       2.23
      15      346.874   23.125        0     3.58       2.02
      16      369.999   23.125        0     3.58       1.81
      17      400.001   30.002        1     7.65       1.34
      18      422.223   22.222        0     3.44       1.17
      19      444.445   22.222        0     3.44       1.01
      20      466.667   22.222        0     3.44       0.85
      21      488.889   22.222        0     3.44       0.70
      22      511.111   22.222        0     3.44       0.55
      23      533.333   22.222        0     3.44       0.41
      24      555.555   22.222        0     3.44       0.27
      25      577.777   22.222        0     3.44       0.14
   shore      600.000   22.223        0     3.44       0.01

Cost against capacity at end of life
Repeaters  Light dBm  Margin dB  Feed V    Tb/s  Cost $M  $k per Tb/s
       23      -8.79       0.00    1223  819.97    21.20         25.9  best value
       25      -8.79       0.01    1272  820.27    22.00         26.8  recommended
Tried up to 25 repeaters: another repeater would add more noise than it saves.
