Recommended: 14 repeaters
Capacity  1015.51 Tb/s in each direction
Cost      $17.60 million
Spans     15, of 40.000 to 40.000 km, over 600.000 km
Light     0.417656 mW (-3.79 dBm) per channel, as specified
Signal    25.72 dB (27.23 dB over noise, 31.05 dB over distortion)
Margin    19.72 dB over the 6.00 dB required
Feed      1462 V at 1.168 A from one shore, of 15000 V allowed
          (conductor 701 V, repeaters 701 V, earth potential 60 V)

Repeater  Position km  Span km  Gain dB  Margin dB
       1       40.000   40.000     6.20      31.48
       2       80.000   40.000     6.20      28.47
       3      120.000   40.000     6.20      26.71
       4      160.000   40.000     6.20      25.46
       5      200.000   40.000     6.20      24.49
       6      240.000   40.000     6.20      23.70
       7      280.000   40.000     6.20      23.03
       8      320.000   40.000     6.20      22.45
       9      360.000   40.000     6.20      21.94
      10      400.000   40.000     6.20      21.48
      11      440.000   40.000     6.20      21.07
      12      480.000   40.000     6.20      20.69
      13      520.000   40.000     6.20      20.34
      14      560.000   40.000     6.20      20.02
   shore      600.000   40.000     6.20      19.72

Cost against capacity
Repeaters  Light dBm  Margin dB  Feed V     Tb/s  Cost $M  $k per Tb/s
        2      -3.79       3.41     590   326.20    12.80         39.2
        3      -3.79       9.88     709   584.96    13.20         22.6
        4      -3.79      13.50     810   740.87    13.60         18.4
        5      -3.79      15.70     898   837.57    14.00         16.7
        6      -3.79      17.11     978   899.93    14.40         16.0
        7      -3.79      18.05    1052   941.16    14.80         15.7
        8      -3.79      18.67    1120   968.78    15.20         15.7  best value
        9      -3.79      19.09    1184   987.30    15.60         15.8
       10      -3.79      19.36    1245   999.58    16.00         16.0
       11      -3.79      19.54    1303  1007.48    16.40         16.3
       12      -3.79      19.65    1358  1012.24    16.80         16.6
       14      -3.79      19.72    1462  1015.51    17.60         17.3  recommended
Tried up to 20 repeaters: another repeater would add more noise than it saves.
