Workable: 5 repeaters
Capacity  495.32 Tb/s in each direction
Cost      $14.29 million
Spans     6, of 70.083 to 70.084 km, over 420.500 km
Light     0.500000 mW (-3.01 dBm) per channel, limited by the amplifiers
Signal    22.77 dB (22.77 dB over noise, no distortion)
Margin    13.77 dB over the 9.00 dB required
Feed      759 V at 0.400 A from one shore, of 3000 V allowed
          (conductor 270 V, repeaters 385 V, earth potential 106 V)

Repeater  Position km  Span km  Gain dB  Margin dB
       1       70.083   70.083    11.91      21.55
       2      140.166   70.083    11.91      18.54
       3      210.249   70.083    11.91      16.78
       4      280.332   70.083    11.91      15.53
       5      350.416   70.084    11.91      14.56
   shore      420.500   70.084    11.91      13.77

Cost against capacity
Repeaters  Light dBm  Margin dB  Feed V    Tb/s  Cost $M  $k per Tb/s
        2      -3.01       4.86     512  288.97    13.54         46.8
        3      -3.01       9.57     604  396.80    13.79         34.7
        4      -3.01      12.17     682  457.82    14.04         30.7
        5      -3.01      13.77     759  495.32    14.29         28.8
        6      -3.01      14.80     836  519.73    14.54         28.0
        7      -3.01      15.49     913  536.21    14.79         27.6
        8      -3.01      15.98     990  547.61    15.04         27.5  best value
        9      -3.01      16.31    1067  555.59    15.29         27.5
       10      -3.01      16.55    1144  561.19    15.54         27.7
       11      -3.01      16.71    1221  565.07    15.79         27.9
       12      -3.01      16.82    1297  567.69    16.04         28.2
       13      -3.01      16.89    1374  569.37    16.29         28.6
       15      -3.01      16.95    1528  570.75    16.79         29.4  recommended
Tried up to 15 repeaters: another repeater would add more noise than it saves.
