Workable: 8 repeaters
Basis     end of life, with 0.00 dB of aging and 12 repairs
Capacity  646.42 Tb/s in each direction
Cost      $15.20 million
Spans     9, of 59.999 to 90.002 km, over 600.000 km
Light     0.209324 mW (-6.79 dBm) per channel, as specified
Signal    17.32 dB (17.35 dB over noise, 39.27 dB over distortion)
Margin    11.32 dB over the 6.00 dB required
Feed      916 V at 0.594 A from one shore, of 15000 V allowed
          (conductor 428 V, repeaters 429 V, earth potential 60 V)
First day 848.23 Tb/s, margin 15.94 dB, 845 V at 0.594 A

Repeater  Position km  Span km  Repairs  Gain dB  Margin dB
       1       70.000   70.000        2    16.85      19.32
       2      140.000   70.000        1    13.85      17.55
       3      210.001   70.001        2    16.85      15.34
       4      270.000   59.999        1    12.30      14.76
       5      329.999   59.999        1    12.30      14.25
       6      420.001   90.002        2    19.95      12.12
       7      480.000   59.999        1    12.30      11.84
       8      540.000   60.000        1    12.30      11.57
   shore      600.000   60.000        1    12.30      11.32

Cost against capacity at end of life
Repeaters  Light dBm  Margin dB  Feed V    Tb/s  Cost $M  $k per Tb/s
        4      -6.79       2.09     666  279.46    13.60         48.7
        5      -6.79       5.73     737  414.12    14.00         33.8
        6      -6.79       8.99     802  547.07    14.40         26.3
        8      -6.79      11.32     916  646.42    15.20         23.5
        9      -6.79      12.14     968  681.78    15.60         22.9  best value
       12      -6.79      13.12    1109  724.37    16.80         23.2
       13      -6.79      13.25    1152  730.05    17.20         23.6
       15      -6.79      13.44    1232  738.36    18.00         24.4
       16      -6.79      13.52    1271  741.66    18.40         24.8
       19      -6.79      13.64    1379  747.14    19.60         26.2
       20      -6.79      13.67    1414  748.54    20.00         26.7
       25      -6.79      13.69    1573  749.47    22.00         29.4  recommended
Tried up to 25 repeaters: another repeater would add more noise than it saves.
