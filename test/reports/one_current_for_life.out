Recommended: 42 repeaters
Basis     end of life, with 0.00 dB of aging and 40 repairs
Capacity  601.27 Tb/s in each direction
Cost      $56.80 million
Spans     43, of 46.511 to 46.512 km, over 2000.000 km
Light     0.240730 mW (-6.18 dBm) per channel, limited by the voltage
Signal    16.27 dB (16.41 dB over noise, 31.26 dB over distortion)
Margin    10.27 dB over the 6.00 dB required
Feed      4000 V at 0.792 A from one shore, of 4000 V allowed
          (conductor 1901 V, repeaters 1900 V, earth potential 200 V)
First day 718.64 Tb/s, margin 12.99 dB, 3684 V at 0.792 A

Repeater  Position km  Span km  Repairs  Gain dB  Margin dB
       1       46.511   46.511        1    10.21      26.45
       2       93.022   46.511        1    10.21      23.44
       3      139.533   46.511        1    10.21      21.68
       4      186.044   46.511        1    10.21      20.43
       5      232.555   46.511        1    10.21      19.46
       6      279.066   46.511        1    10.21      18.67
       7      325.577   46.511        1    10.21      18.00
       8      372.088   46.511        1    10.21      17.42
       9      418.599   46.511        1    10.21      16.91
      10      465.110   46.511        1    10.21      16.45
      11      511.621   46.511        1    10.21      16.04
      12      558.132   46.511        1    10.21      15.66
      13      604.643   46.511        1    10.21      15.31
      14      651.154   46.511        0     7.21      15.14
      15      697.665   46.511        0     7.21      14.98
      16      744.176   46.511        0     7.21      14.82
      17      790.688   46.512        1    10.21      14.54
      18      837.200   46.512        1    10.21      14.27
      19      883.712   46.512        1    10.21      14.01
      20      930.224   46.512        1    10.21      13.77
      21      976.736   46.512        1    10.21      13.54
      22     1023.248   46.512        1    10.21      13.32
      23     1069.760   46.512        1    10.21      13.12
      24     1116.272   46.512        1    10.21      12.92
      25     1162.784   46.512        1    10.21      12.73
      26     1209.296   46.512        1    10.21      12.55
      27     1255.808   46.512        1    10.21      12.38
      28     1302.320   46.512        1    10.21      12.21
      29     1348.832   46.512        1    10.21      12.05
      30     1395.344   46.512        1    10.21      11.90
      31     1441.856   46.512        1    10.21      11.75
      32     1488.368   46.512        1    10.21      11.60
      33     1534.880   46.512        1    10.21      11.46
      34     1581.392   46.512        1    10.21      11.33
      35     1627.904   46.512        1    10.21      11.20
      36     1674.416   46.512        1    10.21      11.07
      37     1720.928   46.512        1    10.21      10.94
      38     1767.440   46.512        1    10.21      10.82
      39     1813.952   46.512        1    10.21      10.71
      40     1860.464   46.512        1    10.21      10.59
      41     1906.976   46.512        1    10.21      10.48
      42     1953.488   46.512        1    10.21      10.37
   shore     2000.000   46.512        1    10.21      10.27

Cost against capacity at end of life
Repeaters  Light dBm  Margin dB  Feed V    Tb/s  Cost $M  $k per Tb/s
       13      -0.63       0.01    4000  213.11    45.20        212.1
       15      -1.28       2.45    4000  291.89    46.00        157.6
       18      -2.12       5.20    4000  393.48    47.20        120.0
       20      -2.61       6.45    4000  442.90    48.00        108.4
       23      -3.26       7.63    4000  490.57    49.20        100.3
       26      -3.84       8.47    4000  525.60    50.40         95.9
       28      -4.20       8.91    4000  543.82    51.20         94.1
       31      -4.69       9.42    4000  565.37    52.40         92.7
       34      -5.13       9.81    4000  581.63    53.60         92.2
       35      -5.28       9.91    4000  586.11    54.00         92.1  best value
       36      -5.42      10.01    4000  590.18    54.40         92.2
       39      -5.81      10.24    4000  600.31    55.60         92.6
       42      -6.18      10.27    4000  601.27    56.80         94.5  recommended
Tried up to 99 repeaters: another repeater would add more noise than it saves.
