Recommended: 16 repeaters
Basis     end of life, with 0.00 dB of aging and 35 repairs
Capacity  685.46 Tb/s in each direction
Cost      $19.40 million
Spans     17, of 19.999 to 80.002 km, over 650.000 km
Light     0.991825 mW (-0.04 dBm) per channel, limited by distortion
Signal    18.22 dB (19.99 dB over noise, 23.00 dB over distortion)
Margin    12.22 dB over the 6.00 dB required
Feed      2972 V at 1.453 A from one shore, of 15000 V allowed
          (conductor 1453 V, repeaters 1454 V, earth potential 65 V)
First day 861.01 Tb/s, margin 16.23 dB, 2463 V at 1.453 A

Repeater  Position km  Span km  Repairs  Gain dB  Margin dB
       1       19.999   19.999        1     6.10      28.60
       2       70.001   50.002        3    16.75      23.05
       3      104.000   33.999        1     8.27      21.89
       4      137.999   33.999        1     8.27      20.98
       5      171.999   34.000        2    11.27      20.07
       6      205.999   34.000        2    11.27      19.32
       7      239.999   34.000        2    11.27      18.68
       8      320.001   80.002        5    27.40      13.70
       9      356.667   36.666        2    11.68      13.51
      10      393.333   36.666        2    11.68      13.33
      11      429.999   36.666        2    11.68      13.15
      12      466.665   36.666        2    11.68      12.98
      13      503.332   36.667        2    11.68      12.82
      14      539.999   36.667        2    11.68      12.66
      15      576.666   36.667        2    11.68      12.51
      16      613.333   36.667        2    11.68      12.37
   shore      650.000   36.667        2    11.68      12.22

Cost against capacity at end of life
Repeaters  Light dBm  Margin dB  Feed V    Tb/s  Cost $M  $k per Tb/s
        5       3.01       3.51    2350  329.64    15.00         45.5
        6       3.01       5.69    2568  412.50    15.40         37.3
        7       3.01       9.26    2769  558.75    15.80         28.3
        8       2.62       9.67    2832  575.76    16.20         28.1
        9       1.67      11.11    2703  637.38    16.60         26.0  best value
       10       1.35      11.34    2747  647.25    17.00         26.3
       11       1.14      11.39    2812  649.23    17.40         26.8
       12       0.77      11.78    2818  666.16    17.80         26.7
       13       0.45      12.09    2831  679.63    18.20         26.8
       14       0.25      12.19    2873  683.90    18.60         27.2
       16      -0.04      12.22    2972  685.46    19.40         28.3  recommended
Tried up to 38 repeaters: another repeater would add more noise than it saves.
