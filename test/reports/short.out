Recommended: 4 repeaters
Capacity  1088.69 Tb/s in each direction
Cost      $7.60 million
Spans     5, of 59.999 to 60.001 km, over 300.000 km
Light     0.320475 mW (-4.94 dBm) per channel, limited by the voltage
Signal    27.37 dB (27.75 dB over noise, 38.12 dB over distortion)
Margin    21.37 dB over the 6.00 dB required
Feed      500 V at 0.783 A from one shore, of 500 V allowed
          (conductor 235 V, repeaters 236 V, earth potential 30 V)

Repeater  Position km  Span km  Gain dB  Margin dB
       1       59.999   59.999     9.30      28.36
       2      119.999   60.000     9.30      25.35
       3      179.999   60.000     9.30      23.59
       4      239.999   60.000     9.30      22.34
   shore      300.000   60.001     9.30      21.37

Cost against capacity
Repeaters  Light dBm  Margin dB  Feed V     Tb/s  Cost $M  $k per Tb/s
        1       1.46      16.17     500   858.36     6.40          7.5
        2      -1.67      20.21     500  1037.03     6.80          6.6  best value
        3      -3.56      20.96     500  1070.37     7.20          6.7
        4      -4.94      21.37     500  1088.69     7.60          7.0  recommended
Tried up to 9 repeaters: another repeater would add more noise than it saves.
