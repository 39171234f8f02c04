Too weak: 4 repeaters
Capacity  1088.69 Tb/s in each direction
Cost      $7.60 million
Spans     5, of 59.999 to 60.001 km, over 300.000 km
Light     0.320475 mW (-4.94 dBm) per channel, limited by the voltage
Signal    27.37 dB (27.75 dB over noise, 38.12 dB over distortion)
Margin    -0.01 dB over the 27.37 dB required
Feed      500 V at 0.783 A from one shore, of 500 V allowed
          (conductor 235 V, repeaters 236 V, earth potential 30 V)

Repeater  Position km  Span km  Gain dB  Margin dB
       1       59.999   59.999     9.30       6.99
       2      119.999   60.000     9.30       3.98
       3      179.999   60.000     9.30       2.22
       4      239.999   60.000     9.30       0.97
   shore      300.000   60.001     9.30      -0.01
