Recommended: 9 repeaters
Capacity  0.00 Tb/s in each direction
Cost      $43.60 million
Spans     10, of 200.000 to 200.000 km, over 2000.000 km
Light     2.000000 mW (3.01 dBm) per channel, limited by the amplifiers
Signal    0.87 dB (0.93 dB over noise, 19.21 dB over distortion)
Margin    0.87 dB over the 0.00 dB required
Feed      808 V at 0.152 A from one shore, of 15000 V allowed
          (conductor 304 V, repeaters 304 V, earth potential 200 V)

Repeater  Position km  Span km  Gain dB  Margin dB
       1      200.000  200.000    31.00      10.87
       2      400.000  200.000    31.00       7.86
       3      600.000  200.000    31.00       6.10
       4      800.000  200.000    31.00       4.85
       5     1000.000  200.000    31.00       3.88
       6     1200.000  200.000    31.00       3.09
       7     1400.000  200.000    31.00       2.42
       8     1600.000  200.000    31.00       1.84
       9     1800.000  200.000    31.00       1.33
   shore     2000.000  200.000    31.00       0.87

Cost against capacity
Repeaters  Light dBm  Margin dB  Feed V  Tb/s  Cost $M  $k per Tb/s
        9       3.01       0.87     808  0.00    43.60            -  recommended
Tried up to 70 repeaters: another repeater would add more noise than it saves.
