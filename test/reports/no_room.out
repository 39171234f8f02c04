Recommended: 2 repeaters
Capacity  1126.05 Tb/s in each direction
Cost      $5.80 million
Spans     3, of 80.000 to 90.000 km, over 250.000 km
Light     0.747998 mW (-1.26 dBm) per channel, limited by distortion
Signal    28.21 dB (29.97 dB over noise, 32.98 dB over distortion)
Margin    22.21 dB over the 6.00 dB required
Feed      474 V at 0.898 A from one shore, of 15000 V allowed
          (conductor 225 V, repeaters 225 V, earth potential 25 V)

Repeater  Position km  Span km  Gain dB  Margin dB
       1       90.000   90.000    13.95      26.31
       2      170.000   80.000    12.40      23.79
   shore      250.000   80.000    12.40      22.21

Cost against capacity
Repeaters  Light dBm  Margin dB  Feed V     Tb/s  Cost $M  $k per Tb/s
        0       3.01       7.13       0   470.37     5.00         10.6
        1       1.79      17.87     471   933.25     5.40          5.8
        2      -1.26      22.21     474  1126.05     5.80          5.2  best value, recommended
Tried up to 2 repeaters: there's no room for another repeater.
