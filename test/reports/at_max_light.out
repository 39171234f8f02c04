Recommended: 2 repeaters
Capacity  961.40 Tb/s in each direction
Cost      $4.80 million
Spans     3, of 66.666 to 66.667 km, over 200.000 km
Light     1.000000 mW (0.00 dBm) per channel, as specified
Signal    28.83 dB (33.88 dB over noise, 30.46 dB over distortion)
Margin    22.83 dB over the 6.00 dB required
Feed      443 V at 1.057 A from one shore, of 15000 V allowed
          (conductor 212 V, repeaters 212 V, earth potential 20 V)

Repeater  Position km  Span km  Gain dB  Margin dB
       1       66.666   66.666    10.33      27.60
       2      133.333   66.667    10.33      24.59
   shore      200.000   66.667    10.33      22.83

Cost against capacity
Repeaters  Light dBm  Margin dB  Feed V    Tb/s  Cost $M  $k per Tb/s
        0       0.00      11.90       0  559.53     4.00          7.1
        1       0.00      22.25     319  939.83     4.40          4.7  best value
        2       0.00      22.83     443  961.40     4.80          5.0  recommended
Tried up to 6 repeaters: another repeater would add more noise than it saves.
