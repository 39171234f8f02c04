Workable: 0 repeaters
Capacity  470.56 Tb/s in each direction
Cost      $2.00 million
Spans     1, of 100.000 to 100.000 km, over 100.000 km
Light     0.007813 mW (-21.07 dBm) per channel, as specified
Signal    12.41 dB (12.41 dB over noise, 77.37 dB over distortion)
Margin    6.41 dB over the 6.00 dB required
Feed      none, since there are no repeaters

Repeater  Position km  Span km  Gain dB  Margin dB
   shore      100.000  100.000    15.50       6.41

Cost against capacity
Repeaters  Light dBm  Margin dB  Feed V    Tb/s  Cost $M  $k per Tb/s
        0     -21.07       6.41       0  470.56     2.00          4.3
        1     -21.07      11.15      60  681.66     2.40          3.5  best value
        2     -21.07      11.97      80  719.50     2.80          3.9
        3     -21.07      12.01      96  721.45     3.20          4.4  recommended
Tried up to 3 repeaters: another repeater would add more noise than it saves.
