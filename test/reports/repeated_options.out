Workable: 2 repeaters
Basis     end of life, with 2.00 dB of aging and 0 repairs
Capacity  1155.06 Tb/s in each direction
Cost      $4.80 million
Spans     3, of 66.666 to 66.667 km, over 200.000 km
Light     0.417656 mW (-3.79 dBm) per channel, as specified
Signal    28.86 dB (29.42 dB over noise, 38.04 dB over distortion)
Margin    22.86 dB over the 6.00 dB required
Feed      326 V at 0.765 A from one shore, of 15000 V allowed
          (conductor 153 V, repeaters 153 V, earth potential 20 V)
First day 1180.92 Tb/s, margin 23.44 dB, 326 V at 0.765 A

Repeater  Position km  Span km  Gain dB  Margin dB
       1       66.666   66.666    11.00      27.63
       2      133.333   66.667    11.00      24.62
   shore      200.000   66.667    11.00      22.86

Cost against capacity at end of life
Repeaters  Light dBm  Margin dB  Feed V     Tb/s  Cost $M  $k per Tb/s
        0      -3.79       6.19       0   432.21     4.00          9.3
        1      -3.79      19.51     237  1006.29     4.40          4.4
        2      -3.79      22.86     326  1155.06     4.80          4.2  best value
        3      -3.79      23.92     395  1202.29     5.20          4.3
        4      -3.79      24.21     453  1215.07     5.60          4.6  recommended
Tried up to 7 repeaters: another repeater would add more noise than it saves.
