Cost against capacity
Repeaters  Light dBm  Margin dB  Feed V    Tb/s  Cost $M  $k per Tb/s
        0      -3.79     -69.31       0    0.00    14.00            -  too weak
        1      -3.79     -18.07     475    5.94    14.40            -  too weak
        2      -3.79      -1.75     643  164.31    14.80            -  too weak
        3      -3.79       6.03     771  426.00    15.20         35.7
        4      -3.79      10.45     880  609.06    15.60         25.6
        5      -3.79      13.21     975  728.31    16.00         22.0
        6      -3.79      15.03    1062  808.11    16.40         20.3
        7      -3.79      16.28    1141  862.97    16.80         19.5  best value, recommended
Tried up to 7 repeaters: one shore can't power another repeater.
