Recommended: 159 repeaters
Basis     end of life, with 45.00 dB of aging and 9 repairs
Capacity  392.17 Tb/s in each direction
Cost      $243.60 million
Spans     160, of 56.250 to 56.250 km, over 9000.000 km
Light     0.229600 mW (-6.39 dBm) per channel, limited by the voltage
Signal    11.17 dB (11.31 dB over noise, 25.97 dB over distortion)
Margin    5.17 dB over the 6.00 dB required
Feed      15000 V at 0.776 A from one shore, of 15000 V allowed
          (conductor 7054 V, repeaters 7047 V, earth potential 900 V)
First day 411.67 Tb/s, margin 5.67 dB, 14931 V at 0.776 A

Repeater  Position km  Span km  Repairs  Gain dB  Margin dB
       1       56.250   56.250        1    12.00      24.51
       2      112.500   56.250        1    12.00      21.50
       3      168.750   56.250        1    12.00      19.74
       4      225.000   56.250        1    12.00      18.49
       5      281.250   56.250        1    12.00      17.52
       6      337.500   56.250        1    12.00      16.73
       7      393.750   56.250        1    12.00      16.06
       8      450.000   56.250        1    12.00      15.48
       9      506.250   56.250        1    12.00      14.97
      10      562.500   56.250        0     9.00      14.73
      11      618.750   56.250        0     9.00      14.50
      12      675.000   56.250        0     9.00      14.29
      13      731.250   56.250        0     9.00      14.08
      14      787.500   56.250        0     9.00      13.89
      15      843.750   56.250        0     9.00      13.70
      16      900.000   56.250        0     9.00      13.52
      17      956.250   56.250        0     9.00      13.35
      18     1012.500   56.250        0     9.00      13.18
      19     1068.750   56.250        0     9.00      13.02
      20     1125.000   56.250        0     9.00      12.87
      21     1181.250   56.250        0     9.00      12.72
      22     1237.500   56.250        0     9.00      12.57
      23     1293.750   56.250        0     9.00      12.43
      24     1350.000   56.250        0     9.00      12.30
      25     1406.250   56.250        0     9.00      12.17
      26     1462.500   56.250        0     9.00      12.04
      27     1518.750   56.250        0     9.00      11.92
      28     1575.000   56.250        0     9.00      11.80
      29     1631.250   56.250        0     9.00      11.68
      30     1687.500   56.250        0     9.00      11.57
      31     1743.750   56.250        0     9.00      11.46
      32     1800.000   56.250        0     9.00      11.35
      33     1856.250   56.250        0     9.00      11.24
      34     1912.500   56.250        0     9.00      11.14
      35     1968.750   56.250        0     9.00      11.04
      36     2025.000   56.250        0     9.00      10.94
      37     2081.250   56.250        0     9.00      10.84
      38     2137.500   56.250        0     9.00      10.75
      39     2193.750   56.250        0     9.00      10.66
      40     2250.000   56.250        0     9.00      10.57
      41     2306.250   56.250        0     9.00      10.48
      42     2362.500   56.250        0     9.00      10.39
      43     2418.750   56.250        0     9.00      10.31
      44     2475.000   56.250        0     9.00      10.22
      45     2531.250   56.250        0     9.00      10.14
      46     2587.500   56.250        0     9.00      10.06
      47     2643.750   56.250        0     9.00       9.98
      48     2700.000   56.250        0     9.00       9.91
      49     2756.250   56.250        0     9.00       9.83
      50     2812.500   56.250        0     9.00       9.75
      51     2868.750   56.250        0     9.00       9.68
      52     2925.000   56.250        0     9.00       9.61
      53     2981.250   56.250        0     9.00       9.54
      54     3037.500   56.250        0     9.00       9.47
      55     3093.750   56.250        0     9.00       9.40
      56     3150.000   56.250        0     9.00       9.33
      57     3206.250   56.250        0     9.00       9.27
      58     3262.500   56.250        0     9.00       9.20
      59     3318.750   56.250        0     9.00       9.13
      60     3375.000   56.250        0     9.00       9.07
      61     3431.250   56.250        0     9.00       9.01
      62     3487.500   56.250        0     9.00       8.95
      63     3543.750   56.250        0     9.00       8.89
      64     3600.000   56.250        0     9.00       8.83
      65     3656.250   56.250        0     9.00       8.77
      66     3712.500   56.250        0     9.00       8.71
      67     3768.750   56.250        0     9.00       8.65
      68     3825.000   56.250        0     9.00       8.59
      69     3881.250   56.250        0     9.00       8.54
      70     3937.500   56.250        0     9.00       8.48
      71     3993.750   56.250        0     9.00       8.43
      72     4050.000   56.250        0     9.00       8.37
      73     4106.250   56.250        0     9.00       8.32
      74     4162.500   56.250        0     9.00       8.27
      75     4218.750   56.250        0     9.00       8.21
      76     4275.000   56.250        0     9.00       8.16
      77     4331.250   56.250        0     9.00       8.11
      78     4387.500   56.250        0     9.00       8.06
      79     4443.750   56.250        0     9.00       8.01
      80     4500.000   56.250        0     9.00       7.96
      81     4556.250   56.250        0     9.00       7.91
      82     4612.500   56.250        0     9.00       7.86
      83     4668.750   56.250        0     9.00       7.82
      84     4725.000   56.250        0     9.00       7.77
      85     4781.250   56.250        0     9.00       7.72
      86     4837.500   56.250        0     9.00       7.68
      87     4893.750   56.250        0     9.00       7.63
      88     4950.000   56.250        0     9.00       7.59
      89     5006.250   56.250        0     9.00       7.54
      90     5062.500   56.250        0     9.00       7.50
      91     5118.750   56.250        0     9.00       7.45
      92     5175.000   56.250        0     9.00       7.41
      93     5231.250   56.250        0     9.00       7.37
      94     5287.500   56.250        0     9.00       7.32
      95     5343.750   56.250        0     9.00       7.28
      96     5400.000   56.250        0     9.00       7.24
      97     5456.250   56.250        0     9.00       7.20
      98     5512.500   56.250        0     9.00       7.16
      99     5568.750   56.250        0     9.00       7.12
     100     5625.000   56.250        0     9.00       7.08
     101     5681.250   56.250        0     9.00       7.04
     102     5737.500   56.250        0     9.00       7.00
     103     5793.750   56.250        0     9.00       6.96
     104     5850.000   56.250        0     9.00       6.92
     105     5906.250   56.250        0     9.00       6.88
     106     5962.500   56.250        0     9.00       6.84
     107     6018.750   56.250        0     9.00       6.81
     108     6075.000   56.250        0     9.00       6.77
     109     6131.250   56.250        0     9.00       6.73
     110     6187.500   56.250        0     9.00       6.69
     111     6243.750   56.250        0     9.00       6.66
     112     6300.000   56.250        0     9.00       6.62
     113     6356.250   56.250        0     9.00       6.59
     114     6412.500   56.250        0     9.00       6.55
     115     6468.750   56.250        0     9.00       6.52
     116     6525.000   56.250        0     9.00       6.48
     117     6581.250   56.250        0     9.00       6.45
     118     6637.500   56.250        0     9.00       6.41
     119     6693.750   56.250        0     9.00       6.38
     120     6750.000   56.250        0     9.00       6.34
     121     6806.250   56.250        0     9.00       6.31
     122     6862.500   56.250        0     9.00       6.28
     123     6918.750   56.250        0     9.00       6.24
     124     6975.000   56.250        0     9.00       6.21
     125     7031.250   56.250        0     9.00       6.18
     126     7087.500   56.250        0     9.00       6.15
     127     7143.750   56.250        0     9.00       6.11
     128     7200.000   56.250        0     9.00       6.08
     129     7256.250   56.250        0     9.00       6.05
     130     7312.500   56.250        0     9.00       6.02
     131     7368.750   56.250        0     9.00       5.99
     132     7425.000   56.250        0     9.00       5.96
     133     7481.250   56.250        0     9.00       5.93
     134     7537.500   56.250        0     9.00       5.89
     135     7593.750   56.250        0     9.00       5.86
     136     7650.000   56.250        0     9.00       5.83
     137     7706.250   56.250        0     9.00       5.80
     138     7762.500   56.250        0     9.00       5.77
     139     7818.750   56.250        0     9.00       5.75
     140     7875.000   56.250        0     9.00       5.72
     141     7931.250   56.250        0     9.00       5.69
     142     7987.500   56.250        0     9.00       5.66
     143     8043.750   56.250        0     9.00       5.63
     144     8100.000   56.250        0     9.00       5.60
     145     8156.250   56.250        0     9.00       5.57
     146     8212.500   56.250        0     9.00       5.54
     147     8268.750   56.250        0     9.00       5.52
     148     8325.000   56.250        0     9.00       5.49
     149     8381.250   56.250        0     9.00       5.46
     150     8437.500   56.250        0     9.00       5.43
     151     8493.750   56.250        0     9.00       5.41
     152     8550.000   56.250        0     9.00       5.38
     153     8606.250   56.250        0     9.00       5.35
     154     8662.500   56.250        0     9.00       5.32
     155     8718.750   56.250        0     9.00       5.30
     156     8775.000   56.250        0     9.00       5.27
     157     8831.250   56.250        0     9.00       5.25
     158     8887.500   56.250        0     9.00       5.22
     159     8943.750   56.250        0     9.00       5.19
   shore     9000.000   56.250        0     9.00       5.17

Cost against capacity at end of life
Repeaters  Light dBm  Margin dB  Feed V    Tb/s  Cost $M  $k per Tb/s
       65      -2.09       0.19   15000  218.33   206.00        943.5
       73      -2.63       1.54   15000  261.12   209.20        801.2
       82      -3.17       2.64   15000  298.54   212.80        712.8
       90      -3.61       3.35   15000  323.99   216.00        666.7
       99      -4.06       3.94   15000  345.72   219.60        635.2
      107      -4.43       4.33   15000  360.22   222.80        618.5
      116      -4.83       4.65   15000  372.29   226.40        608.1
      124      -5.15       4.85   15000  380.02   229.60        604.2
      129      -5.34       4.95   15000  383.68   231.60        603.6  best value
      133      -5.50       5.01   15000  386.04   233.20        604.1
      141      -5.79       5.10   15000  389.47   236.40        607.0
      150      -6.10       5.15   15000  391.57   240.00        612.9
      159      -6.39       5.17   15000  392.17   243.60        621.2  recommended
Tried up to 339 repeaters: another repeater would add more noise than it saves.
