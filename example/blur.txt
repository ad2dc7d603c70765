# A Moffat profile that's 3.5 pixels wide at half its peak.
# radius in pixels, relative brightness
0 1
0.5 0.939
1 0.783
1.5 0.592
2 0.416
2.5 0.279
3 0.182
4 0.0763
5 0.0329
6 0.015
7 0.00728
8 0.00376
10 0.00117
12 0.000433
14 0.000182
17 6.01e-05
20 2.34e-05
24 8.05e-06
28 3.25e-06
34 1.03e-06
40 0
