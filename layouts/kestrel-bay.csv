# A made-up draft, with a few mistakes left in it to find.
title, Aldermoor to Kestrel Bay

# train, name, length in m, top speed in km/h, braking in m/s², delay in s
train, Express, 240, 160, 0.7, 3
train, Local, 70, 120, 0.8, 2
train, Intermodal, 750, 100, 0.42, 7
train, Stone train, 420, 80, 0.3, 10

# gradient, from in m, to in m, per mille (positive where the line rises)
gradient, -1000, 1400, 0
gradient, 1400, 4200, 4
gradient, 4200, 7600, 11.5
gradient, 7600, 9900, 16
gradient, 9900, 10500, 0
gradient, 10500, 12300, -9
gradient, 12300, 14900, -18
gradient, 14900, 15400, -6
gradient, 15400, 17600, 0
gradient, 17600, 19300, 7.5
gradient, 19300, 21200, -3
# The tunnel from 21200 to 21900 hasn't been surveyed.
gradient, 21900, 24600, 5
gradient, 24600, 27400, -8
gradient, 27400, 28800, -2.5
gradient, 28800, 31000, 0

# limit, from in m, to in m, km/h (where limits overlap, the lowest holds)
limit, -1000, 900, 60
limit, 900, 9000, 160
limit, 9000, 17000, 120
limit, 15500, 16300, 50
limit, 17000, 28600, 160
limit, 28600, 31000, 70

# distant, name, position in m
# signal, name, position in m, first warning (by default, the signal or distant before it)
distant, A1R, 100
signal, A1, 1000
signal, A3, 3100
signal, A5, 4900
signal, A7, 6500
signal, A9, 8300
signal, A11, 10300
signal, A13, 12400
signal, A15, 14000
signal, A17, 16100
signal, K19, 17900
signal, K21, 20100
signal, K23, 22600
signal, K25, 24700
signal, K27, 26350
signal, K29, 27500, K25
distant, K31R, 28900
signal, K31, 30000
