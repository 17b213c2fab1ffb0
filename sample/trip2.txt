# Second trip, with the older instruments.
*sd 0.1 2 1.5
*declination 1.5
*fix skylight 1072 2055 359

# from   to         tape  bearing  inclination
a5       b1        14.43    015.5        +19.5
b1       b2        13.42    053.5        +16.0
b2       b3        13.92    106.5        -23.5
b3       a7        15.00    194.5        -29.5
b2       d1        14.59    025.0        +23.0
d1       d2        15.07    063.0        +28.5
d2       skylight  11.01        -          +90

# The lower oxbow
a6       c1        14.60    156.5        -11.0
c1       c2        14.22    104.0        -22.0
c2       c3        13.09    225.0        +13.0
c3       a8        12.98    336.5         -5.0

# A side passage that nobody has tied in yet
x1       x2         8.00    046.5        -12.5
x2       x3         8.07    099.0        -29.0
