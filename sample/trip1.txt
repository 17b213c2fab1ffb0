# First trip: from the entrance to the sump.
*sd 0.05 1 1
*declination 1.5
*fix entrance 1000 2000 350

# from   to         tape  bearing  inclination
entrance a1        10.30    065.0        -17.5
a1       a2        11.76    094.5        -19.5
a2       a3        11.44    042.5         -5.0
a3       a4        13.96        -          -90
a4       a5        13.11    065.5         -8.5
a5       a6        13.02    107.5        -11.0
a6       a7        13.68    051.0         -4.0
a7       a8        13.31    102.0        -20.5
a8       a9        14.89    058.0         -7.5
a9       sump      10.71    106.0        -28.5
