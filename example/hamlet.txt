# corner NAME X Y, in meters. A monument is marked "fixed".
corner stone 500000.000 4100000.000 fixed
corner b 500062.418 4100001.377
corner c 500060.902 4100048.265
corner d 499998.731 4100051.044
corner e 500118.556 4100004.890
corner f 500121.207 4100046.513
corner w1 500020.114 4100020.630
corner w2 500026.382 4100020.951
corner w3 500023.047 4100026.718

# parcel NAME: its corners in order, in either direction.
parcel Amina's field: stone b c d
hole w1 w2 w3

parcel Bo's orchard: b e f c
allow 0.5m2

parcel Well: w1 w2 w3
allow 1%
