# A pyramid with a sliver in its base, a duplicate point and some unused records.
mtllib show.mtl
v 0.000000 0.000000 0.000000
v 1.000000 0.000000 0.000000
v 0.000000 1.000000 0.000000
v 0.500000 0.020000 0.000000
v 9.000000 9.000000 9.000000
vt 0.000000 0.000000
vt 0.900000 0.900000
vt 1.000000 0.000000
vt 0.000000 1.000000
usemtl stone
f 1 4 2
f 2 4 3
f 3 4 1
v 1.000000 0.000000 0.000000
v 0.000000 0.000000 1.000000
usemtl gold
f 1/1 -2/3 -1/4
f -2/1 3/3 -1/4
f 3/1 1/3 -1/4
