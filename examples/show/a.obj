# Frame 1: a pyramid with a sliver in its base.
v 0.000000 0.000000 0.000000
v 1.000000 0.000000 0.000000
v 0.000000 1.000000 0.000000
v 0.500000 0.020000 0.000000
v 0.000000 0.000000 1.000000
f 1 4 2
f 2 4 3
f 3 4 1
f 1 2 5
f 2 3 5
f 3 1 5
