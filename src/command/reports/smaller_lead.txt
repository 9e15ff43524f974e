Region size in bytes: 3 (separate input and output would need 5)

Buffer  Size  Pixel  Row  Bytes  Offset  Wraps at
input    3x1      1    3      3       0         -
1 pick   1x2      1    1      2       1         -

Stage   Direction  Lead  Needs
1 pick  backward      0      3

What forces each lead
1 pick: nothing, since its output can end where its input ends.

Check passed: in 2 steps on labeled bytes, no needed byte was lost.
