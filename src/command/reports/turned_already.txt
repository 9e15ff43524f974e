Region size in bytes: 96 (separate input and output would need 128)

Buffer  Size  Pixel  Row  Bytes  Offset  Wraps at
input    8x4      3   24     96       0         -
1 gray   8x4      1    8     32       0         -
2 half   4x2      1    4      8       0         -

Stage   Direction  Lead  Needs
1 gray  forward       0     96
2 half  forward       0     32

What forces each lead
1 gray: nothing, since it works in place.
2 half: nothing, since it works in place.

Check passed: in 40 steps on labeled bytes, no needed byte was lost.
