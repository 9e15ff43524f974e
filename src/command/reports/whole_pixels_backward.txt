Region size in bytes: 68 (separate input and output would need 96)

Buffer   Size  Pixel  Row  Bytes  Offset  Wraps at
input     5x3      3   16     48       0         -
1 blur    5x3      3   16     48      20         -
2 again   5x3      3   16     48      40        28

Stage    Direction  Lead  Extra  Needs
1 blur   backward     19      1     68
2 again  backward     19      1     68

What forces each lead
1 blur: with a lead of 18, step (1,0) would write output byte 3
    over input byte 21, which step (0,0) still has to read.
2 again: with a lead of 18, step (1,0) would write output byte 3
    over input byte 21, which step (0,0) still has to read.

Check passed: in 30 steps on labeled bytes, no needed byte was lost.
