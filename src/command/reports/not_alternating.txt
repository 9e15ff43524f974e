Region size in bytes: 16 (separate input and output would need 24)

Buffer    Size  Pixel  Row  Bytes  Offset  Wraps at
input      8x1      1    8      8       0         -
1 smooth   8x1      1    8      8       1         -
2 widen    8x1      2   16     16       0         -

Stage     Direction  Lead  Extra  Needs
1 smooth  backward      1      0      9
2 widen   backward      7      0     16

What forces each lead
1 smooth: with a lead of 0, step (1,0) would write output byte 1
    over input byte 1, which step (0,0) still has to read.
2 widen: with a lead of 6, step (1,0) would write output byte 2
    over input byte 0, which step (0,0) still has to read.

Check passed: in 16 steps on labeled bytes, no needed byte was lost.
