Region size in bytes: 24 (separate input and output would need 24)

Buffer    Size  Pixel  Row  Bytes  Offset  Wraps at
input      8x1      1    8      8       8         -
1 smooth   8x1      1    8      8       0         -
2 widen    8x1      2   16     16       8         -
3 narrow   8x1      1    8      8       0         -

Stage     Direction  Lead  Extra  Needs
1 smooth  backward      1     15     24
2 widen   forward       7      9     24
3 narrow  forward       0      8     24

What forces each lead
1 smooth: with a lead of 0, step (1,0) would write output byte 1
    over input byte 1, which step (0,0) still has to read.
2 widen: with a lead of 6, step (6,0) would write output byte 13
    over input byte 7, which step (7,0) still has to read.
3 narrow: nothing, though its output is moved to suit the layout.

Check passed: in 24 steps on labeled bytes, no needed byte was lost.
