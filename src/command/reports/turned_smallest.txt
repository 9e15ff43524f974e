Region size in bytes: 152 (separate input and output would need 192)

Buffer      Size  Pixel  Row  Bytes  Offset  Wraps at
input        8x6      1    8     48     120        32
1 blur       8x6      1    8     48     104         -
2 demosaic   8x6      3   24    144       0         -

Stage       Direction  Lead  Extra  Needs
1 blur      forward       9      7     64
2 demosaic  forward     103      1    152

What forces each lead
1 blur: with a lead of 8, step (0,1) would write output byte 8
    over input byte 0, which step (1,1) still has to read.
2 demosaic: with a lead of 102, step (6,5) would write output byte 140
    over input byte 38, which step (7,5) still has to read.

Check passed: in 96 steps on labeled bytes, no needed byte was lost.
