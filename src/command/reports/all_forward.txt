Region size in bytes: 171 (separate input and output would need 288)

Buffer      Size  Pixel  Row  Bytes  Offset  Wraps at
input        8x6      1    8     48       0         -
1 demosaic   8x6      3   24    144      51       120
2 blur       8x6      3   24    144      24         -

Stage       Direction  Lead  Extra  Needs
1 demosaic  forward     103     17    168
2 blur      forward      27      0    171

What forces each lead
1 demosaic: with a lead of 102, step (6,5) would write output byte 140
    over input byte 38, which step (7,5) still has to read.
2 blur: with a lead of 26, step (0,1) would write output byte 26
    over input byte 0, which step (1,1) still has to read.

Check passed: in 96 steps on labeled bytes, no needed byte was lost.
