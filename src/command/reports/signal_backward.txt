Region size in bytes: 1001 (separate input and output would need 2000)

Buffer      Size  Pixel   Row  Bytes  Offset  Wraps at
input     1000x1      1  1000   1000       0         -
1 smooth  1000x1      1  1000   1000       1         -

Stage     Direction  Lead  Extra  Needs
1 smooth  backward      1      0   1001

What forces each lead
1 smooth: with a lead of 0, step (1,0) would write output byte 1
    over input byte 1, which step (0,0) still has to read.

Check passed: in 1,000 steps on labeled bytes, no needed byte was lost.
