Region size in bytes: 41 (separate input and output would need 64)

Buffer  Size  Pixel  Row  Bytes  Offset  Wraps at
input    8x4      1    8     32       9         -
1 blur   8x4      1    8     32       0         -

Stage   Direction  Lead  Needs
1 blur  forward       9     41

What forces each lead
1 blur: with a lead of 8, step (0,1) would write output byte 8
    over input byte 0, which step (1,1) still has to read.

Check passed: in 32 steps on labeled bytes, no needed byte was lost.
