Region size in bytes: 64 (separate input and output would need 80)

Buffer  Size  Pixel  Row  Bytes  Offset  Wraps at
input    7x3      1    7     21       0         -
1 blur   7x3      1   16     48      32        32

Stage   Direction  Lead  Extra  Needs
1 blur  forward      26      6     53

What forces each lead
1 blur: with a lead of 25, step (0,2) would write output byte 32
    over input byte 7, which step (1,2) still has to read.

Check passed: in 21 steps on labeled bytes, no needed byte was lost.
