Region size in bytes: 76 (separate input and output would need 96)

Buffer   Size  Pixel  Row  Bytes  Offset  Wraps at
input     5x3      3   16     48       0         -
1 blur    5x3      3   16     48      48        28
2 again   5x3      3   16     48      28         -

Stage    Direction  Lead  Extra  Needs
1 blur   forward      19      9     75
2 again  forward      19      1     67

What forces each lead
1 blur: with a lead of 18, step (0,1) would write output byte 18
    over input byte 0, which step (1,1) still has to read.
2 again: with a lead of 18, step (0,1) would write output byte 18
    over input byte 0, which step (1,1) still has to read.

Check passed: in 30 steps on labeled bytes, no needed byte was lost.
