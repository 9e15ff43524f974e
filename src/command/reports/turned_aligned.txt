Region size in bytes: 64 (separate input and output would need 96)

Buffer  Size  Pixel  Row  Bytes  Offset  Wraps at
input   10x4      1   12     48      32        32
1 blur  10x4      1   12     48      16         -
2 edge  10x4      1   12     48       0         -

Stage   Direction  Lead  Extra  Needs
1 blur  forward      13      3     62
2 edge  forward      13      3     62

What forces each lead
1 blur: with a lead of 12, step (0,1) would write output byte 12
    over input byte 0, which step (1,1) still has to read.
2 edge: with a lead of 12, step (0,1) would write output byte 12
    over input byte 0, which step (1,1) still has to read.

Check passed: in 80 steps on labeled bytes, no needed byte was lost.
