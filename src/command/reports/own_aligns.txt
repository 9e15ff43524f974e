Region size in bytes: 128 (separate input and output would need 176)

Buffer  Size  Pixel  Row  Bytes  Offset  Wraps at
input   10x4      1   12     48       0         -
1 blur  10x4      1   12     48     112        16
2 rgb   10x4      3   32    128      32        96
3 edge   8x2      1    8     16      32         -

Stage   Direction  Lead  Extra  Needs
1 blur  forward      13      3     62
2 rgb   forward      78      2    128
3 edge  forward       0      0    128

What forces each lead
1 blur: with a lead of 12, step (0,1) would write output byte 12
    over input byte 0, which step (1,1) still has to read.
2 rgb: with a lead of 77, step (8,3) would write output byte 122
    over input byte 45, which step (9,3) still has to read.
3 edge: nothing, since it works in place.

Check passed: in 96 steps on labeled bytes, no needed byte was lost.
