Region size in bytes: 64 (separate input and output would need 96)

Buffer  Size  Pixel  Row  Bytes  Offset  Wraps at
input    8x6      1    8     48      56         8
1 blur   8x6      1    8     48      40        24
2 edge   6x4      1    6     24       0         -

Stage   Direction  Lead  Extra  Needs
1 blur  forward       9      7     64
2 edge  backward      0      0     48

What forces each lead
1 blur: with a lead of 8, step (0,1) would write output byte 8
    over input byte 0, which step (1,1) still has to read.
2 edge: nothing, since its output can end where its input ends.

Check passed: in 72 steps on labeled bytes, no needed byte was lost.
