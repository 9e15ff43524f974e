Region size in bytes: 57 (separate input and output would need 96)

Buffer  Size  Pixel  Row  Bytes  Offset  Wraps at
input    8x6      1    8     48       0         -
1 blur   8x6      1    8     48       9         -
2 crop   6x6      1    6     36      21         -
3 copy   6x6      1    6     36      21         -

Stage   Direction  Lead  Extra  Needs
1 blur  backward      9      0     57
2 crop  backward      0      0     48
3 copy  backward      0      0     36

What forces each lead
1 blur: with a lead of 8, step (1,0) would write output byte 1
    over input byte 9, which step (0,0) still has to read.
2 crop: nothing, since its output can end where its input ends.
3 copy: nothing, since it works in place.

Check passed: in 120 steps on labeled bytes, no needed byte was lost.
