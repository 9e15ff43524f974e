Region size in bytes: 64 (separate input and output would need 96)

Buffer  Size  Pixel  Row  Bytes  Offset  Wraps at
input    8x6      1    8     48       0         -
1 blur   8x6      1    8     48      48        16
2 crop   6x6      1    6     36      46        18
3 copy   6x6      1    6     36      46        18

Stage   Direction  Lead  Extra  Needs
1 blur  forward       9      7     64
2 crop  forward       0      2     50
3 copy  forward       0      0     36

What forces each lead
1 blur: with a lead of 8, step (0,1) would write output byte 8
    over input byte 0, which step (1,1) still has to read.
2 crop: nothing, though its output is moved to suit the layout.
3 copy: nothing, since it works in place.

Check passed: in 120 steps on labeled bytes, no needed byte was lost.
