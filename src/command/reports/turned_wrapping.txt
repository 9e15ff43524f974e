Region size in bytes: 31 (separate input and output would need 48)

Buffer  Size  Pixel  Row  Bytes  Offset  Wraps at
input    6x4      1    6     24       6         -
1 blur   6x4      1    6     24      13        18
2 half   3x2      1    3      6       0         -

Stage   Direction  Lead  Needs
1 blur  backward      7     31
2 half  backward      0     24

What forces each lead
1 blur: with a lead of 6, step (1,0) would write output byte 1
    over input byte 7, which step (0,0) still has to read.
2 half: nothing, since its output can end where its input ends.

Check passed: in 30 steps on labeled bytes, no needed byte was lost.
