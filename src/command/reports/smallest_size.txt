Region size in bytes: 36 (separate input and output would need 64)

Buffer  Size  Pixel  Row  Bytes  Offset  Wraps at
input    8x4      1    8     32       0         -
1 blur   8x4      1    8     32       4         -
2 blur   8x4      1    8     32       8        28
3 blur   8x4      1    8     32      12        24
4 copy   8x4      1    8     32      12        24

Stage   Direction  Lead  Extra  Needs
1 blur  backward      4      0     36
2 blur  backward      4      0     36
3 blur  backward      4      0     36
4 copy  forward       0      0     32

What forces each lead
1 blur: with a lead of 3, step (1,0) would write output byte 1
    over input byte 4, which step (0,0) still has to read.
2 blur: with a lead of 3, step (1,0) would write output byte 1
    over input byte 4, which step (0,0) still has to read.
3 blur: with a lead of 3, step (1,0) would write output byte 1
    over input byte 4, which step (0,0) still has to read.
4 copy: nothing, since it works in place.

Check passed: in 128 steps on labeled bytes, no needed byte was lost.
