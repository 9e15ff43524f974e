Region size in bytes: 1500 (separate input and output would need 2000)

Buffer      Size  Pixel   Row  Bytes  Offset  Wraps at
input     1000x1      1  1000   1000       0         -
1 smooth  1000x1      1  1000   1000       1         -
2 halve    500x1      1   500    500     501         -
3 widen    500x1      2  1000   1000     500         -

Stage     Direction  Lead  Extra  Needs
1 smooth  backward      1      0   1001
2 halve   backward      0      0   1000
3 widen   backward    499      0   1000

What forces each lead
1 smooth: with a lead of 0, step (1,0) would write output byte 1
    over input byte 1, which step (0,0) still has to read.
2 halve: nothing, since its output can end where its input ends.
3 widen: with a lead of 498, step (1,0) would write output byte 2
    over input byte 0, which step (0,0) still has to read.

Check passed: in 2,000 steps on labeled bytes, no needed byte was lost.
