Region size in bytes: 16 (separate input and output would need 17)

Buffer  Size  Pixel  Row  Bytes  Offset  Wraps at
input    4x4      1    4     16       0         -
1 mean   1x1      1    1      1       0         -

Stage   Direction  Lead  Needs
1 mean  forward       0     16

What forces each lead
1 mean: nothing, since it works in place.

Check passed: in 1 step on labeled bytes, no needed byte was lost.
