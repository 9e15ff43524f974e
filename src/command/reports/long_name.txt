Region size in bytes: 64 (separate input and output would need 96)

Buffer                            Size  Pixel  Row  Bytes  Offset  Wraps at
input                              8x6      1    8     48       0         -
1 blur                             8x6      1    8     48      48        16
2 a_stage_whose_name_is_too_lon…   6x6      1    6     36      46        18

Stage                             Direction  Lead  Extra  Needs
1 blur                            forward       9      7     64
2 a_stage_whose_name_is_too_lon…  forward       0      2     50

What forces each lead
1 blur: with a lead of 8, step (0,1) would write output byte 8
    over input byte 0, which step (1,1) still has to read.
2 a_stage_whose_name_is_too_long_for_a_table: nothing, though its output is moved to suit the layout.

Check passed: in 84 steps on labeled bytes, no needed byte was lost.
