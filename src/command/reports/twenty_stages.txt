Region size in bytes: 1555870 (separate input and output would need 2457600)

Buffer      Size    Pixel      Row    Bytes  Offset  Wraps at
input    640x480        4     2560  1228800       0         -
1 gray   640x480        1      640   307200  921600         -
2 color  640x480        4     2560  1228800  922238    633632
3 gray   640x480        1      640   307200  287968         -
4 color  640x480        4     2560  1228800  288606         -
5 blur   640x480        4     2560  1228800  291170         -
6 blur   640x480        4     2560  1228800  293734         -
7 blur   640x480        4     2560  1228800  296298         -
8 blur   640x480        4     2560  1228800  298862         -
9 blur   640x480        4     2560  1228800  301426         -
10 blur  640x480        4     2560  1228800  303990         -
11 blur  640x480        4     2560  1228800  306554         -
12 blur  640x480        4     2560  1228800  309118         -
13 blur  640x480        4     2560  1228800  311682         -
14 blur  640x480        4     2560  1228800  314246         -
15 blur  640x480        4     2560  1228800  316810         -
16 blur  640x480        4     2560  1228800  319374         -
17 blur  640x480        4     2560  1228800  321938         -
18 blur  640x480        4     2560  1228800  324502         -
19 blur  640x480        4     2560  1228800  327066         -
20 pack      1x1  1228800  1228800  1228800  327066         -

Stage    Direction    Lead  Extra    Needs
1 gray   backward        0      0  1228800
2 color  backward   922238      0  1229438
3 gray   backward        0      0  1228800
4 color  backward   922238      0  1229438
5 blur   backward     2564      0  1231364
6 blur   backward     2564      0  1231364
7 blur   backward     2564      0  1231364
8 blur   backward     2564      0  1231364
9 blur   backward     2564      0  1231364
10 blur  backward     2564      0  1231364
11 blur  backward     2564      0  1231364
12 blur  backward     2564      0  1231364
13 blur  backward     2564      0  1231364
14 blur  backward     2564      0  1231364
15 blur  backward     2564      0  1231364
16 blur  backward     2564      0  1231364
17 blur  backward     2564      0  1231364
18 blur  backward     2564      0  1231364
19 blur  backward     2564      0  1231364
20 pack  backward        0      0  1228800

What forces each lead
1 gray: nothing, since its output can end where its input ends.
2 color: with a lead of 922237, step (1,0) would write output byte 4
    over input byte 641, which step (0,0) still has to read.
3 gray: nothing, since its output can end where its input ends.
4 color: with a lead of 922237, step (1,0) would write output byte 4
    over input byte 641, which step (0,0) still has to read.
5 blur: with a lead of 2563, step (1,0) would write output byte 4
    over input byte 2567, which step (0,0) still has to read.
6 blur: with a lead of 2563, step (1,0) would write output byte 4
    over input byte 2567, which step (0,0) still has to read.
7 blur: with a lead of 2563, step (1,0) would write output byte 4
    over input byte 2567, which step (0,0) still has to read.
8 blur: with a lead of 2563, step (1,0) would write output byte 4
    over input byte 2567, which step (0,0) still has to read.
9 blur: with a lead of 2563, step (1,0) would write output byte 4
    over input byte 2567, which step (0,0) still has to read.
10 blur: with a lead of 2563, step (1,0) would write output byte 4
    over input byte 2567, which step (0,0) still has to read.
11 blur: with a lead of 2563, step (1,0) would write output byte 4
    over input byte 2567, which step (0,0) still has to read.
12 blur: with a lead of 2563, step (1,0) would write output byte 4
    over input byte 2567, which step (0,0) still has to read.
13 blur: with a lead of 2563, step (1,0) would write output byte 4
    over input byte 2567, which step (0,0) still has to read.
14 blur: with a lead of 2563, step (1,0) would write output byte 4
    over input byte 2567, which step (0,0) still has to read.
15 blur: with a lead of 2563, step (1,0) would write output byte 4
    over input byte 2567, which step (0,0) still has to read.
16 blur: with a lead of 2563, step (1,0) would write output byte 4
    over input byte 2567, which step (0,0) still has to read.
17 blur: with a lead of 2563, step (1,0) would write output byte 4
    over input byte 2567, which step (0,0) still has to read.
18 blur: with a lead of 2563, step (1,0) would write output byte 4
    over input byte 2567, which step (0,0) still has to read.
19 blur: with a lead of 2563, step (1,0) would write output byte 4
    over input byte 2567, which step (0,0) still has to read.
20 pack: nothing, since it works in place.

Check passed: in 5,836,801 steps on labeled bytes, no needed byte was lost.
