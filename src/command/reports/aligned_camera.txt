Region size in bytes: 230752 (separate input and output would need 460800)

Buffer         Size  Pixel  Row   Bytes  Offset  Wraps at
input       320x240      1  320   76800       0         -
1 denoise   320x240      1  320   76800     352         -
2 demosaic  320x240      3  960  230400     352         -
3 sharpen   320x240      3  960  230400     352         -
4 shrink    160x120      3  480   57600     352         -
5 rgb565    160x120      2  384   46080   11936         -

Stage       Direction    Lead  Extra   Needs
1 denoise   backward      321     31   77152
2 demosaic  backward   153598      2  230400
3 sharpen   backward        0      0  230400
4 shrink    forward         0      0  230400
5 rgb565    backward       63      1   57664

What forces each lead
1 denoise: with a lead of 320, step (1,0) would write output byte 1
    over input byte 321, which step (0,0) still has to read.
2 demosaic: with a lead of 153597, step (1,0) would write output byte 3
    over input byte 0, which step (0,0) still has to read.
3 sharpen: nothing, since it works in place.
4 shrink: nothing, since it works in place.
5 rgb565: with a lead of 62, step (159,119) would write output byte 46014
    over input byte 57596, which step (158,119) still has to read.

Check passed: in 268,800 steps on labeled bytes, no needed byte was lost.
