Region size in bytes: 230400 (separate input and output would need 460800)

Buffer         Size  Pixel  Row   Bytes  Offset  Wraps at
input       320x240      1  320   76800       0         -
1 denoise   320x240      1  320   76800  230079       321
2 demosaic  320x240      3  960  230400  230077       323
3 sharpen   320x240      3  960  230400  230077       323
4 shrink    160x120      3  480   57600  230077       323
5 rgb565    160x120      2  384   46080  230077       323

Stage       Direction    Lead   Needs
1 denoise   forward       321   77121
2 demosaic  backward   153598  230400
3 sharpen   backward        0  230400
4 shrink    forward         0  230400
5 rgb565    forward         0   57600

What forces each lead
1 denoise: with a lead of 320, step (0,1) would write output byte 320
    over input byte 0, which step (1,1) still has to read.
2 demosaic: with a lead of 153597, step (1,0) would write output byte 3
    over input byte 0, which step (0,0) still has to read.
3 sharpen: nothing, since it works in place.
4 shrink: nothing, since it works in place.
5 rgb565: nothing, since it works in place.

Check passed: in 268,800 steps on labeled bytes, no needed byte was lost.
