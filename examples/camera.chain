# A QVGA sensor's raw frame, on its way to a small display.
input 320x240

stage denoise  window=3 pad=1
stage demosaic window=2 pad=1,1,0,0 pixel=3
stage sharpen  window=2 pad=1,1,0,0
stage shrink   window=2 stride=2 direction=forward
stage rgb565   pixel=2 row=384
