# The region's end moves through the pixels one at a time.
input 1000000x1 pixel=4
stage a direction=backward window=1000001x1 pad=500000,0,500000,0 whole=pixel
stage b direction=backward window=1800001x1 pad=900000,0,900000,0
stage c direction=backward window=1000001x1 pad=500000,0,500000,0 align=2
stage d direction=backward window=2001x1 pad=1000,0,1000,0 pixel=8
stage e direction=backward window=61x1 pad=30,0,30,0 whole=row
