# Millions of sizes miss by a few bytes. This needs splitting by every nth size.
input 4000x3000 pixel=2 whole=pixel
stage s window=7x1 pad=3,0,3,0 direction=backward
stage s direction=backward pixel=1
stage s window=2x1 pad=1,0,0,0 direction=backward
stage s window=3x1 pad=1,0,1,0 direction=forward pixel=2
stage s window=3x1 pad=1,0,1,0 direction=backward pixel=3
stage s window=5x1 pad=2,0,2,0 direction=forward
stage s window=3x1 pad=1,0,1,0 direction=backward pixel=2
stage s window=3x1 pad=1,0,1,0 direction=backward pixel=1
stage s window=3x1 pad=1,0,1,0 direction=backward pixel=3
stage s window=2x1 pad=1,0,0,0 direction=backward
stage s window=3x1 pad=1,0,1,0 direction=forward pixel=2
stage s window=2x1 pad=1,0,0,0 direction=forward
stage s window=3x1 pad=1,0,1,0 direction=backward pixel=3
stage s window=3x1 pad=1,0,1,0 direction=forward
stage s window=7x1 pad=3,0,3,0 direction=backward
stage s window=3x1 pad=1,0,1,0 direction=forward pixel=2
stage s window=3x1 pad=1,0,1,0 direction=forward
stage s window=2x1 pad=1,0,0,0 direction=backward
stage s window=7x1 pad=3,0,3,0 direction=forward
stage s window=4000x3000 direction=backward pixel=24000000
