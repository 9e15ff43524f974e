# Millions of sizes miss by a few bytes. This needs splitting where an early stage stops being
# short of room.
input 4000x3000 pixel=12 whole=pixel
stage s direction=backward
stage s window=2x1 pad=1,0,0,0 direction=backward
stage s window=7x1 pad=3,0,3,0 direction=backward pixel=15
stage s window=7x1 pad=3,0,3,0 direction=forward
stage s window=5x1 pad=2,0,2,0 direction=backward pixel=2
stage s window=5x1 direction=backward pixel=4
stage s window=3x1 pad=1,0,1,0 direction=backward
stage s direction=backward pixel=13
stage s window=2x1 pad=1,0,0,0 direction=forward pixel=11
stage s direction=backward
stage s window=7x1 pad=3,0,3,0 direction=backward pixel=16
stage s window=2x1 pad=1,0,0,0 direction=forward pixel=9
stage s direction=forward pixel=13
stage s window=3x1 pad=1,0,1,0 direction=backward
stage s window=7x1 pad=3,0,3,0 direction=backward
stage s window=7x1 pad=3,0,3,0 direction=backward whole=row
stage s window=3x1 pad=1,0,1,0 direction=forward
stage s window=5x1 pad=2,0,2,0 direction=forward
stage s direction=forward
stage s window=3996x3000 direction=backward pixel=107999956 whole=pixel
