# The slowest known chain of twenty stages to plan. See "Exit codes, time and memory" in README.md.
input 4000x3000 pixel=4 whole=row
stage s direction=forward
stage s window=5x1 direction=forward pixel=1
stage s window=2x1 pad=1,0,0,0 pixel=11
stage s window=3x1 direction=forward align=8
stage s window=7x1 pad=3,0,3,0 pixel=4
stage s window=2x1 pad=1,0,0,0 pixel=3
stage s window=5x1 pad=2,0,2,0 direction=backward align=16
stage s window=2x1 pad=1,0,0,0 pixel=5
stage s window=5x1 pad=2,0,2,0 pixel=15 whole=pixel
stage s window=3x1 pixel=14
stage s window=3x1 pad=1,0,1,0 direction=forward
stage s pixel=8
stage s window=2 pad=1,1,0,0 direction=backward
stage s direction=backward whole=row
stage s direction=forward pixel=14
stage s window=2x1 pad=1,0,0,0
stage s window=7x1 pad=3,0,3,0 pixel=12
stage s direction=backward
stage s window=3 pad=1
stage s window=3992x3000 direction=forward pixel=143712008 whole=pixel
