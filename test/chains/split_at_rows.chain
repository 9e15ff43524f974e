# Millions of sizes miss by a few bytes. This needs splitting at the edges of rows.
input 4000x3000 pixel=9 whole=pixel
stage s window=3 pad=1 direction=backward pixel=7
stage s window=2 pad=1,1,0,0 direction=forward pixel=4
stage s direction=backward pixel=15
stage s window=3 pad=1 direction=backward
stage s window=2 pad=1,1,0,0 direction=backward pixel=10 row=40001
stage s direction=forward pixel=13
stage s window=7 pad=3 direction=forward pixel=6
stage s window=7 pad=3
stage s window=7 pad=3 direction=forward pixel=10
stage s window=2 pad=1,1,0,0 direction=backward whole=row
stage s window=3 pad=1 direction=backward pixel=14 row=56016
stage s window=3 pad=1 direction=backward
stage s window=3 pad=1 direction=forward
stage s window=7 pad=3 direction=forward pixel=7 row=28005
stage s window=3 pad=1 direction=backward pixel=15
stage s window=2 pad=1,1,0,0 direction=forward
stage s direction=forward
stage s window=2 pad=1,1,0,0 direction=backward
stage s window=3 pad=1 direction=forward
stage s window=4000x3000 direction=forward pixel=180000072 whole=pixel
