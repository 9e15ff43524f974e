#!/bin/sh
# Plans and checks buffers of the largest size, 1 GiB. The labels take 4 GiB of memory.
set -eu

printf 'input 32768x32768\nstage blur window=3 pad=1\n' | "$PROGRAM" > out
grep -qF 'Region size in bytes: 1073774593 (separate input and output would need 2147483648)' out
grep -qF 'Check passed: in 1,073,741,824 steps' out
