#!/bin/sh
# Tests the output and exit codes of the built program, $PROGRAM. It runs in an empty folder.
set -eu

# Runs a command, saves what it prints in the files out and err, and checks its exit code.
expect_exit() {
  expected_code=$1
  shift
  code=0
  "$@" > out 2> err || code=$?
  if [ "$code" != "$expected_code" ]; then
    echo "$*: expected exit code $expected_code, but got $code: $(cat err)"
    exit 1
  fi
}

expect_text() {
  grep -qF -- "$2" "$1" || { echo "expected '$2' in $1, but got: $(cat "$1")"; exit 1; }
}

# A 12-megapixel frame. Sharpening needs the color image, one more row and one more pixel.
cat > large.chain <<'END'
input 4000x3000
stage demosaic window=5 pad=2 pixel=3
stage sharpen  window=3 pad=1
stage shrink   window=2 stride=2
END
expect_exit 0 "$PROGRAM" large.chain
expect_text out 'Region size in bytes: 36012003 (separate input and output would need 72000000)'
expect_text out 'Check passed: in 27,000,000 steps'

expect_exit 0 "$PROGRAM" --result-at-zero large.chain
expect_text out '3 shrink    2000x1500      3   6000   9000000         0         -'
expect_text out 'Check passed: in 27,000,000 steps'

# The check's time mustn't grow with the window. Testing each read here would take hours.
printf 'input 2000x2000\nstage box window=1999 pad=999\n' > wide.chain
expect_exit 0 timeout 60 "$PROGRAM" wide.chain
expect_text out 'Check passed: in 4,000,000 steps'

{ echo 'input 8x8'; yes 'stage blur window=3 pad=1' | head -n 100000; } > long.chain
expect_exit 0 timeout 60 "$PROGRAM" long.chain
expect_text out 'Region size in bytes: 73 '
expect_exit 0 timeout 60 "$PROGRAM" long.chain --result-at-zero
expect_text out '100000 blur   8x8      1    8     64       0         -'

# This buffer is only too large once its rows are rounded up.
printf 'input 32767x32769\nstage copy align=2\n' > over.chain
expect_exit 2 "$PROGRAM" over.chain
expect_text err 'overlap: line 2: this buffer would be larger than 1 GiB'
[ ! -s out ]

expect_exit 2 "$PROGRAM" missing
expect_text err 'no such file or folder'

# Whatever the program is asked to print, and however that's lost, it says so and exits with 3.
printf 'input 8x4\nstage blur window=3 pad=1\n' > small.chain
for arguments in small.chain '< small.chain' '- < small.chain' --help -h; do
  for output in '> /dev/full' '>&-' '1< small.chain'; do
    if [ "$output" = '> /dev/full' ] && [ ! -w /dev/full ]; then continue; fi
    expect_exit 3 sh -c "\"\$PROGRAM\" $arguments $output"
    expect_text err 'the output is incomplete'
  done
done
