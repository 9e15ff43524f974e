#!/bin/sh
# Planning has to be quick, even where millions of sizes fail. The plan is printed before its check,
# so this waits only for the first line. Each takes under 0.2 s, and the limit allows for a busy machine.
set -eu

# Sets first_line to what the program prints first for the file chain, with these options.
start_planning() {
  rm -f plan
  mkfifo plan
  "$PROGRAM" "$@" chain > plan 2>&1 &
  planner=$!
  first_line=$(timeout 2 head -n 1 plan) || first_line='nothing in time'
  kill "$planner" 2> /dev/null || true
  wait
}

# Takes the region's size, and then any options.
expect_region() {
  region=$1
  shift
  start_planning "$@"
  case $first_line in
    "Region size in bytes: $region "*) ;;
    *) echo "expected a region of $region, but got $first_line, for: $* $(cat chain)"; exit 1 ;;
  esac
}

{
  echo 'input 4000x3000 pixel=3 align=64 whole=row'
  yes 'stage blur window=3 pad=1' | head -n 20
} > chain
expect_region 36120064

# Going forward, trying the sizes one by one would take about ten seconds.
{
  echo 'input 1000000x1 pixel=100 whole=pixel'
  yes 'stage smooth window=3x1 pad=1,0,1,0' | head -n 4
  echo 'stage last window=3x1 pad=1,0,1,0 whole=row'
} > chain
expect_region 100000500
sed '/^stage/s/$/ direction=forward/' chain > forward
mv forward chain
expect_region 199999600

# The last stage makes one block from the frame, as an encoder does. Takes the size of a color pixel.
encoder_chain() {
  echo "input 4000x3000 pixel=$1 whole=pixel"
  for _ in 1 2; do
    echo 'stage gray pixel=1'
    echo "stage color window=3 pad=1 pixel=$1"
  done
  yes 'stage blur window=3 pad=1' | head -n 15
  echo "stage pack window=4000x3000 pixel=$(($1 * 12000000))"
}

encoder_chain 4 > chain
expect_region 60124030
expect_region 72248058 --result-at-zero
encoder_chain 12 > chain
expect_region 204364086
expect_region 264728166 --result-at-zero

# Takes the name of a file in chains/, which says what's hard about it, and the region's size.
expect_saved_region() {
  cat "$(dirname "$0")/chains/$1.chain" > chain
  expect_region "$2"
}

expect_saved_region pixel_by_pixel 15604236
expect_saved_region split_every_nth 47999997
expect_saved_region split_at_shortfall 263788203
expect_saved_region split_at_rows 359640072

# Any twenty stages on that frame have to be quick. A search is long only if a large block rules out
# many sizes, so every drawn chain has one, after stages with all kinds of smaller blocks.
seed=1

# Sets drawn to one of its arguments. Every run draws the same.
draw() {
  seed=$(((seed * 1103515245 + 12345) % 2147483648))
  shift $((seed / 65536 % $#))
  drawn=$1
}

drawn_chain() {
  draw '1 4' '1 2 3 4' '1 3 6 12' '3 5 7 11 13' '1 17 31 64 89'
  pixels=$drawn
  draw '3:1 5:2 1:0' '3x1:1,0,1,0 2x1:1,0,0,0 1:0' '3:1 2:1,1,0,0 7x1:3,0,3,0'
  windows=$drawn
  draw 'whole=pixel' 'whole=pixel whole=pixel whole=byte whole=row' 'align=1 align=2 align=16 slack'
  layouts=$drawn
  draw 'any' 'any forward backward'
  directions=$drawn

  draw $pixels
  echo "input 4000x3000 pixel=$drawn whole=pixel"
  for _ in $(seq 19); do
    draw $pixels; pixel=$drawn
    draw $windows; window="window=${drawn%:*} pad=${drawn#*:}"
    draw $layouts; layout=$drawn
    if [ "$layout" = slack ]; then layout="align=1 row=$((pixel * 4000 + 5))"; fi
    draw $directions
    echo "stage s $window pixel=$pixel $layout direction=$drawn"
  done

  draw $pixels
  echo "stage pack window=4000x3000 pixel=$((drawn * 12000000)) whole=pixel"
}

for _ in $(seq 200); do
  drawn_chain > chain
  draw '' --result-at-zero
  start_planning $drawn
  case $first_line in
    'Region size in bytes: '* | 'overlap: --result-at-zero would put '*) ;;
    *) echo "expected a plan, but got $first_line, for: $drawn $(cat chain)"; exit 1 ;;
  esac
done
