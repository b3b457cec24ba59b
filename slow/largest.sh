#!/bin/sh
# Checks the rules on a picture of the largest side, where a coordinate fills its 16 bits. It needs
# 4 GB of memory and 10 GB of disk, so the gate doesn't run it: PROGRAM=tmp/knead sh slow/largest.sh
set -eu

folder=$(mktemp -d)
trap 'rm -r "$folder"' EXIT
side=32768
recipe=fold,cut:1/3,stack,turn,flip

# Black, with digits in the first and the last 300,000 pixels.
{
  printf 'P6\n%d %d\n255\n' $side $side
  seq 1 999999 | tr '0-9\n' 'aaaaaMMMMM!' | head -c 900000
  head -c $((3 * side * side - 1800000)) /dev/zero
  seq 1 999999 | tr '0-9\n' 'aMaMaMaMaM!' | head -c 900000
} > "$folder/start"

# A jump of 1,003 rounds is undone by a jump of 1,000, and three rounds step by step.
"$PROGRAM" run "$folder/start" $recipe -n 1003 -o "$folder/far"
cmp -s "$folder/start" "$folder/far" && { echo "nothing moved"; exit 1; }
"$PROGRAM" run "$folder/far" $recipe -n 1000 --backward -o "$folder/near"
"$PROGRAM" run "$folder/near" $recipe -n 3 --backward | cmp - "$folder/start"

# Stacking a side of 2^k comes home after 4k rounds.
"$PROGRAM" predict "$folder/start" stack | grep -q 'first home after 60 rounds'
"$PROGRAM" show "$folder/start" stack --return -n 1 | grep -q '^57 rounds skipped$'
"$PROGRAM" chart "$folder/start" cut,turn -n 4 | grep -q '^UNMIXED'
