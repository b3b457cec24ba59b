#!/bin/sh
# Checks the rules on large pictures, with the real vector instructions. The other tests run vector
# code a lane at a time. Each check makes its own picture, so none relies on what another left.
set -eu

recipe=fold,cut:1/3,fold,turn,stack,flip

fail() { echo "$1"; exit 1; }

# Prints a picture of side $1. Its bytes are the digits of rising numbers, so no two rows are alike.
picture() {
  printf 'P6\n%d %d\n255\n' "$1" "$1"
  seq 1 99999999 | head -c $((3 * $1 * $1))
}

# Prints how many pixels of each color there are in the picture $1, whose side is $2.
count_colors() { tail -c $((3 * $2 * $2)) "$1" | od -An -v -tx1 -w3 | LC_ALL=C sort | uniq -c; }

# Prints the count that predict announces for the picture $1 and the recipe $2.
announced_count() {
  "$PROGRAM" predict "$1" "$2" | sed -n 's/^Every pixel is first home after \([0-9]*\) .*/\1/p'
}

check_colors_are_kept() {
  picture "$1" > start
  "$PROGRAM" run start $recipe -n 30 -o mixed
  count_colors start "$1" > counts
  count_colors mixed "$1" | cmp - counts
}

check_kneading() {
  picture "$1" > start
  "$PROGRAM" run start $recipe -n 30 -o mixed
  cmp -s start mixed && fail "side $1: nothing moved"
  "$PROGRAM" run mixed $recipe -n 30 --backward | cmp - start

  # Ten rounds are kneaded step by step, and sixty by the cycles.
  "$PROGRAM" run start $recipe -n 60 -o jumped
  cp start stepped
  for _ in 1 2 3 4 5 6; do
    "$PROGRAM" run stepped $recipe -n 10 > next
    mv next stepped
  done
  cmp stepped jumped
  "$PROGRAM" run mixed $recipe -n 30 | cmp - jumped

  "$PROGRAM" run start $recipe -n "$(announced_count start $recipe)" | cmp - start
}

check_long_count() {
  picture 10000 > start
  home=$(announced_count start fold,cut)
  [ ${#home} = 5253 ] || fail "side 10000: the count no longer has 5,253 digits"
  "$PROGRAM" run start fold,cut -n "$home" | cmp - start
}

# This return is soon enough to check by kneading one round at a time.
check_first_return() {
  picture 2048 > start
  [ "$(announced_count start fold)" = 23 ] || fail "side 2048: the prediction changed"
  cp start dough
  for round in $(seq 1 23); do
    "$PROGRAM" run dough fold > next
    mv next dough
    if [ "$round" -lt 23 ] && cmp -s start dough; then fail "it came back in round $round"; fi
  done
  cmp start dough
}

check_verdicts() {
  picture 2048 > start
  "$PROGRAM" compare start --measure origins | grep -q 'mix equally soon' || fail "it didn't mix"
  "$PROGRAM" chart start cut,turn --measure origins | grep -q '16 of 16 regions unmixed' || fail "it mixed"
}

check_colors_are_kept 333
check_kneading 333
check_kneading 2048
check_long_count
check_first_return
check_verdicts
