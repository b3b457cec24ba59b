#!/bin/sh
# Checks the rules on large pictures, with the real vector instructions. The other tests run vector
# code a lane at a time.
set -eu

fail() { echo "side $side: $1"; exit 1; }

# Writes a picture whose bytes are the digits of rising numbers, so that no two rows are alike.
make_picture() {
  printf 'P6\n%d %d\n255\n' "$side" "$side"
  seq 1 99999999 | head -c $((3 * side * side))
}

# Prints how many pixels a picture has of each color.
count_colors() { tail -c $((3 * side * side)) "$1" | od -An -v -tx1 -w3 | LC_ALL=C sort | uniq -c; }

recipe=fold,cut:1/3,fold,turn,stack,flip
for side in 333 2048; do
  make_picture > start
  "$PROGRAM" run start $recipe -n 30 -o mixed
  cmp -s start mixed && fail "nothing moved"
  "$PROGRAM" run mixed $recipe -n 30 --backward | cmp - start

  if [ $side = 333 ]; then
    count_colors start > counts
    count_colors mixed | cmp - counts
  fi

  # Ten rounds are kneaded step by step, and sixty by the cycles.
  "$PROGRAM" run start $recipe -n 60 -o jumped
  cp start stepped
  for _ in 1 2 3 4 5 6; do
    "$PROGRAM" run stepped $recipe -n 10 > next
    mv next stepped
  done
  cmp stepped jumped
  "$PROGRAM" run mixed $recipe -n 30 | cmp - jumped

  home=$("$PROGRAM" predict start $recipe | sed -n 's/^Every pixel is first home after \([0-9]*\) .*/\1/p')
  "$PROGRAM" run start $recipe -n "$home" | cmp - start
done

# This count has 5,253 digits.
(
  side=10000
  make_picture > huge
  home=$("$PROGRAM" predict huge fold,cut | sed -n 's/^Every pixel is first home after \([0-9]*\) .*/\1/p')
  [ ${#home} = 5253 ] || fail "the prediction changed"
  "$PROGRAM" run huge fold,cut -n "$home" | cmp - huge
  rm huge
)

# This return is soon enough to check by kneading one round at a time.
"$PROGRAM" predict start fold | grep -q 'first home after 23 rounds' || fail "the prediction changed"
cp start dough
for round in $(seq 1 23); do
  "$PROGRAM" run dough fold > next
  mv next dough
  if [ "$round" -lt 23 ] && cmp -s start dough; then fail "it came back in round $round"; fi
done
cmp start dough

"$PROGRAM" compare start --measure origins | grep -q 'mix equally soon' || fail "it didn't mix"
"$PROGRAM" chart start cut,turn --measure origins | grep -q '16 of 16 regions unmixed' || fail "it mixed"
