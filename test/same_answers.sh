#!/bin/sh
# Checks every command on pictures that are large enough for all cores and whole vectors. The
# checksums are of what the program printed before it was tuned, when it kneaded 32-bit pixels on one
# core and followed the cycles through a table, but with today's words for a chart that loops.
set -eu

digits() { seq 1 99999999 | head -c "$1"; }

# Eight colors on a background, which fills the top and the bottom third.
painting() {
  third=$((side * side / 3 * 3))
  printf 'P6\n%d %d\n255\n' "$side" "$side"
  head -c "$third" /dev/zero | tr '\0' '~'
  digits "$third" | tr '0-9\n' '!!!!!!!!AAA'
  head -c $((3 * side * side - 2 * third)) /dev/zero | tr '\0' '~'
}

# About 1,200 colors, with levels that don't reach 255.
photograph() {
  printf 'P6 # a comment\n%d %d\n99\n' "$side" "$side"
  digits $((3 * side * side))
}

# 27 colors, which is too many for one shuffle.
poster() {
  printf 'P6\n%d %d\n255\n' "$side" "$side"
  digits $((3 * side * side)) | tr '0-9\n' 'aaaaaaaMMM!'
}

answers() {
  for recipe in fold stack,cut:1/7 fold,cut:1/3,stack,turn,flip turn,fold,cut:2/5,turn,turn; do
    "$PROGRAM" show picture $recipe
    "$PROGRAM" chart picture $recipe --tolerance 2
    "$PROGRAM" chart picture $recipe --measure origins --grid 7 -n 12
    "$PROGRAM" compare picture $recipe --measure origins
    "$PROGRAM" predict - $recipe < picture
    "$PROGRAM" run picture $recipe -n 19
    cat picture | "$PROGRAM" run - $recipe -n 21 --backward
    "$PROGRAM" run picture $recipe -n 1000003
  done
}

check() {
  side=$2
  $1 > picture
  answers > printed
  actual=$(cksum < printed)
  [ "$actual" = "$3" ] || { echo "$1 $side: expected $3, but got $actual"; exit 1; }
}

check painting 1080 '2344438386 42086711'
check painting 1024 '2148567880 37841582'
check photograph 1101 '328824883 43734403'
check poster 641 '3818328467 14886789'
