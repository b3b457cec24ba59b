#!/bin/sh
# Tests the output and exit codes of the built program, $PROGRAM. It runs in an empty folder.
set -eu

# Runs a command, saves what it prints in the files out and err, and checks its exit code.
expect_exit() {
  expected_code=$1
  shift
  code=0
  "$@" > out 2> err || code=$?
  if [ "$code" != "$expected_code" ]; then
    echo "$*: expected exit code $expected_code, but got $code: $(cat err)"
    exit 1
  fi
}

expect_text() {
  grep -qF -- "$2" "$1" || { echo "expected '$2' in $1, but got: $(cat "$1")"; exit 1; }
}

printf 'abcd\nefgh\nijkl\nmnop\n' > letters
printf 'plok\nhdgc\naebf\nimjn\n' > expected
expect_exit 0 "$PROGRAM" run letters fold -o mixed
cmp expected mixed
"$PROGRAM" run - fold --backward < mixed | cmp - letters

ln -s letters alias
expect_exit 2 "$PROGRAM" run letters fold -o alias
expect_text err 'would overwrite'
expect_exit 2 "$PROGRAM" run - fold -o letters < letters
expect_text err 'would overwrite'
cat letters | "$PROGRAM" run - fold -o /dev/stdout | cmp - expected

expect_exit 1 "$PROGRAM" run missing fold
expect_text err 'no such file or folder'

expect_exit 0 "$PROGRAM" --help
expect_text out 'cut:1/3'

# A large PPM is read in bands, and has to be refused in the same ways as a small one.
large_picture() { printf 'P6\n300 300\n%d\n' "$1"; seq 1 999999 | head -c "$2"; }
large_picture 255 270000 > large
expect_exit 2 "$PROGRAM" run large fold -o large
expect_text err 'would overwrite'
expect_exit 2 "$PROGRAM" run - fold -o large < large
expect_text err 'would overwrite'
large_picture 255 269999 > short
expect_exit 1 "$PROGRAM" run short fold
expect_text err 'ends before its last pixel'
large_picture 255 270001 > long
expect_exit 1 "$PROGRAM" chart long fold --measure origins
expect_text err 'goes on after its last pixel'
{ large_picture 57 269999; printf ':'; } > bright
expect_exit 1 "$PROGRAM" predict bright fold
expect_text err "isn't a number from 0 to the PPM's brightest level"

mkfifo pipe
cat large > pipe &
"$PROGRAM" run pipe fold -n 0 | cmp - large
if [ -w /dev/full ]; then
  expect_exit 3 sh -c '"$PROGRAM" run large fold > /dev/full'
fi

expect_exit 2 "$PROGRAM" film letters fold -o alias
expect_text err 'would overwrite'
expect_exit 2 "$PROGRAM" film - fold -o letters < letters
expect_text err 'would overwrite'
if [ -w /dev/full ]; then
  expect_exit 3 "$PROGRAM" film letters fold -o /dev/full
  cmp out /dev/null
  expect_exit 3 sh -c '"$PROGRAM" film letters fold -o film.png > /dev/full'
fi

blank_picture() { printf 'P6\n%d %d\n255\n' "$1" "$1"; head -c $((3 * $1 * $1)) /dev/zero; }
blank_picture 4096 > widest
expect_exit 0 "$PROGRAM" film widest fold -n 1 -o film.png
expect_text out '4 frames, 22 rounds skipped'
blank_picture 4097 > too_wide
expect_exit 2 "$PROGRAM" film too_wide fold -o film.png
expect_text err 'at most 4096 pixels on a side'
