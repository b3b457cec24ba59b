#!/bin/sh
# Tests the output and exit codes of the built program, $PROGRAM. It runs in an empty folder.
set -eu

# Runs a command, saves what it prints in the files out and err, and checks its exit code.
expect_exit() {
  expected_code=$1
  shift
  code=0
  "$@" > out 2> err || code=$?
  if [ "$code" != "$expected_code" ]; then
    echo "$*: expected exit code $expected_code, but got $code: $(cat err)"
    exit 1
  fi
}

expect_text() {
  grep -qF -- "$2" "$1" || { echo "expected '$2' in $1, but got: $(cat "$1")"; exit 1; }
}

printf 'abcd\nefgh\nijkl\nmnop\n' > letters
printf 'plok\nhdgc\naebf\nimjn\n' > expected
expect_exit 0 "$PROGRAM" run letters fold -o mixed
cmp expected mixed
"$PROGRAM" run - fold --backward < mixed | cmp - letters

ln -s letters alias
expect_exit 2 "$PROGRAM" run letters fold -o alias
expect_text err 'would overwrite'
expect_exit 2 "$PROGRAM" run - fold -o letters < letters
expect_text err 'would overwrite'
cat letters | "$PROGRAM" run - fold -o /dev/stdout | cmp - expected

expect_exit 1 "$PROGRAM" run missing fold
expect_text err 'no such file or folder'

expect_exit 0 "$PROGRAM" --help
expect_text out 'cut:1/3'
