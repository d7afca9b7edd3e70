#!/bin/sh
# Tests the output and exit codes of the built program, $PROGRAM. It runs in an empty folder.
set -e

# Runs a command, saves what it prints in the files out and err, and checks its exit code.
expect_exit() {
  expected_code=$1
  shift
  code=0
  "$@" > out 2> err || code=$?
  if [ "$code" != "$expected_code" ]; then
    echo "$*: expected exit code $expected_code, but got $code: $(cat err)"
    exit 1
  fi
}

expect_text() {
  grep -qF -- "$2" "$1" || { echo "expected '$2' in $1, but got: $(cat "$1")"; exit 1; }
}

printf '5 rectangle 460 1060\n' > catalog
printf 'name,length,width\npliers,1000,400\n' > kit
expect_exit 0 "$PROGRAM" catalog kit
expect_text out 'pliers  100.0 x 40.0    90       5  rectangle 46.0 x 106.0'

expect_exit 2 "$PROGRAM" missing kit
expect_text err 'foamfit: missing: No such file or directory'

# The library has no standard input, so there it would find an empty catalog.
expect_exit 2 "$PROGRAM" /dev/stdin kit < catalog
expect_text err 'a catalog has to be a real file'

# Reloading from a pipe would wait forever.
mkfifo pipe
expect_exit 2 timeout 30 "$PROGRAM" pipe kit
expect_text err 'a catalog has to be a real file'

expect_exit 3 sh -c '"$PROGRAM" catalog kit > /dev/full'
expect_text err 'the sheet is incomplete'

expect_exit 0 "$PROGRAM" --help
expect_text out 'usage: foamfit'
expect_text out 'the word round as its width'
