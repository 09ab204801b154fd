#!/bin/sh
set -eu

# Builds the library for C, and runs its C tests and the demo. It runs in the package's folder.
stet build --lib c cam.stet -o dist/c
for program in test_cam bird; do
  cc -O2 -Wall -Wextra -Werror -Idist/c "hosts/c/$program.c" dist/c/libcam.a -pthread -lm -o "dist/$program"
done

dist/test_cam

dist/bird 100 > dist/cam.svg
grep -q 'Radius 14 mm' dist/cam.svg  # By the textbook's formula, the bow needs 13.24.
test "$(grep -c '^[-0-9.]*,[-0-9.]*$' dist/cam.svg)" -eq 361

status=0
dist/bird 55 > dist/none.svg 2> dist/offenses.txt || status=$?
test "$status" -eq 1
test ! -s dist/none.svg
grep -q 'degrees: jams' dist/offenses.txt
