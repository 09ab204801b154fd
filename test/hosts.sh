#!/bin/sh
set -eu

# Builds the library for C, and runs its C tests, the demo and README.md's examples. It runs in the
# package's folder.
stet build --lib c cam.stet -o dist/c
for program in test_cam test_sketch bird; do
  cc -O2 -Wall -Wextra -Werror -Idist/c "hosts/c/$program.c" dist/c/libcam.a -pthread -lm -o "dist/$program"
done

dist/test_cam
dist/test_sketch

dist/bird 100 > dist/cam.svg
grep -q 'Radius 14 mm' dist/cam.svg  # By the textbook's formula, the bow needs 13.24.
test "$(grep -c '^[-0-9.]*,[-0-9.]*$' dist/cam.svg)" -eq 361

# The drawing is at true size and isn't mirrored. The peck's tip is 20 mm out, at 245 degrees.
grep -q "width='76mm' height='76mm' viewBox='-38 -38 76 76'" dist/cam.svg
grep -qx -e '-18.126,8.452' dist/cam.svg

status=0
dist/bird 55 > dist/none.svg 2> dist/offenses.txt || status=$?
test "$status" -eq 1
test ! -s dist/none.svg
grep -q 'degrees: jams' dist/offenses.txt

# An angle is printed with its own reasons.
dist/bird 40 2> dist/offenses.txt || test $? -eq 1
grep -qx 'No cam fits. With a radius of 8 mm:' dist/offenses.txt
grep -qx '  at 18 degrees: jams (slope 30.4)' dist/offenses.txt
grep -qx '  at 90 degrees: hits the box' dist/offenses.txt

# A drawing that couldn't be written isn't a success.
status=0
dist/bird 100 >&- 2> dist/error.txt || status=$?
test "$status" -eq 1
grep -q "Can't write the drawing" dist/error.txt

# README.md's examples are what callers copy. This builds the one that's under a heading.
build_example() {
  sed -n "/^## $1\$/,/^## /p" README.md | sed -n '/^```c$/,/^```$/p' | sed '/^```/d' > dist/example.c
  cc -Wall -Wextra -Werror -Idist/c dist/example.c dist/c/libcam.a -pthread -lm -o dist/example
}

build_example 'Cut from a formula'
test "$(dist/example)" = 'Radius 22 mm'

build_example 'Cut from a sketch'
test "$(dist/example)" = 'Radius 9 mm, reach 3, lift 11.9167 at 90 degrees'
