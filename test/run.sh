#!/bin/sh
# Runs the built program, $PROGRAM, in an empty folder.
set -eu

# Checks that a file is a whole PPM of this width and height.
expect_ppm() {
  header=$(printf 'P6\n%s %s\n255' "$2" "$3")
  test "$(head -n 3 "$1")" = "$header"
  test "$(wc -c < "$1")" -eq $((${#header} + 1 + $2 * $3 * 3))
}

# At the usual size, every file that's listed is there, and no others are.
"$PROGRAM" 2 > listing
cut -d ' ' -f 1 listing | sort > listed
ls herd/2 | sort | diff - listed
expect_ppm herd/2/migration.ppm 2100 1400
for sheet in $(grep -v migration listed); do expect_ppm "herd/2/$sheet" 2048 576; done

# A seed gives the same bytes each time, even at the ends of its range.
for seed in -9223372036854775808 9223372036854775807; do
  "$PROGRAM" "$seed" --width 300 > first
  "$PROGRAM" "$seed" --width 300 --out "again$seed" > second
  diff first second
  diff -r "herd/$seed" "again$seed"
done

"$PROGRAM" --help | grep -q usage
