#!/bin/sh
# Runs $PROGRAM on robots far larger than a real one, to catch formulas that grow exponentially.
set -eu

# A snake whose axes all cross, so that no turns can be combined.
snake() {
  awk -v count="$1" -v ending="${2-}" 'BEGIN {
    print "tool tip on base", ending
    for (i = 0; i < count; i++) {
      print "turning j" i " about " (i % 2 ? "x" : "y")
      print "move z 0.01"
    }
  }'
}

snake 200 | "$PROGRAM" > free.h
test "$(grep -c '= sin(' free.h)" = 200
test "$(grep -c 'double per_' free.h)" = 200
test "$(wc -l < free.h)" -lt 100000

# Orientation takes no more sines, and at most 20 more operations for each joint.
operations() { grep -o ' [-+*] ' "$1" | wc -l; }
snake 200 'with orientation' | "$PROGRAM" > oriented.h
test "$(grep -c '= sin(' oriented.h)" = 200
test "$(grep -c 'double spin_' oriented.h)" = 200
test "$(($(operations oriented.h) - $(operations free.h)))" -le 4000

# Two tendons bend all of this one's joints, each through a long train of gears.
{
  snake 5000
  awk 'BEGIN { for (i = 2; i < 5000; i++) print "gear j" i " = j" i - 2 }'
} > geared.robot
"$PROGRAM" geared.robot > geared.h
test "$(grep -c '= sin(' geared.h)" = 2
test "$(grep -c 'double per_' geared.h)" = 2
sed '1s/$/ with orientation/' geared.robot | "$PROGRAM" > geared.h
test "$(grep -c 'double spin_' geared.h)" = 2

# Each gear here makes the exact ratios two digits longer.
awk 'BEGIN {
  print "tool tip on base"
  for (i = 0; i < 1000; i++) print "turning j" i " about z\nmove x 0.01"
  for (i = 1; i < 1000; i++) print "gear j" i " = 0.68 * j" i - 1
}' | "$PROGRAM" > train.h
test "$(grep -c 'double per_' train.h)" = 1

# Each of many joints and tools gets its own comment, and one of 10 MB stays on its line.
{
  printf 'tool long on base # '
  head -c 10000000 /dev/zero | tr '\0' a
  awk 'BEGIN {
    for (i = 0; i < 2000; i++) print "\ntool t" i " on base # tool " i "\nsliding j" i " along x # joint " i
  }'
} | "$PROGRAM" --comments > commented.h
test "$(grep -c '^    double q_j\([0-9]*\);  // length: joint \1$' commented.h)" = 2000
test "$(grep -c '^    } tool_t\([0-9]*\);  // tool \1$' commented.h)" = 2000
test "$(grep -c '^    // t\([0-9]*\): tool \1$' commented.h)" = 2000
test "$(grep '^    // long: ' commented.h | wc -c)" = 10000014
