#!/bin/sh
# Runs $PROGRAM on robots far larger than a real one, to catch formulas that grow exponentially.
set -eu

# A snake whose axes all cross, so that no turns can be combined.
snake() {
  awk -v count="$1" 'BEGIN {
    print "tool tip on base"
    for (i = 0; i < count; i++) {
      print "turning j" i " about " (i % 2 ? "x" : "y")
      print "move z 0.01"
    }
  }'
}

snake 200 | "$PROGRAM" > free.h
test "$(grep -c '= sin(' free.h)" = 200
test "$(grep -c 'double per_' free.h)" = 200
test "$(wc -l < free.h)" -lt 100000

# Two tendons bend all of this one's joints, each through a long train of gears.
{
  snake 5000
  awk 'BEGIN { for (i = 2; i < 5000; i++) print "gear j" i " = j" i - 2 }'
} | "$PROGRAM" > geared.h
test "$(grep -c '= sin(' geared.h)" = 2
test "$(grep -c 'double per_' geared.h)" = 2

# Each gear here makes the exact ratios two digits longer.
awk 'BEGIN {
  print "tool tip on base"
  for (i = 0; i < 1000; i++) print "turning j" i " about z\nmove x 0.01"
  for (i = 1; i < 1000; i++) print "gear j" i " = 0.68 * j" i - 1
}' | "$PROGRAM" > train.h
test "$(grep -c 'double per_' train.h)" = 1
