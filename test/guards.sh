#!/bin/sh
# Includes two of $PROGRAM's headers in one C file, to see what a real compiler makes of the guards.
set -eu

if ! command -v cc > /dev/null; then
  echo "there's no C compiler" > "$SKIP_FILE"
  exit 0
fi

arm() { printf 'tool tip on base\nturning a about z\nmove x %s\n' "$1"; }
arm 0.25 | "$PROGRAM" > stale.h
arm 0.31 | "$PROGRAM" > fresh.h
arm 0.31 | "$PROGRAM" --name left > left.h

compiles() {
  printf '#include "%s"\n' "$@" > both.c
  cc -std=c99 -pedantic -Wall -Wextra -Werror -c both.c 2> errors
}

compiles fresh.h fresh.h
compiles stale.h left.h
if compiles stale.h fresh.h; then
  echo "the stale header hides the fresh one"
  exit 1
fi

grep -q arm_kinematics errors
