#!/bin/sh
# Tries the built program, $PROGRAM, on a real file and a real pipe.
set -eu

printf 'tool tip on base\nturning a about z\nmove x 2\n' > arm.robot
"$PROGRAM" arm.robot > from_file.h
cat arm.robot | "$PROGRAM" > from_pipe.h
cmp from_file.h from_pipe.h
grep -qF 'const double t1 = 2.0 * c_a;' from_file.h
grep -qF 'out->tool_tip.position[0] = t1;' from_file.h

code=0
"$PROGRAM" missing.robot > out 2> err || code=$?
test "$code" = 2
test ! -s out
grep -qF 'no such file or folder' err
