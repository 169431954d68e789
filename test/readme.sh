#!/bin/sh
# Runs README.md's first example as it's shown, with $PROGRAM in place of what `stet build` writes.
set -eu

if ! command -v cc > /dev/null; then
  echo "there's no C compiler" > "$SKIP_FILE"
  exit 0
fi

project=$(dirname "$0")/..

# Prints the README's fenced block that has this label.
block() { sed -n '/^```'"$1"'$/,/^```$/p' "$project/README.md" | sed '1d;$d'; }

mkdir examples tmp
cp "$project/examples/planar.robot" "$project/examples/planar.c" examples
block robot | diff - examples/planar.robot
block c | diff - examples/planar.c

ln -s "$PROGRAM" tmp/main
block sh | grep -vx 'stet build' > commands
sh -e commands > printed
block output | diff - printed
