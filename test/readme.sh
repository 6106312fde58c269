#!/bin/sh
# Runs the examples in README.md as they're shown, and looks for the output that it shows.
set -eu

readme="$(dirname "$0")/../README.md"

# Prints the lines of the page's code blocks of the kind $1.
blocks() { awk -v kind="$1" '/^```/ { inside = ($0 == "```" kind); next } inside' "$readme"; }

# The program is built already.
mkdir tmp
ln -s "$PROGRAM" tmp/main
blocks sh | grep -vx 'stet build' > examples.sh
sh -e examples.sh > out

blocks text > shown
test -s shown
if grep -vxFf out shown; then
  echo "README.md shows the lines above, but no example prints them"
  exit 1
fi
