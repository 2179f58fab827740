#!/bin/sh
# Runs README.md's examples in order, and checks that each prints what's shown below it.
set -eu

sed -n 's/^    //p' "$(dirname "$0")/../README.md" > shown
test -s shown
ln -s "$PROGRAM" chapters

sed -n 's/^\$ //p' shown | while IFS= read -r command; do
  printf '$ %s\n' "$command"
  sh -c "$command" < /dev/null 2>&1 || echo "exit code $?"
done > printed

diff shown printed
