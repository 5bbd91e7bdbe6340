#!/bin/sh
# Runs README.md's examples in order on the built program, $PROGRAM, and compares what they print.
set -eu

axis() { "$PROGRAM" "$@"; }

sed -n 's/^    //p' "$(dirname "$0")/../README.md" > shown
grep -q '^\$ axis' shown

# Some of the examples are refusals. The other scripts check exit codes.
sed -n 's/^\$ //p' shown | while read -r command; do
  printf '$ %s\n' "$command"
  eval "$command" < /dev/null 2>&1 || true
done > printed

diff shown printed
