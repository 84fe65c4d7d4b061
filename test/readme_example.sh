#!/bin/sh
# README.md's two real nights run as shown, and it has every line that they print and the first plan.
set -e

top="$(dirname "$0")/.."
cp -r "$top/examples" .
mkdir tmp
ln -s "$PROGRAM" tmp/main

grep '^    tmp/main examples/shop.site' "$top/README.md" > commands
test "$(wc -l < commands)" -eq 2
sh -e commands > printed

squeeze() { awk 'NF { $1 = $1; print }' "$@"; }
squeeze "$top/README.md" > shown
if squeeze printed tmp/mar01.tsv | grep -vxFf shown; then
  echo "README.md doesn't show those lines"
  exit 1
fi
