#!/bin/sh
# Users copy README.md's code. So its first block has to print the output that's shown, and the rest
# have to be the very functions that demo/upkeep.tests runs. Blank lines in those aren't compared.
set -eu
work=tmp/readme
mkdir -p "$work"
trap 'rm -rf "$work"' EXIT

# Prints the blocks whose numbers meet a condition on n, with the import as it's written here.
blocks() {
  awk '/^```/ { inside = !inside; n += inside; next } inside && '"$1" README.md |
    sed 's|^import local/|import |'
}

blocks 'n == 1' >"$work/main.stet"
stet run "$work/main.stet" >"$work/printed.txt"
blocks 'n == 2' | diff - "$work/printed.txt"

blocks 'n > 2 && NF' >"$work/shown.txt"
sed -n '/^import /,$p' demo/upkeep.stet | grep . | diff "$work/shown.txt" -
