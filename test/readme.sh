#!/bin/sh
# Users copy README.md's functions, so they have to be the very ones that demo/upkeep.tests runs.
# Those are in every block of code but the first. Blank lines aren't compared.
set -eu
shown=$(mktemp)
trap 'rm -f "$shown"' EXIT
awk '/^```/ { inside = !inside; blocks += inside; next } inside && blocks > 1 && NF' README.md >"$shown"
sed '1,/^import /d' demo/upkeep.stet | grep . | diff "$shown" -
