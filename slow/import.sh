#!/bin/sh
# Adds the package to a new project, and proves and runs the README's example there. An importer
# has neither proofs/found nor our cache, so a proof that passes here can still fail for them. Run
# this after changing a proof, or what's `pub`.
set -eu
package=$(cd "$(dirname "$0")/.." && pwd)
work=$(mktemp -d)
trap 'rm -rf "$work"' EXIT
export STET_CACHE="$work/cache"
stet new "$work/project" tool empty >/dev/null
cd "$work/project"

stet add "$package" local/replicas >"$work/added.txt" 2>&1 || { cat "$work/added.txt"; exit 1; }
if grep -E 'unproved guard|may not terminate' "$work/added.txt"; then exit 1; fi

rm -f src/main.tests
sed -n '/^```stet$/,/^```$/p' "$package/README.md" | grep -v '^```' >src/main.stet
stet prove
stet run src/main.stet
stet prove deps
