#!/bin/sh
# Adds the package to a new project, and proves the README's example there, and then a program whose
# claims rest on ours. An importer has neither proofs/found nor our cache, so a proof that passes
# here can still fail for them. Run this after changing a proof, or what's `pub`.
set -eu
package=$(cd "$(dirname "$0")/.." && pwd)
work=$(mktemp -d)
trap 'rm -rf "$work"' EXIT
export STET_CACHE="$work/cache"
stet new "$work/project" tool empty >/dev/null
cd "$work/project"

stet add "$package" local/replicas >"$work/added.txt" 2>&1 || { cat "$work/added.txt"; exit 1; }
if grep -E 'unproved guard|may not terminate' "$work/added.txt"; then exit 1; fi

rm -f src/main.tests

# README.md's last import has all the names that its code uses.
grep '^import ' "$package/README.md" | tail -n 1 >src/main.stet
sed -n '/^```stet$/,/^```$/p' "$package/README.md" | grep -v -e '^```' -e '^import ' >>src/main.stet
stet prove
stet run src/main.stet

cat >src/main.stet <<'END'
import local/replicas { Device, Limit, Placement, Repair, Rule, Tree }

fn placed(tree: Tree, key: [u8], rule: Rule) -> Placement {
  claim if succeeds { tree.are_working(result.devices()) and tree.is_honest(result, rule) }
  claim if succeeds and tree.can_meet(rule) { result is :complete(_) }

  tree.place(key, rule)
}

fn repaired(tree: Tree, key: [u8], holders: [Text], rule: Rule) -> Repair {
  claim if succeeds { result.is_safe(rule) and tree.is_honest(result.after, rule) }
  claim if succeeds and tree.can_meet(rule) { result.after is :complete(_) }

  tree.repair(key, holders, rule)
}

fn rebalanced(tree: Tree, key: [u8], holders: [Text], rule: Rule) -> Repair {
  claim if succeeds { result.is_safe(rule) and tree.allows(result.steps) }
  claim if succeeds and tree.can_meet(rule) { result.after is :complete(_) }

  tree.rebalance(key, holders, rule)
}

fn limited(tree: Tree, key: [u8], holders: [Text], rule: Rule, limit: Limit) -> Repair {
  claim if succeeds { result.is_safe(rule) and replicas.additions_in(result.steps).size <= limit }

  tree.rebalance_up_to(key, holders, rule, limit)
}

fn main() {
  tree = Tree.new(["rack"], [Device { name: "a", path: ["1"] }])
  rule = Rule { copies: 1 }
  _ = repaired(tree, "key", placed(tree, "key", rule).devices(), rule)
  _ = rebalanced(tree, "key", ["a"], rule)
  _ = limited(tree, "key", ["a"], rule, 1)
}
END
stet prove
stet prove deps
