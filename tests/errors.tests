// How each error reads.
import replicas { Rule }
import ./trees { apart, four, tree_of }

fn message_of<T, E: Shown>(call: fn() -> T fails E) -> Text {
  _ = call() catch error { return "{error}" }
  "no error"
}

test "a call's error says what was missing" {
  var tree = four()
  expect message_of(() => tree.mark_down("z")) == "the tree has no device named z"
  expect message_of(() => tree.repair("k7", [], apart))
    == "none of the key's copies is on a working device"

  repair = tree.repair("k7", ["u1", "e1", "e2"], apart)
  expect message_of(() => tree.source_for(repair, "e1")) == "the repair makes no copy on e1"
}

test "a rule's error names the level" {
  misspelled = Rule { copies: 3, spread: [:at_least(2, "zone")] }
  expect message_of(() => four().place("k7", misspelled)) == "the tree has no level named zone"

  impossible = Rule { copies: 2, spread: [:at_least(3, "rack")] }
  expect message_of(() => four().place("k7", impossible))
    == "the rule has too few copies for its spread by rack"
}

test "a tree's error names the level or the device" {
  expect message_of(() => tree_of([], ["rack", "rack"])) == "two levels are named rack"
  expect message_of(() => tree_of(["a eu a", "a eu b"])) == "two devices are named a"
  expect message_of(() => tree_of(["a eu"]))
    == "the path of device a needs exactly one name for each level"
}
