import system { FakeStdout }
import ../tests/trees { apart, asia, four, four_devices }

with Console = FakeStdout.new()

// Returns the lines that were printed since the last call.
fn printed() -> List<Text> {
  replace(edit Console.out, []).utf8_lossy().lines().map(line => "{line}")
}

fn k7_on(take holders: List<Text>) -> Held { Map.of_pairs([("k7", holders)]) }

test "a new rack gets its copies, and a retired device gives up its own" {
  var tree = four(), held = k7_on(["u1", "e1", "e2"])
  add_rack(edit tree, four_devices, asia, edit held, apart)
  expect printed()
    == ["copy k7 from u1 to s1", "copy k7 from s1 to s2", "remove k7 from e1", "remove k7 from e2"]

  expect retire(edit tree, "s1", edit held, apart) and not tree.is_up("s1")
  expect printed() == ["copy k7 from u1 to e1", "remove k7 from s1"]
  expect held["k7"] == ["u1", "s2", "e1"]
}

test "a budget moves a key one copy at a time" {
  tree = four().with_devices(four_devices + asia)
  var held = k7_on(["u1", "e1", "e2"])
  expect rebalance_some(tree, edit held, apart, 5) == 1
  expect rebalance_some(tree, edit held, apart, 5) == 0
  expect printed()
    == ["copy k7 from u1 to s1", "remove k7 from e1", "copy k7 from s1 to s2", "remove k7 from e2"]
}
