// Checks which devices the scores pick: exactly for a few keys, and statistically for many.
import replicas { Device, Rule, Tree }
import ./trees { grid, grid_devices, levels, two_regions }

// Each device's weight is the last digit of its name.
fn pinned(key: Str) -> Text {
  devices =
    grid_devices(3, 3, 3).map(device => Device { ..device, weight: u32(device.name[2] - '0') })
  Tree.new(levels, devices).place(key, two_regions).devices().join(" ")
}

// If these change, so does the place of every user's data. They're the first answers that were
// pinned, and pinned.txt has many more.
test pinned {
  ""              => "b33 a13 b21"
  "a"             => "b13 c31 b22"
  "photos/42.jpg" => "c32 a11 c33"
  "users/ann"     => "a33 b33 c12"
  "users/bob"     => "b33 a22 b22"
  "é"             => "c31 a12 c32"
}

const key_count = 6000

fn favorites(tree: Tree) -> List<Text> {
  List.filled_by(key_count, n => tree.place("key {n}", Rule { copies: 1 }).devices()[0])
}

// Allows four standard deviations.
fn is_about(count: Int, share: F64) -> Bool {
  expected = F64(key_count) * share
  (F64(count) - expected).abs() <= 4.0 * (expected * (1.0 - share)).sqrt()
}

test "in a lopsided tree, each working device gets keys in proportion to its weight" {
  devices = grid_devices(2, 2, 2) + [
    Device { name: "alone", path: ["z", "1"] },
    Device { name: "large", path: ["a", "1"], weight: 11 },
  ]

  var tree = Tree.new(levels, devices)

  // The large device's keys have to go all over the tree, and not just to the rest of its rack.
  if each(false, true) { tree.mark_down("large") }
  up = devices.filter(device => tree.is_up(device.name))
  total = F64(up.sum(device => Int(device.weight)))
  chosen = favorites(tree)
  for device in up {
    expect is_about(chosen.count(name => name == device.name), F64(device.weight) / total)
  }
}

test "in an even tree, later copies are shared evenly too" {
  tree = grid(3, 2, 2)
  rule = Rule { copies: 3, spread: [each(:at_least(2, "region"), :at_most_per(1, "rack"))] }
  placements = List.filled_by(key_count, n => tree.place("key {n}", rule))
  for device in grid_devices(3, 2, 2) {
    expect is_about(placements.count(placed => placed.devices().has(device.name)), 3.0 / 12.0)
  }
}

test "the heaviest weights are as fair as the lightest" {
  devices = grid_devices(2, 2, 2).map(device => Device { ..device, weight: u32.max_value() })
  chosen = favorites(Tree.new(levels, devices))
  for device in devices {
    expect is_about(chosen.count(name => name == device.name), 0.125)
  }
}

test "a new device takes its share, and moves at most that much for each step of the descent" {
  before = favorites(grid(3, 3, 3))
  added = Device { name: "new", path: ["a", "1"] }
  after = favorites(Tree.new(levels, grid_devices(3, 3, 3) + [added]))
  expect is_about(after.count(name => name == "new"), 1.0 / 28.0)

  var moved = 0
  for at, name in before { moved += Int(name != after[at]) }
  expect moved < 3 * key_count / 28
}
