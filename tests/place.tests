import replicas { Device, Rule, Tree }
import ./trees { grid, grid_devices, levels, two_regions }

test "three copies go to at least two regions" (key: List<u8>) {
  :complete(devices) = grid(2, 3, 3).place(key, two_regions) else panic("the rule can be met")
  expect Set.of(devices).size == 3
  expect devices[0][0] != devices[1][0]
}

test "a tiny region gets a copy if the rule needs it" (key: List<u8>) {
  tiny = Device { name: "tiny", path: ["z", "1"] }
  tree = Tree.new(levels, grid_devices(1, 9, 9) + [tiny])
  expect tree.place(key, two_regions).devices().has("tiny")
}

test "with one region left, all the copies are placed and the spread is unmet" (key: List<u8>) {
  var tree = grid(2, 1, 3)
  for name in ["b11", "b12", "b13"] { tree.mark_down(name) }
  :partial(devices, unmet) = tree.place(key, two_regions) else panic("one region is down")
  expect devices.sorted() == ["a11", "a12", "a13"]
  expect unmet == [:too_few_domains("region", wanted: 2, found: 1)]
}

test "an at-most limit is kept even if that costs a copy" {
  rule = Rule { copies: 3, spread: [:at_most_per(1, "region")] }
  :partial(_, unmet) = grid(2, 2, 2).place("k", rule) else panic("there are two regions")
  expect unmet == [:copies(wanted: 3, found: 2)]
}

test "a region's limit isn't used up by one rack when its other rack is needed" (key: List<u8>) {
  devices = grid_devices(2, 1, 4) + [Device { name: "a21", path: ["a", "2"] }]
  rule = Rule { copies: 4, spread: [:at_most_per(2, "region"), :at_least(3, "rack")] }
  expect Tree.new(levels, devices).place(key, rule) is :complete(_)
}

test "an empty tree places nothing, and says so" {
  expect Tree.new(levels, []).place("k", two_regions)
    == :partial([], [:copies(wanted: 3, found: 0), :too_few_domains("region", wanted: 2, found: 0)])
}

test "a huge count of copies uses every device" {
  expect grid(2, 2, 2).place("k", Rule { copies: Int.max_value() }).devices().size == 8
}

test "a rule with a misspelled level is refused" {
  rule = Rule { copies: 3, spread: [:at_least(2, "Region")] }
  expect grid(2, 2, 2).place("k", rule) fails :unknown_level("Region")
}
