fn three_devices() -> List<Device> {
  [
    Device { name: "c", path: ["us", "r1"], weight: 4 },
    Device { name: "b", path: ["eu", "r1"], weight: 2 },
    Device { name: "a", path: ["eu", "r1"] },
  ]
}

test "devices are grouped by path, and racks of one name in two regions are different racks" {
  layout = Layout.new(["region", "rack"], three_devices())
  expect layout.devices.map(device => device.name) == ["a", "b", "c"]
  expect layout.branches.map(branch => branch.parent) == [0, 0, 0, 1, 2, 3, 3, 4]
  expect layout.branches[1..].map(branch => u64.max_value() / branch.pace) == [3, 4, 3, 4, 1, 2, 4]
  expect Set.of(layout.branches.map(branch => branch.id)).size == 8
  expect layout.leaf(2) == 7
}

test "the order of declaration doesn't matter" {
  var devices = three_devices()
  devices.swap(each(0..3), each(0..3))
  expect Layout.new(["region", "rack"], devices) == Layout.new(["region", "rack"], three_devices())
}

test "a tree may have no levels, or no devices" {
  expect Layout.new([], [Device { name: "a", path: [] }]).branches.size == 2
  expect Layout.new(["region"], []).branches.size == 1
}

test "an ambiguous tree is refused" {
  twin = Device { name: "a", path: ["us", "r2"] }
  expect Layout.new(["region", "rack"], three_devices() + [twin]) fails :repeated_device("a")
  expect Layout.new(["rack", "rack"], three_devices()) fails :repeated_level("rack")
  expect Layout.new(["region"], three_devices()) fails :wrong_path_size("a")
  expect Layout.new(["region", "rack", "host"], three_devices()) fails :wrong_path_size("a")
}

test "a tree with several mistakes reports the same one in any order" {
  var devices = three_devices() + [
    Device { name: "c", path: ["eu", "r2"] },
    Device { name: "b", path: ["eu", "r3"] },
    Device { name: "short", path: ["us"] },
  ]

  devices.swap(each(0..6), each(0..6))
  expect Layout.new(["region", "rack"], devices) fails :repeated_device("b")
}

test "names are compared byte for byte" {
  devices = [Device { name: "a", path: ["rack"] }, Device { name: "A", path: ["Rack"] }]
  expect Layout.new(["level"], devices).children(root).size == 2
}
