import random
import replicas { Device, Tree, UnknownDevice }
import ./generators { with_draining, worlds_of_any_size }
import ./steps { steps_in_words }
import ./trees { apart, asia, four, four_devices, levels, six }
import ./worlds { World }

test "a larger tree places a key anew, and the old tree doesn't" {
  tree = four()
  larger = tree.with_devices(four_devices + asia)
  expect larger.place("k7", apart) == :complete(["s1", "u1", "s2"])
  expect larger.repair("k7", ["u1", "e1", "e2"], apart).steps == []
  expect tree.place("k7", apart) == :complete(["u1", "e1", "e2"])
}

test "renaming a region moves copies in a rebalance, but not in a repair" {
  apac = asia.map(device => Device { ..device, path: ["apac", device.path[1]] })
  renamed = six().with_devices(four_devices + apac)
  holders: List<Text> = ["s1", "u1", "s2"]
  expect renamed.repair("k7", holders, apart).steps == []

  rebalance = renamed.rebalance("k7", holders, apart)
  expect steps_in_words(renamed, rebalance) == "add e1 from s1, remove s2"
  expect rebalance.after == :complete(["s1", "u1", "e1"])
}

test "a device keeps its marks for as long as its name is in the tree" {
  var tree = four()
  tree.mark_down("e1")
  tree.mark_draining("u1")
  tree.mark_draining("u2")
  if each(false, true) { tree.mark_down("u2") }

  devices: List<Device> = [
    Device { name: "e1", path: ["eu", "a"], weight: 2 },
    Device { name: "e2", path: ["eu", "b"] },
    Device { name: "u1", path: ["us", "c"] },
    Device { name: "s1", path: ["asia", "a"] },
  ]

  var changed = tree.with_devices(devices)
  names: List<Text> = ["e1", "e2", "u1", "u2", "s1"]
  expect names.filter(name => changed.is_up(name)) == ["e2", "u1", "s1"]
  expect names.filter(name => changed.is_draining(name)) == ["u1"]
  expect changed.mark_draining("u2") fails UnknownDevice { name: "u2" }

  restored = changed.with_devices(devices + [four_devices[3]])
  expect restored.is_up("u2") and not restored.is_draining("u2")
}

test "a list is refused as it would be for a new tree" {
  twice = four_devices + [four_devices[1]]
  expect four().with_devices(twice) fails :repeated_device("e2")
  expect Tree.new(levels, twice) fails :repeated_device("e2")
  expect four().with_devices([Device { name: "e1", path: ["eu"] }]) fails :wrong_path_size("e1")
  expect four().with_devices([]).place("k", apart).devices() == []
}

test "a changed tree answers like a new one with the same marks" (seed: u64) {
  var rng = random.new(seed)
  for undrained in worlds_of_any_size(seed) {
    world = with_draining(undrained, edit rng)
    var devices = List<Device>()
    for device in world.devices {
      moved = Device { ..device, path: world.levels.map(_ => "{rng.below(3)}"), weight: 3 }
      match rng.below(5) {
        0 => {}
        1 => devices.push(moved)
        2 => devices.append([device, Device { ..moved, name: "new {device.name}" }])
        else => devices.push(device)
      }
    }

    rng.shuffle(edit devices)
    names = devices.map(device => device.name)
    down = world.down.filter(name => names.has(name))
    draining = world.draining.filter(name => names.has(name))
    fresh = World { ..world, devices, down, draining }.tree()
    changed = world.tree().with_devices(devices)
    expect changed.place(world.key, world.rule) == fresh.place(world.key, world.rule)
    for device in world.devices + devices {
      expect changed.is_up(device.name) == fresh.is_up(device.name)
      expect changed.is_draining(device.name) == fresh.is_draining(device.name)
    }
  }
}
