// Trees and rules that several test files use.
import replicas { Device, Rule, Tree }

pub const levels: List<Text> = ["region", "rack"]
pub const two_regions = Rule { copies: 3, spread: [:at_least(2, "region")] }

// Device "b21" is in region "b", in its rack "2".
pub fn grid_devices(regions: Size, racks: Size, per_rack: Size) -> List<Device> {
  var devices = List<Device>()
  for region in "abcdefgh"[..regions].chars {
    for rack in 1..=racks {
      for slot in 1..=per_rack {
        devices.push(Device { name: "{region}{rack}{slot}", path: ["{region}", "{rack}"] })
      }
    }
  }

  devices
}

pub fn grid(regions: Size, racks: Size, per_rack: Size) -> Tree {
  Tree.new(levels, grid_devices(regions, racks, per_rack))
}

pub const apart = Rule { copies: 3, spread: [:at_least(2, "region"), :at_most_per(1, "rack")] }

pub const four_devices: List<Device> = [
  Device { name: "e1", path: ["eu", "a"] },
  Device { name: "e2", path: ["eu", "b"] },
  Device { name: "u1", path: ["us", "a"] },
  Device { name: "u2", path: ["us", "b"] },
]

pub const asia: List<Device> = [
  Device { name: "s1", path: ["asia", "a"] },
  Device { name: "s2", path: ["asia", "b"] },
]

pub fn four() -> Tree { Tree.new(levels, four_devices) }

pub fn six() -> Tree { Tree.new(levels, four_devices + asia) }

// Each device is a name and then its path, as in "e1 eu a".
pub fn tree_of(devices: [Str], names: [Text] = levels) -> Tree {
  Tree.new(names, devices.map(device => {
    words = device.words().map(word => "{word}")
    Device { name: words[0], path: words[1..] }
  }))
}
