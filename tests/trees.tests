// Trees and rules that several test files use.
import replicas { Device, Rule, Tree }

pub const levels: List<Text> = ["region", "rack"]
pub const two_regions = Rule { copies: 3, spread: [:at_least(2, "region")] }

// Device "b21" is in region "b", in its rack "2".
pub fn grid_devices(regions: Size, racks: Size, per_rack: Size) -> List<Device> {
  var devices = List<Device>()
  for region in "abcdefgh"[..regions].chars {
    for rack in 1..=racks {
      for slot in 1..=per_rack {
        devices.push(Device { name: "{region}{rack}{slot}", path: ["{region}", "{rack}"] })
      }
    }
  }

  devices
}

pub fn grid(regions: Size, racks: Size, per_rack: Size) -> Tree {
  Tree.new(levels, grid_devices(regions, racks, per_rack))
}
