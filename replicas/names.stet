// Translates between a caller's terms and a search's. A caller knows a device by its name, and a
// search knows it by its position in the layout.
part of replicas

fn Tree.position(self, name: Str) -> Size fails UnknownDevice {
  @layout.positions.get(name) else fail UnknownDevice { name }
}

fn Tree.devices(self, names: [Text]) -> List<Device> {
  proved require @are_working(names)
  claim result == @copies_on(names) and result.size == names.size
  claim every device in result { device.path.size == @layout.levels.size }

  proof working_names_are_all_copies(self, names)
  names.map(name => @layout.devices[@layout.positions[name]])
}

// Returns the named devices that are up, once each.
fn Tree.working(self, names: [Text]) -> List<Size> {
  claim result == @up_among(names)
  claim @are_up(result)
  claim result.is_empty() == every name in names { not @is_up(name) }
  claim every name: Text {
    @is_among(name, result) == (names.has(name) and @is_up(name))
  }

  var devices = List<Size>()
  for done, name in names {
    invariant devices == @up_among(names[..done])
    invariant @are_up(devices)
    invariant every at, each in @layout.devices {
      devices.has(at) == (names[..done].has(each.name) and @is_up(each.name))
    }

    device = @layout.positions.get(name) else continue
    if @up[device] { devices.push_unique(device) }
  }

  devices
}

fn Tree.names(self, devices: [Size]) -> List<Text> {
  proved require @are_up(devices)
  claim @are_working(result) and @are_named(devices, result) and @up_among(result) == devices by {
    names_lead_back(self, devices, result)
  }

  devices.map(device => @layout.devices[device].name)
}

// Sets up the repair of a key whose working copies are on these devices.
fn Tree.job(self, key: [u8], working: [Size], rule: Rule) -> Job fails RuleError {
  from self
  proved require @are_up(working)

  Job.new(@layout, @draining, Plan.new(rule, @layout.levels), race.hash_key(key), working)
}
