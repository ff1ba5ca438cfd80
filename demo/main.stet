// Places a photo's copies, loses a device and then a region, and repairs the damage.
import replicas { Device, Placement, Rule, Tree }

fn describe(placement: Placement) -> Text {
  match placement {
    :complete(devices) => devices.join(", ")
    :partial(devices, unmet) => "{devices.join(", ")} ({unmet.map(part => "{part}").join("; ")})"
  }
}

fn main() {
  devices: List<Device> = [
    Device { name: "eu-1", path: ["europe", "rack-a"] },
    Device { name: "eu-2", path: ["europe", "rack-a"] },
    Device { name: "eu-3", path: ["europe", "rack-b"], weight: 2 },
    Device { name: "us-1", path: ["america", "rack-a"] },
    Device { name: "us-2", path: ["america", "rack-b"] },
    Device { name: "us-3", path: ["america", "rack-b"] },
  ]

  var tree = Tree.new(["region", "rack"], devices)
  rule = Rule { copies: 3, spread: [:at_least(2, "region"), :at_most_per(1, "rack")] }
  key = "photos/42.jpg"

  placement = tree.place(key, rule)
  Console.print("{key} goes to {describe(placement)}")

  holders = placement.devices()
  tree.mark_down(holders[0])
  Console.print("{holders[0]} is down")
  for part in tree.audit(holders, rule) { Console.print("  {part}") }

  repair = tree.repair(key, holders, rule)
  for step in repair.steps {
    match step {
      :add(device) => Console.print("  copy from {tree.source_for(repair, device)} to {device}")
      :remove(device) => Console.print("  remove from {device}")
    }
  }

  Console.print("  now on {describe(repair.after)}")

  tree.mark_up(holders[0])
  for device in devices {
    if device.path[0] == "america" { tree.mark_down(device.name) }
  }

  Console.print("america is down")
  Console.print("  a new key goes to {describe(tree.place("photos/43.jpg", rule))}")
}
