// Times each call on trees of a thousand and a million devices.
import replicas { Device, Rule, Tree }

fn devices_of(regions: Size, racks: Size, per_rack: Size) -> List<Device> {
  List.filled_by(regions * racks * per_rack, n => Device {
    name: "device-{n}",
    path: ["region-{n % regions}", "rack-{n / regions % racks}"],
  })
}

// The total of the call's results is printed, so that the compiler can't drop the work.
fn time<E>(label: Str, count: Size, call: fn(Int) -> Int fails E) fails E {
  start = Clock.monotonic()
  var total = 0
  for n in 0..count { total += call(n) }
  micros = (Clock.monotonic() - start).float_seconds() * 1e6 / F64(count)
  Console.print("  {label}: {micros.to_fixed(2)} us a call (total {total})")
}

fn measure(regions: Size, racks: Size, per_rack: Size) {
  devices = devices_of(regions, racks, per_rack)
  start = Clock.monotonic()
  var tree = Tree.new(["region", "rack"], devices)
  Console.print("{devices.size} devices, built in {Clock.monotonic() - start}")

  rule = Rule { copies: 3, spread: [:at_least(2, "region")] }
  time("place 3", 50_000, n => tree.place("key-{n}", rule).devices().size)
  time("place 20", 5000, n => tree.place("key-{n}", Rule { ..rule, copies: 20 }).devices().size)
  time("place 1000", 20, n => tree.place("key-{n}", Rule { ..rule, copies: 1000 }).devices().size)

  one_region = List.filled_by(3, n => devices[n * regions].name)
  time("audit", 50_000, _ => tree.audit(one_region, rule).size)
  time("repair", 50_000, n => tree.repair("key-{n}", one_region, rule).steps.size)

  time("rebalance, with sources", 50_000, n => {
    moves = tree.rebalance("key-{n}", one_region, rule)
    moves.steps.sum(step => if step is :add(name) { tree.source_for(moves, name).size } else { 0 })
  })

  time("rebalance, up to 1", 50_000, n => {
    tree.rebalance_up_to("key-{n}", one_region, rule, 1).steps.size
  })

  wide = Rule { ..rule, copies: 1000 }
  elsewhere = tree.place("another key", wide)
  time("rebalance 1000, up to 500", 2, n => {
    tree.rebalance_up_to("key-{n}", elsewhere.devices(), wide, 500).steps.size
  })

  // Half of these copies have to go, and the rest are still crowded.
  for copies in [3, 20, 200] {
    tight = Rule { copies, spread: [:at_most_per(1, "region")] }
    crowded = List.filled_by(2 * copies, n => devices[n * regions % devices.size].name)
    time(
      "repair {copies}, crowded",
      2000 / copies,
      n => tree.repair("key-{n}", crowded, tight).steps.size,
    )
  }

  time("mark down", devices.size, n => {
    if n % regions != 0 { tree.mark_down(devices[n].name) }
    1
  })

  time("place 3, one region left", 50_000, n => tree.place("key-{n}", rule).devices().size)
  time("change the devices", 2, _ => Int(tree.with_devices(devices).is_up(devices[0].name)))
}

fn main() {
  measure(4, 16, 16)
  measure(10, 1000, 100)
}
