import random
import system { FakeStdout }
import ../tests/trees { apart, asia, four, four_devices, six }

with Console = FakeStdout.new()

// Returns the lines that were printed since the last call.
fn printed() -> List<Text> {
  replace(edit Console.out, []).utf8_lossy().lines().map(line => "{line}")
}

fn k7_on(take holders: List<Text>) -> Held { Map.of_pairs([("k7", holders)]) }

test "a new rack gets its copies, and a retired device gives up its own" {
  var tree = four(), held = k7_on(["u1", "e1", "e2"])
  add_rack(edit tree, four_devices, asia, edit held, apart)
  expect printed()
    == ["copy k7 from u1 to s1", "copy k7 from s1 to s2", "remove k7 from e1", "remove k7 from e2"]

  expect retire(edit tree, "s1", edit held, apart) and not tree.is_up("s1")
  expect printed() == ["copy k7 from u1 to e1", "remove k7 from s1"]
  expect held["k7"] == ["u1", "s2", "e1"]
}

test "a device isn't retired until its copies have somewhere to go" {
  var tree = four(), held = k7_on(["u1", "e1", "e2"])
  tree.mark_draining("u2")
  expect not retire(edit tree, "u1", edit held, apart)
  expect printed() == [] and held["k7"] == ["u1", "e1", "e2"]
  expect tree.is_up("u1") and tree.is_draining("u1")

  tree.clear_draining("u2")
  expect retire(edit tree, "u1", edit held, apart) and not tree.is_up("u1")
  expect printed() == ["copy k7 from u1 to u2", "remove k7 from u1"]
}

test "a budget moves a key one copy at a time" {
  tree = six()
  var held = k7_on(["u1", "e1", "e2"])
  expect rebalance_some(tree, edit held, apart, 5) == 1
  expect rebalance_some(tree, edit held, apart, 5) == 0
  expect printed()
    == ["copy k7 from u1 to s1", "remove k7 from e1", "copy k7 from s1 to s2", "remove k7 from e2"]
}

test "new devices with the names of dead ones start empty" {
  var tree = six().with_devices(four_devices), held = k7_on(["s1", "u1", "s2"])
  rebalance_all(tree, edit held, apart)
  expect printed() == ["copy k7 from u1 to e1", "copy k7 from e1 to e2"]
  expect held["k7"] == ["u1", "e1", "e2"]

  add_rack(edit tree, four_devices, asia, edit held, apart)
  expect printed()
    == ["copy k7 from u1 to s1", "copy k7 from s1 to s2", "remove k7 from e1", "remove k7 from e2"]
}

test "a copy that was replaced while it was down is made again before its stand-in goes" {
  var tree = six(), held = k7_on(["s1", "u1", "s2"])
  tree.mark_down("s1")
  rebalance_all(tree, edit held, apart)
  expect printed() == ["copy k7 from u1 to e1"]
  expect held["k7"].sorted() == ["e1", "s2", "u1"]

  tree.mark_up("s1")
  rebalance_all(tree, edit held, apart)
  expect printed() == ["copy k7 from s2 to s1", "remove k7 from e1"]
}

test "a copy that's down stays in the record while the key is short of copies" {
  var tree = six(), held = k7_on(["s1", "u1", "s2"])
  tree.mark_down("s1")
  expect rebalance_some(tree, edit held, apart, 0) == 1
  expect printed() == [] and held["k7"] == ["s1", "u1", "s2"]
}

test "a key that's still short lists both of its down copies, and only a good one comes back" {
  var tree = six(), held = k7_on(["s1", "u1", "s2"])
  for name in ["s1", "s2"] { tree.mark_down(name) }
  expect rebalance_some(tree, edit held, apart, 1) == 1
  expect printed() == ["copy k7 from u1 to e1"] and held["k7"] == ["s1", "u1", "s2", "e1"]

  bring_back(edit tree, "s1", Set.of(["k7"]), edit held)
  bring_back(edit tree, "s2", Set(), edit held)
  expect held["k7"] == ["s1", "u1", "e1"]

  rebalance_all(tree, edit held, apart)
  expect printed() == ["copy k7 from s1 to s2", "remove k7 from e1"]
}

test "a new device isn't taken for a key's last copy" {
  var tree = six(), held = k7_on(["s1"])
  tree.mark_down("s1")
  rebalance_all(tree, edit held, apart)
  expect printed() == ["k7 has no working copy"] and held["k7"] == ["s1"]

  others = four_devices + asia[1..]
  tree = tree.with_devices(others)
  add_rack(edit tree, others, asia[..1], edit held, apart)
  expect printed() == ["k7 has no working copy"] and held["k7"] == []
}

test "a device that comes back only counts for the keys that it's up to date on" {
  var tree = six(), held = k7_on(["s1", "u1"])
  held["k8"] = ["s1", "u1"]
  tree.mark_down("s1")
  bring_back(edit tree, "s1", Set.of(["k8"]), edit held)
  expect tree.is_up("s1") and held["k7"] == ["u1"] and held["k8"] == ["s1", "u1"]
}

// What the devices really hold, which neither the package nor the record can see. A key and a
// device are here if that device has the key's latest data.
type Disks { copies: Set<(Text, Text)> }

fn Disks.obey(edit self, lines: [Text]) {
  for line in lines {
    match line.words().map(word => "{word}") {
      ["copy", key, "from", source, "to", device] => {
        expect @copies.has((key, source))
        @copies.add((key, device))
      }
      ["remove", key, "from", device] => expect @copies.swap_remove((key, device))
      else => expect line.ends_with("has no working copy")
    }
  }
}

test "whatever happens to the devices, each working copy in the record is real" (seed: u64) {
  var rng = random.new(seed)
  all = four_devices + asia
  var tree = six(), devices = copy all, held = Held(), disks = Disks { copies: Set() }
  for n in 0..8 {
    held["k{n}"] = tree.place("k{n}", apart).devices()
    for name in held["k{n}"] { disks.copies.add(("k{n}", name)) }
  }

  for _ in 0..40 {
    device = all[rng.below(all.size)]
    (name, before, event) = (device.name, copy held, rng.below(8))
    is_new = not devices.has(device)
    var has_rebalanced = true
    if is_new and event < 4 {
      add_rack(edit tree, devices, [device], edit held, apart)
      devices.push(device)
    } else if is_new or event == 0 {
      _ = rebalance_some(tree, edit held, apart, rng.below(4))
    } else if event == 1 {
      _ = retire(edit tree, name, edit held, apart)
    } else if event == 2 {
      rebalance_all(tree, edit held, apart)
    } else {
      has_rebalanced = false
      if event == 3 {
        devices.retain(other => other != device)
        tree = tree.with_devices(devices)
        disks.copies.retain(((_, holder)) => holder != name)
      } else if event == 4 {
        tree.mark_down(name)
      } else if event == 5 and not tree.is_up(name) {
        // It lost some copies while it was down, or they missed a write.
        disks.copies.retain(((_, holder)) => holder != name or rng.below(2) == 0)
        current = held.keys().filter(key => disks.copies.has((key, name)))
        bring_back(edit tree, name, Set.of(current), edit held)
      } else {
        tree.mark_up(name)
      }
    }

    disks.obey(printed())
    for key, holders in held {
      working = holders.filter(holder => tree.is_up(holder))
      for holder in working { expect disks.copies.has((key, holder)) }
      if not has_rebalanced { continue }

      if working.size >= apart.copies {
        expect holders == working

        // The key is written to, and any copy that was replaced misses that.
        disks.copies.retain(((other, holder)) => other != key or working.has(holder))
      } else {
        for holder in before[key] {
          if holder != name and not tree.is_up(holder) { expect holders.has(holder) }
        }
      }
    }
  }
}
