// Checks placements in small worlds against every other choice of devices.
import random
import replicas { Rule }
import ./generators { small_worlds }
import ./worlds { World }

fn placed(world: World) -> List<Text> { world.tree().place(world.key, world.rule).devices() }

test "a placement is complete exactly when some devices could meet the rule" (seed: u64) {
  for world in small_worlds(seed) {
    placement = world.tree().place(world.key, world.rule)
    devices = placement.devices()
    expect Set.of(devices).size == devices.size and devices.all(name => world.up().has(name))
    expect (placement is :complete(_)) == world.is_met_by(devices)
    expect (placement is :complete(_)) == world.candidates().any(set => world.is_met_by(set))
  }
}

test "a partial placement keeps the limits, and has as many copies and domains as they allow" (
  seed: u64,
) {
  for world in small_worlds(seed) {
    devices = placed(world)
    expect world.keeps_limits(devices)
    for rival in world.candidates().filter(set => world.keeps_limits(set)) {
      expect rival.size <= devices.size
      for part in world.rule.spread {
        :at_least(wanted, level) = part else continue
        reached = min(Set.of(world.domains(rival, level)).size, wanted)
        expect reached <= Set.of(world.domains(devices, level)).size
      }
    }
  }
}

test "the order of declaration doesn't matter, for devices or for a rule's parts" (seed: u64) {
  var rng = random.new(seed)
  for world in small_worlds(seed) {
    var shuffled = copy world
    rng.shuffle(edit shuffled.devices)
    rng.shuffle(edit shuffled.down)
    rng.shuffle(edit shuffled.rule.spread)
    expect placed(shuffled) == placed(world)
  }
}

test "a device that goes down disturbs only its own copy, which returns with it" (seed: u64) {
  for world in small_worlds(seed) {
    var tree = world.tree()
    before = tree.place(world.key, world.rule)
    for name in world.up() {
      tree.mark_down(name)
      after = tree.place(world.key, world.rule)
      if not before.devices().has(name) {
        expect after == before
      } else if not world.limits_a_wider_level_than_it_spreads() {
        expect before.devices().filter(held => not after.devices().has(held)) == [name]
      }

      tree.mark_up(name)
      expect tree.place(world.key, world.rule) == before
    }
  }
}

test "asking for more copies only adds to the end" (seed: u64) {
  for world in small_worlds(seed) {
    fewer = placed(world)
    more = placed(World { ..world, rule: Rule { ..world.rule, copies: world.rule.copies + 1 } })
    expect more.first_items(fewer.size) == fewer
  }
}
