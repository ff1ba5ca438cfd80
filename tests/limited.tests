// A rebalance with a limit on its new copies.
import replicas { Limit, NoWorkingCopy, Placement, Repair, Rule, Step, Tree }
import ./generators { Keys, for_keys }
import ./steps { follow_safely, steps_in_words }
import ./trees { apart, six, tree_of }
import ./worlds { World }

// Returns the steps of a rebalance with a limit, and where they end.
fn limited(
  tree: Tree,
  holders: [Text],
  limit: Limit,
  key: Str = "k7",
  rule: Rule = apart,
) -> (Text, Placement) {
  answer = tree.rebalance_up_to(key, holders, rule, limit)
  (steps_in_words(tree, answer), answer.after)
}

test "a key moves one copy at a time, until it's on its new placement" {
  expect six().rebalance_up_to("k7", ["u1", "e1", "e2"], apart, 1).sources == ["u1", "e1", "e2"]
  expect limited(six(), ["u1", "e1", "e2"], 1)
    == ("add s1 from u1, remove e1", :complete(["u1", "e2", "s1"]))
  expect limited(six(), ["u1", "e2", "s1"], 1)
    == ("add s2 from s1, remove e2", :complete(["s1", "u1", "s2"]))
  expect limited(six(), ["s1", "u1", "s2"], 1) == ("", :complete(["s1", "u1", "s2"]))
}

test "a limit that's high enough changes nothing" {
  expect limited(six(), ["u1", "e1", "e2"], each(2, 100, Int.max_value()))
    == ("add s1 from u1, add s2 from s1, remove e1, remove e2", :complete(["s1", "u1", "s2"]))
}

test "a limit of 0 only removes copies once there are none to add" {
  expect limited(six(), ["u1", "e1", "e2"], 0) == ("", :complete(["u1", "e1", "e2"]))
  expect limited(six(), ["u1", "e1", "e2", "s1", "s2"], 0)
    == ("remove e1, remove e2", :complete(["s1", "u1", "s2"]))
}

test "each new copy replaces the nearest old one" {
  expect six().place("k2", apart) == :complete(["s2", "e2", "u2"])
  expect limited(six(), ["e1", "s1", "u1"], 1, "k2")
    == ("add s2 from s1, remove s1", :complete(["e1", "u1", "s2"]))
  expect limited(six(), ["e1", "s1", "u1"], 2, "k2")
    == ("add s2 from s1, add e2 from e1, remove s1, remove e1", :complete(["u1", "s2", "e2"]))
}

test "a copy that's down isn't replaced, and can't be copied from" {
  var tree = six()
  tree.mark_down("e1")
  expect limited(tree, ["e1", "u2", "e2"], 1) == ("add s1 from u2", :complete(["u2", "e2", "s1"]))
  expect limited(tree, ["e1"], each(0, 1)) fails NoWorkingCopy {}
}

test "a key may be left with too few copies, or too many" {
  expect limited(six(), ["e1"], 1) == ("add s1 from e1", :partial(["e1", "s1"], [:copies(3, 2)]))
  expect limited(six(), ["e1", "e2", "u1", "u2"], 1)
    == ("add s1 from e1, remove e1", :partial(["e2", "u1", "u2", "s1"], [:copies(3, 4)]))
}

test "the limit holds when a new placement would be partial" {
  var tree = six()
  for name in ["s1", "s2"] { tree.mark_down(name) }
  rule = Rule { copies: 3, spread: [:at_least(3, "region")] }
  expect limited(tree, ["e1"], 1, rule: rule)
    == ("add u1 from e1", :partial(["e1", "u1"], [:copies(3, 2), :too_few_domains("region", 3, 2)]))
  expect limited(tree, ["e1"], 2, rule: rule)
    == (
      "add u1 from e1, add e2 from e1",
      :partial(["e1", "u1", "e2"], [:too_few_domains("region", 3, 2)]),
    )
}

test "a bad rule is reported before the lack of a working copy, whatever the limit" {
  misspelled = Rule { copies: 3, spread: [:at_least(2, "zone")] }
  expect limited(six(), [], each(0, 1), rule: misspelled) fails :unknown_level("zone")
}

test "a key that's one copy short gives up an old one for the first of two new ones" {
  rule = Rule { copies: 3, spread: [:at_least(3, "region")] }
  expect limited(six(), ["e1", "s1"], 2, "k2", rule)
    == (
      "add s2 from s1, add e2 from e1, remove s1",
      :partial(["e1", "s2", "e2"], [:too_few_domains("region", 3, 2)]),
    )
}

test "a key that met the rule may crowd a region on its way" {
  tree = tree_of(["e1 eu a", "e2 eu a", "e3 eu b", "u1 us a", "u2 us a", "u3 us b"])
  rule = Rule { copies: 4, spread: [:at_least(3, "rack"), :at_most_per(2, "region")] }
  expect tree.audit(["e1", "e3", "u1", "u2"], rule) == []
  expect limited(tree, ["e1", "e3", "u1", "u2"], 1, "k32", rule)
    == (
      "add e2 from e1, remove u2",
      :partial(["e1", "e3", "u1", "e2"], [:crowded("region", ["eu"], 2, 3)]),
    )
  expect limited(tree, ["e1", "e3", "u1", "e2"], 1, "k32", rule)
    == ("add u3 from u1, remove e3", :complete(["e2", "u3", "u1", "e1"]))
}

// A key that holds the end of its new placement often gets a new copy in a domain where an old one
// is to stay.
const moving_keys = Keys { holders: [:partly_placed, :any_names] }

fn additions(steps: [Step]) -> List<Text> {
  steps.filter_map(step => if step is :add(name) { name } else { none })
}

test "no step goes over the limit, or loses copies or spread" (seed: u64) {
  for_keys(seed, moving_keys, (world, holders) => {
    tree = world.tree()
    for limit in 0..world.rule.copies {
      answer = tree.rebalance_up_to(world.key, holders, world.rule, limit)
      expect additions(answer.steps).size <= limit
      _ = follow_safely(world, holders, answer)
    }
  })
}

test "an old copy stays if the key's spread needs it, and the next nearest goes" {
  rule = Rule { copies: 4, spread: [:at_least(3, "region")] }
  expect six().place("k6", rule) == :complete(["e2", "s2", "u1", "e1"])

  // Neither u2 nor s1 is near e2, and u2 is first. But it's the only copy in its region.
  expect limited(six(), ["u2", "e1", "s1", "s2"], 1, "k6", rule)
    == ("add e2 from e1, remove s1", :complete(["u2", "e1", "s2", "e2"]))
}

test "a key may give up spread that its rule doesn't ask for" {
  rule = Rule { copies: 4, spread: [:at_least(2, "region")] }
  expect six().place("k6", rule) == :complete(["e2", "s2", "e1", "u1"])
  expect limited(six(), ["u2", "e1", "s1", "s2"], 1, "k6", rule)
    == ("add e2 from e1, remove u2", :complete(["e1", "s1", "s2", "e2"]))
}

// Works out an answer that's held back by its limit from the one without a limit, as NOTES.md
// describes it. Only if `guards_spread` is set does it keep a copy that the spread needs.
fn model(world: World, whole: Repair, limit: Limit, guards_spread: Bool) -> Repair {
  added = additions(whole.steps).first_items(limit)
  var held = whole.sources + added, steps = added.map(name => Step.add(name))
  for new in added {
    if held.size <= world.rule.copies { break }
    leaving = held.filter(name => {
      whole.steps.has(:remove(name))
        and (not guards_spread
          or world.is_as_spread(held.filter(other => other != name), whole.sources))
    })

    gone = world.nearest(new, leaving)
    held.retain(name => name != gone)
    steps.push(:remove(gone))
  }

  unmet = world.tree().audit(held, world.rule)
  after: Placement = if unmet.is_empty() { :complete(held) } else { :partial(held, unmet) }
  Repair { sources: whole.sources, steps, after }
}

test "each new copy replaces the nearest old one, unless that would lose spread" (seed: u64) {
  for_keys(seed, moving_keys, (world, holders) => {
    tree = world.tree()
    whole = tree.rebalance(world.key, holders, world.rule)
    count = additions(whole.steps).size
    expect tree.rebalance_up_to(world.key, holders, world.rule, count) == whole
    for limit in 0..count {
      answer = tree.rebalance_up_to(world.key, holders, world.rule, limit)
      plain = model(world, whole, limit, guards_spread: false)
      if world.is_as_spread(plain.after.devices(), whole.sources) {
        expect answer == plain
      } else {
        expect answer == model(world, whole, limit, guards_spread: true)
      }
    }
  })
}

test "rebalancing again and again comes to rest, on the placement if it's complete" (seed: u64) {
  for_keys(seed, moving_keys, (world, holders) => {
    tree = world.tree()
    whole = tree.rebalance(world.key, holders, world.rule)
    for limit in 1..=2 {
      var answer = tree.rebalance_up_to(world.key, holders, world.rule, limit), made = List<Text>()
      for _ in 0..world.rule.copies {
        made.append(additions(answer.steps))
        answer = tree.rebalance_up_to(world.key, answer.after.devices(), world.rule, limit)
      }

      expect answer.steps == []
      if tree.place(world.key, world.rule) is :complete(devices) {
        expect answer.after == :complete(devices) and made == additions(whole.steps)
      }
    }
  })
}
