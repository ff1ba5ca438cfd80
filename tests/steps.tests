// Helpers for tests that look at the steps of a repair or a rebalance.
import replicas { Repair, Tree }
import ./worlds { World }

// Returns the steps in words, with the source of each addition.
pub fn steps_in_words(tree: Tree, answer: Repair) -> Text {
  steps = answer.steps.map(step => match step {
    :add(name) => "add {name} from {tree.source_for(answer, name)}"
    :remove(name) => "remove {name}"
  })

  steps.join(", ")
}

// Follows an answer's steps, and expects each to be safe and the last to end where the answer says.
// Returns the devices that hold the key after each step.
pub fn follow_safely(world: World, holders: [Text], answer: Repair) -> List<List<Text>> {
  (tree, working) = (world.tree(), world.working(holders))
  expect answer.sources == working

  var held = copy working, history = List<List<Text>>()
  for step in answer.steps {
    match step {
      :add(name) => {
        expect world.up().has(name) and not world.draining.has(name) and not held.has(name)
        expect held.has(tree.source_for(answer, name))
        held.push(name)
      }
      :remove(name) => {
        expect held.has(name) and held.size > world.rule.copies
        held.retain(other => other != name)
      }
    }

    expect held.size >= min(working.size, world.rule.copies) and world.is_as_spread(held, working)
    history.push(held)
  }

  expect held.sorted() == answer.after.devices().sorted()
  history
}
