// Helpers for tests that look at the steps of a repair or a rebalance.
import replicas { Repair, Tree }

// Returns the steps in words, with the source of each addition.
pub fn steps_in_words(tree: Tree, answer: Repair) -> Text {
  steps = answer.steps.map(step => match step {
    :add(name) => "add {name} from {tree.source_for(answer, name)}"
    :remove(name) => "remove {name}"
  })

  steps.join(", ")
}
