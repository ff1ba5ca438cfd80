test "the widest level goes first, and the strictest part for a level decides" {
  rule = Rule {
    copies: 6,
    spread: [
      :at_least(4, "rack"),
      :at_most_per(3, "region"),
      :at_most_per(5, "region"),
      :at_least(2, "region"),
      :at_least(3, "rack"),
    ],
  }

  plan = Plan.new(rule, ["region", "rack"])
  expect [1, 2, 3].map(depth => plan.pass(depth)) == [[2, 1, 6, 1], [4, 3, 1, 1], [6, 3, 6, 1]]
}
