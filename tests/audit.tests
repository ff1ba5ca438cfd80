import replicas { Rule, Unmet }
import ./trees { grid, two_regions }

test "a placement that meets the rule has nothing unmet" {
  expect grid(2, 2, 2).audit(["a11", "a12", "b11"], two_regions) == []
}

test "every unmet part is listed, in the rule's order" {
  rule = Rule {
    copies: 5,
    spread: [:at_most_per(1, "rack"), :at_least(2, "rack"), :at_least(2, "region")],
  }

  expect grid(2, 2, 2).audit(["a11", "a12", "a21", "a22"], rule) == [
    :copies(wanted: 5, found: 4),
    :crowded("rack", ["a", "1"], allowed: 1, found: 2),
    :crowded("rack", ["a", "2"], allowed: 1, found: 2),
    :too_few_domains("region", wanted: 2, found: 1),
  ]
}

test "each of a level's parts is reported if it's unmet, and not just the strictest" {
  rule = Rule {
    copies: 3,
    spread: [
      :at_least(3, "region"),
      :at_least(1, "region"),
      :at_least(2, "region"),
      :at_most_per(2, "region"),
      :at_most_per(3, "region"),
      :at_most_per(1, "region"),
    ],
  }

  expect grid(2, 2, 2).audit(["a11", "a12", "a21"], rule) == [
    :too_few_domains("region", wanted: 3, found: 1),
    :too_few_domains("region", wanted: 2, found: 1),
    :crowded("region", ["a"], allowed: 2, found: 3),
    :crowded("region", ["a"], allowed: 1, found: 3),
  ]
}

test "a down, unknown or repeated device isn't a copy" {
  var tree = grid(2, 2, 2)
  tree.mark_down("b11")
  expect tree.audit(["a11", "a21", each("b11", "gone", "a11")], two_regions)
    == [:copies(wanted: 3, found: 2), :too_few_domains("region", wanted: 2, found: 1)]
}

test "an extra copy is reported" {
  unmet = grid(2, 2, 2).audit(["a11", "a21", "b11", "b21"], two_regions)
  expect unmet == [:copies(wanted: 3, found: 4)]
}

test "racks of one name in two regions are two racks" {
  rule = Rule { copies: 2, spread: [:at_least(2, "rack"), :at_most_per(1, "rack")] }
  expect grid(2, 1, 1).audit(["a11", "b11"], rule) == []
}

test "a rule that makes no sense for the tree is refused" {
  tree = grid(2, 2, 2)
  misspelled = Rule { copies: 3, spread: [each(:at_least(2, "zone"), :at_most_per(2, "zone"))] }
  expect tree.audit([], misspelled) fails :unknown_level("zone")

  impossible = Rule { copies: 2, spread: [:at_least(3, "rack")] }
  expect tree.audit([], impossible) fails :more_domains_than_copies("rack")
}

fn words(unmet: Unmet) -> Text { "{unmet}" }

test words {
  :copies(3, 2)                      => "working copies: wanted 3, found 2"
  :too_few_domains("region", 2, 1)   => "spread by region: wanted at least 2, found 1"
  :crowded("rack", ["a", "1"], 1, 2) => "copies in rack a/1: wanted at most 1, found 2"
}
