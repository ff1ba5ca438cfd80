// Measures how crowded a key's copies are, and how well spread. Each measure is read from a Tally.
//
// A copy's excess is how far over the limit it takes its domain, when the copies join in turn. So
// four copies in a domain that may hold two have excesses of 0, 0, 1 and 2.
// - `is_crowded` says whether any copy has an excess.
// - `distance` adds up the excesses, and the wanted domains that are missing.
// - A `Gain` is what removing one copy would do to that distance, at one level.
// - `least_first` orders copies so that the first of them add the least excess.

import ./layout { Branch, Layout }
import ./plan { Plan }
import ./proofs/counting
import ./proofs/removal

// How a list of copies falls into the domains at one depth.
pub data Tally {
  depth: Size,
  domains: Size,        // How many have a copy.
  counts: List<Count>,  // One for each copy.
}

// A copy is the `turn`th of the `total` in its domain, which is known by its first device.
pub data Count { device: Size, domain: Size, turn: Size = 0, total: Size = 0 }

// What a key would gain at one level by removing one of its copies.
pub type Gain =
  | loses_domain        // It's the only copy in a domain that's wanted.
  | sheds(excess: Int)  // This is 0 if its domain isn't crowded.

pub type Distance = i128 where it >= 0

// Returns a tally for each level, widest first.
internal fn tallies_of(held: [Size], layout: Layout) -> List<Tally> {
  proved require layout.are_different(held)
  claim removal.are_tallies(result, layout, held)

  proof pigeonhole_in_range(held, device => device, 0, layout.devices.size)
  List.filled_by(layout.levels.size, level => tally_of(held, layout, level + 1))
}

fn tally_of(held: [Size], layout: Layout, depth: Size) -> Tally {
  proved require counting.exist(layout, held), held.size <= layout.devices.size
  proved require 0 < depth <= layout.levels.size + 1
  claim never panics
  claim removal.is_tally(result, layout, held, depth)

  var counts = held.map(device => Count { device, domain: first_in_domain(device, layout, depth) })
  spec start = counts
  prove every i in 0..held.size {
    every j in 0..held.size {
      (start[i].domain == start[j].domain)
        == (counting.domain(layout, held[i], depth) == counting.domain(layout, held[j], depth))
    }
  }

  var totals = Map<Size, Size>()
  for done in 0..held.size {
    invariant totals.size == counting.spread(layout, held[..done], depth) and totals.size <= done
    invariant every at, device in held {
      (totals.get(start[at].domain) else 0) == counting.beside(layout, held[..done], depth, device)
    }

    invariant every _, total in totals { 0 < total <= done }

    // Only the turns change here.
    invariant counts.size == held.size
      and every at, count in counts { count.domain == start[at].domain and count.turn <= done }

    // With `increment`, the prover can't tell that the Map has room.
    domain = counts[done].domain
    turn = (totals.get(domain) else 0) + 1
    totals[domain] = turn
    counts[done].turn = turn
  }

  for done in 0..held.size {
    // This keeps the proof quick.
    invariant counts.size == held.size and every at, count in counts {
      count.domain == start[at].domain
        and count.turn <= held.size
        and (at >= done or count.total == counting.beside(layout, held, depth, held[at]))
    }

    counts[done].total = totals[counts[done].domain]
  }

  Tally { depth, domains: totals.size, counts }
}

fn excess(turn: Size, limit: Int) -> Size {
  proved require limit >= 1

  max(turn - limit, 0)
}

// Says whether any domain has more of these devices than the plan allows.
internal fn is_crowded(devices: [Size], layout: Layout, plan: Plan) -> Bool {
  proved require layout.are_different(devices), plan.limits.size == layout.levels.size + 2
  claim result == not counting.is_within(layout, plan.limits, devices)

  proof counting.different_devices_are_apart(layout, devices)
  proof pigeonhole_in_range(devices, device => device, 0, layout.devices.size)
  for depth in 1..layout.levels.size + 1 {
    invariant every done in 1..depth { counting.at_most(layout, devices, done, plan.limits[done]) }

    limit = plan.limits[depth]
    if devices.size <= limit { continue }
    if tally_of(devices, layout, depth).counts.any(count => count.total > limit) { return true }
  }

  false
}

// Returns how far the copies that were tallied are from a plan's spread and limits.
internal fn distance(tallies: [Tally], plan: Plan) -> Distance {
  proved require every tally in tallies {
    tally.depth < plan.limits.size
      and tally.counts.size < 1 << 32
      and every count in tally.counts { count.turn < 1 << 32 }
  }

  var total: i128 = 0
  for done, tally in tallies {
    invariant 0 <= total <= i128(done) << 66

    total += tally.distance(plan)
  }

  total
}

fn Tally.distance(self, plan: Plan) -> Distance {
  proved require @depth < plan.limits.size, @counts.size < 1 << 32
  proved require every count in @counts { count.turn < 1 << 32 }
  claim result <= 1 << 66

  var total = i128(max(plan.wanted[@depth] - @domains, 0))
  for count in @counts { total += excess(count.turn, plan.limits[@depth]) }

  total
}

// Whichever of a domain's copies is removed, the domain sheds the excess of its last.
internal fn Tally.gain(self, at: Size, plan: Plan) -> Gain {
  proved require at < @counts.size, @depth < plan.limits.size

  total = @counts[at].total
  if total == 1 and @domains <= plan.wanted[@depth] { return :loses_domain }
  :sheds(excess(total, plan.limits[@depth]))
}

internal fn Gain.is_less(self, other: Gain) -> Bool {
  match (self, other) {
    (_, :loses_domain) => false
    (:loses_domain, :sheds(_)) => true
    (:sheds(own), :sheds(others)) => own < others
  }
}

// Orders the holders that aren't chosen yet so that, however many of the first join, they go over
// the plan's limits by as little as they can. Any that wouldn't add a domain at `depth` come last.
//
// An importer's proofs read this body and the next one's, and can only follow whole lists through
// `filter` and `sorted_by`. Run slow/import.sh after changing either.
internal fn least_first(
  holders: [Size],
  chosen: [Size],
  layout: Layout,
  plan: Plan,
  depth: Size,
) -> List<Size> {
  proved require 0 < depth < plan.limits.size, plan.limits.size == layout.levels.size + 2
  proved require layout.are_different(holders), layout.are_different(chosen)
  claim never panics
  claim is_permutation(result, holders)

  if holders.count(device => not chosen.has(device)) <= 1 { return holders }

  // The lists here are short enough for a proof to know that this returns.
  proof pigeonhole_in_range(chosen, device => device, 0, layout.devices.size)
  proof pigeonhole_in_range(holders, device => device, 0, layout.devices.size)
  var all = copy chosen
  for at, device in holders {
    // An importer's proof needs this function's invariants written out.
    invariant layout.are_different(all) and all.size <= chosen.size + at

    if not all.has(device) { all.push(device) }
  }

  proof pigeonhole_in_range(all, device => device, 0, layout.devices.size)
  tally = tally_of(all, layout, depth)
  var queue = all.filter(device => chosen.has(device) or tally.turn_of(device) == 1)

  // The sorts are stable, so the last counts the most. That puts wide levels before narrow ones,
  // and the limits before spread that the rule doesn't ask for.
  for level in reverse 1..depth {
    // A sort keeps the same devices.
    invariant counting.exist(layout, queue) and queue.size <= layout.devices.size

    queue = by_excess(queue, chosen, layout, level, 1)
  }

  for level in reverse 1..depth {
    // A sort keeps the same devices.
    invariant counting.exist(layout, queue) and queue.size <= layout.devices.size

    queue = by_excess(queue, chosen, layout, level, plan.limits[level])
  }

  holders.sorted_by(device => queue.find(device) else queue.size)
}

// Sorts a queue by the excess that each device has where it stands. The chosen ones stay first.
fn by_excess(
  take queue: List<Size>,
  chosen: [Size],
  layout: Layout,
  depth: Size,
  limit: Int,
) -> List<Size> {
  proved require counting.exist(layout, queue), queue.size <= layout.devices.size
  proved require 0 < depth <= layout.levels.size
  claim counting.exist(layout, result) and result.size == old queue.size

  if queue.size <= max(chosen.size + 1, limit) { return queue }
  tally = tally_of(queue, layout, depth)
  queue.sorted_by(device => if chosen.has(device) { 0 } else { max(tally.turn_of(device), limit) })
}

// Returns 0 for a device that wasn't tallied.
fn Tally.turn_of(self, device: Size) -> Size {
  @counts.first_where(count => count.device == device)?.turn else 0
}

fn first_in_domain(device: Size, layout: Layout, depth: Size) -> Size {
  proved require device < layout.devices.size, 0 < depth <= layout.levels.size + 1
  spec place = counting.domain(layout, device, depth)
  claim result <= device and counting.domain(layout, result, depth) == place
  claim every other in 0..result { counting.domain(layout, other, depth) != place }

  domain_of(device, layout, depth).first_device
}

fn domain_of(device: Size, layout: Layout, depth: Size) -> Branch {
  proved require device < layout.devices.size
  claim if 0 < depth <= layout.levels.size + 1 {
    result.first_device <= device < result.end_device <= layout.devices.size
      and every other in 0..layout.devices.size {
        (result.first_device <= other < result.end_device)
          == (counting.domain(layout, other, depth) == counting.domain(layout, device, depth))
      }
  }

  var at = layout.leaf(device)
  for done in 0..layout.levels.size + 1 - depth {
    invariant at < layout.branches.size
      and layout.branches[at].depth + done == layout.levels.size + 1
    invariant layout.branches[at].first_device <= device < layout.branches[at].end_device

    at = layout.branches[at].parent
  }

  layout.branches[at]
}
