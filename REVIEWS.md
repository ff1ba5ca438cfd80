# Reviews

## 2027-01-07, at 5580e1e

### What I tried
- Four million random trees of 0 to 4 levels and up to 50 devices, with odd names, extreme weights, and devices that are down or draining. In half of them, which had up to 10 devices, I compared each repair with every other choice of devices. That found the two bugs below.
- In the same trees: a second repair, limits of 1 and 2 until the key came to rest, one more copy, and `with_devices` in another order. No key went round in circles, and none made more copies with a limit than without.
- An empty tree, the largest count of copies, the load by weight, a million devices with and without levels, and 5,000 copies of one key. The slowest was marking down all of a million devices under one parent, which took 14 s.
- slow/import.sh, which passes.

### Bugs
Neither loses data, and both answers report their state truly. I only saw them with an "at most" on a wider level than an "at least". All weights are 1.

**1. A repair removes a healthy copy, and keeps a draining one that the rule doesn't need.**
- Input: the levels are region and rack, and the devices e1 (eu, a), e2 (eu, a), e3 (eu, b) and u1 (us, a). Mark e3 and u1 as draining. The rule is three copies, in at least two racks, with at most two in a region. Repair or rebalance "k2" on e1, e2, e3, u1.
- Right answer: remove e3. An audit of e1, e2, u1 is empty, and NOTES.md says that when a repair has more copies than it needs, "draining ones are the least preferred".
- What it did: it removes e1, and ends complete on e2, e3, u1. Another rebalance has no steps, so e3 can't be unplugged. Of the keys "k0" to "k999", 529 lose e1 or e2 in this way, and the rest lose e3.

**2. A repair removes the only copy in a rack, and so misses an "at least" that it could have met at no cost.**
- Input: the levels are region, zone and rack, and the devices e1 (eu, x, a), e2 (eu, x, b), e3 (eu, y, a), u1 (us, x, a) and u2 (us, x, a). The rule is four copies, in at least four racks, with at most one in a zone, which can't all be met. Repair or rebalance "k1" on e1, e2, u1, u2.
- Right answer: add e3, and remove u1 or u2. That leaves four racks, and one zone with two copies. NOTES.md says that a repair chooses among crowded copies "by how far they're over the limits, then by how widely they're spread", and the comment on `repair` says that it meets as much of the rule as it safely can.
- What it did: it adds e3, removes e1, and ends on e2, u1, u2, e3. That has just as many regions and zones, and one zone with two copies, but only three racks, which it reports as unmet. Another repair has no steps. Each of "k0" to "k999" loses e1 or e2.

### For the owner to decide
README.md or NOTES.md allows each of these, but they could hurt a user. Below, "the rule" is that of bug 1.
- **An outage can cost two new copies where one would do.** With the rule, on 96 devices (3 × 4 × 8), 30 of the 1,917 keys that lost a copy on one device also moved a healthy copy. On 16 devices (2 × 2 × 4), 491 of 11,363 did.
- **A limit can make a key break a rule that it met.** Take e1 and e2 (eu, a), e3 (eu, b), u1 and u2 (us, a) and u3 (us, b), and four copies in at least three racks, with at most two in a region. With a limit of 1, "k32" on e1, e3, u1, u2 adds e2 and removes u2. That leaves three copies in eu until the key's next turn.
- **A repair can break an "at most" that the key kept.** With the rule, and only e1, e2 and e3 of bug 1, a key on e1, e2 gets a third copy in eu.
- **A copy that was down displaces its stand-in, even if it has missed writes.** README.md warns of this for a repair. But its `follow` leaves a down device in the record, so `rebalance_all` and `rebalance_some` remove the stand-in once that device is back. That's only safe if a key's data never changes.
- **Small domains fill early.** With three copies in two regions, of 4 and 8 devices, the small region gets 24% more than its share.
- **A weight or count of 0, or a negative limit, stops the calling program,** and isn't a failure that it can catch. A weight read from a file, or an overspent budget, could be one.
