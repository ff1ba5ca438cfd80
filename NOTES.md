# Notes

## Open questions about the spec
- **Which spreading rules are there?** The spec gives one example. We offer two kinds, for any level: "in at least n domains" and "at most n in each domain".
- **What gives way when a rule can't be met?** A new placement never exceeds an "at most", even if that means fewer copies, and an "at least" that can't be met costs no copies. A repair would rather leave a domain crowded than remove a copy that the key needs, either for its count or to keep the spread that it already has towards an "at least". So if a key has the four racks that it wants, all in a region that allows two copies, and the only other region has one rack, it keeps four racks and stays crowded.
- **May a repair break an "at most" that the key kept?** It can, if the rule can't be met and the key gains in another part of it. With three copies, at most two in a region and at least two racks, a key with two copies in one rack of the only region gets a third there. The alternative is to move a copy, and stay at two.
- **Should a repair that can't meet the rule make copies just to be less crowded?** It doesn't look for a place that's over a limit by less. So with at most one in a region and one in a rack, two copies in one rack of the only region stay there, though another rack is free.
- **Must a repair make the fewest new copies?** It may not if an "at most" is on a wider level than an "at least". With four copies, at most two in a region and at least three racks, in three regions of two racks of three devices, about 1 repair in 20 after a lost device also moves a healthy copy. If such a rule can't be met, a repair may even move a copy and get no closer. Preferring devices that displace no copy would avoid most of the first, but repairs would then agree with `place` less often.
- **Should a repair move copies to where `place` would now put them?** It doesn't, so callers have to record where copies are, and a new device only fills with new keys and repairs.
- **Must repairs be the same in every release?** We take "in every release" below to be about new placements, so that the answers above can change.
- **Is an extra copy a fault?** We take "three copies" to mean exactly three, so an audit reports a fourth and a repair removes it.
- **How is load shared in an uneven tree?** The spec doesn't say. We share it by device, and not by branch, and let a device have a weight. Only first copies follow the weights exactly, so light devices and small domains fill up sooner (README.md has figures). Correcting the weights for later copies would move data that's already placed.

## What must always hold
1. My placement satisfies my rule, or tells me exactly which parts are unmet. So does an audit.
2. If the working devices can satisfy my rule, my placement does, whether it's new or repaired.
3. My copies are on different devices, and none of those is down.
4. The same key and tree give me the same devices, in whatever order the tree was declared, on every machine and in every release.
5. Marking a device as down never disturbs a key that had no copy there.
6. Following a repair list never loses my data: it adds before it removes, and never removes a copy if that would leave fewer than I asked for.
7. A repair never takes my key further from an "at least" than it was, leaves copies that meet my rule alone, and ends with no extra copy.
8. No call panics or runs forever.

## Other rules
- A tree with several mistakes reports the same one in whatever order its devices were declared.
- Names are compared byte for byte, so "Rack" isn't "rack".
- If a rule has several parts for one level, all of them apply, and each one that's unmet is reported.
- When a repair has more copies than it needs, it keeps those that the key prefers, wherever they come in the list that it was given. If it has to keep crowded ones, it goes by how far they're over the limits, then by how widely they're spread, and only then by the key's preference.
- A new placement that's partial has as many copies, and then as many domains at each level, as the rule's "at most" limits allow. A repair ends with at least as many.
