# Notes

## What must always hold
1. My placement satisfies my rule, or tells me exactly which parts are unmet. So does an audit.
2. If the working devices that aren't draining can satisfy my rule, my new placement does. If they can together with my key's working copies, my repaired one does.
3. My copies are on different devices, and none of those is down. A draining device never gets a new one.
4. The same key and tree give me the same devices, in whatever order the tree was declared, and on every machine. A new placement is also the same in every release, though a repair's answer may change.
5. Marking a device as down never disturbs a key that had no copy there, and draining it never changes a placement that didn't include it.
6. Following a repair or a rebalance, with or without a limit, never loses my data. It adds before it removes. After every step, the key has as many working copies as it had or as I asked for, whichever is fewer, and is no further from any "at least" than it was.
7. A repair leaves copies that meet my rule alone, and ends with no extra copy. If it has any steps, it leaves my key closer than it was to some part of my rule: its count of copies, an "at least" or an "at most". It's the repair as a whole that has to gain, and not each new copy.
8. A repair never removes one of my copies and keeps another, if the other way round would be better in one of these ways and worse in none: closer to an "at least", less crowded, on fewer draining devices, or, where the key ends crowded, more widely spread.
9. Whenever a new placement would be complete, a rebalance without a limit ends on it, from any working copies, and so also after being cut short. With a limit of at least 1, rebalancing again and again from where I ended reaches it too, and in all makes the same new copies.
10. A rebalance never makes more new copies than my limit.
11. If I follow README.md, an empty device never counts as a copy, and a copy that was replaced while it was down never displaces its stand-in. A copy that's down only counts as replaced once its key has as many working copies as my rule asks for.
12. No call panics or runs forever.

## Other rules
### Trees and rules
- Names are compared byte for byte, so "Rack" isn't "rack".
- A tree is accepted exactly when its levels' names differ, its devices' names differ, and each path has a name for each level. That goes for `with_devices` too.
- A device keeps its marks through `with_devices` even if its path or weight changed. A new one starts up and not draining. Marking a device changes no other mark.
- If a rule has several parts for one level, all of them apply, and each one that's unmet is reported.
- "Three copies" means exactly three, so an audit reports a fourth and a repair removes it.
- A new placement treats a draining device as down. For a repair, the key's own draining copies count among the devices that could meet the rule, or come closer to it.

### Repairs
- When a repair has more copies than it needs, it keeps those that the key prefers, wherever they come in the list that it was given. Draining ones are the least preferred, so it keeps none if the key's other copies can meet the rule by themselves.
- If it has to keep crowded ones, it goes by how far they're over the limits, wider levels first, then by how widely they're spread, and only then by the key's preference. So a crowded key may keep a draining copy that's the only one in its rack.
- Crowding adds up how far over the limit each copy takes its domain, so two extra copies are worse in one domain than in two. Spread is the number of domains at each level.
- A repair that can't meet the rule may break an "at most" that the key kept, to gain in another part. With three copies, at most two in a region and at least two racks, a key with two copies in one rack of the only region gets a third there.
- A repair that can't meet the rule moves a crowded copy if another device has room for it, though other new copies might have left the key less crowded still. With at most one in a region, one of three copies in a region moves to a free one. But with at most one in a rack too, two copies in one rack of the only region stay there, though another rack is free.

### Rebalances and sources
- A rebalance adds the missing devices in the new placement's order, and then removes the other working copies in the order given. With or without a limit, it fails exactly when a repair would.
- If a rebalance stays within its limit, the limit changes nothing. Otherwise it makes the first of its additions, as many as the limit, and each in turn replaces an old copy, so long as the key has more working copies than the rule asks for. It ends on the copies that stay, in the order given, and then the new ones.
- Of the old copies that would go without a limit, the one that's replaced is the nearest to the new device. It's passed over, for the next nearest, if the key would be further from an "at least" without it than it was before the rebalance.
- When a limit holds back some additions, all of those that are made count from the start, both toward "more working copies than the rule asks for" and toward the spread. So if a key that's one copy short gets two new ones, it's the first of them that replaces an old one.
- With a limit of at least 1, reaching a complete placement takes at most one round for each of the rule's copies, and makes the new copies in the same order as without a limit. If the placement would be partial, the rounds still come to rest.
- The nearest device is the one whose path begins with the most names in common, and on a tie the first. For a source, the working copies come in the order given, and then those that earlier steps added. `source_for` fails with `NoSource` if no step adds the device.
