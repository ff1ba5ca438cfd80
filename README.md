# replicas

A Stet package that places each key's copies across a tree of failure domains, such as regions and racks. SPEC.md describes it.
