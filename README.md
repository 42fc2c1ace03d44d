# What the Cranes Remember

A migration world, served over TCP. SPEC.md describes it.
