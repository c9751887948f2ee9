# Who Covers the Part

A page for working out who covers which role when an actor misses a tour date. See SPEC.md.
