# regatta_keys

Turns tuples into byte strings that sort in the same order. SPEC.md says what it has to do.
