# Notes

## Open questions about the spec
- **What unit is a corrected time in?** The spec doesn't say. `RaceResult` uses whole milliseconds, and leaves the handicap sum and its rounding to the caller.
- **How do classes sort?** By the bytes of their names, so "ILCA 10" comes before "ILCA 4", and "Zephyr" before "aero". A caller who wants another order can use a number for the class.
- **Should a record be allowed to `skip` a field?** The spec says that decoding returns exactly the tuple that went in, and leaves it to us how callers describe their fields. It's allowed, and such a field counts as outside the tuple. The risk is that a store which is keyed by such records keeps only one of two that differ just there.
- **Is it enough to warn callers that their own `where` can panic?** The spec says that bytes which no tuple could have produced are refused. But decoding eight zero bytes as an `Int where it.abs() < 100` panics inside that rule. README.md says how a caller can prove that theirs doesn't. The alternatives are to decode no type that has a rule, or to run each such decode in a task of its own, which copies the value and needs the `tasks` port.

## Rules that must always hold
1. Sorting my keys by their bytes puts them in the same order as comparing their tuples field by field, even with negative numbers, zero bytes, or a descending string that's a prefix of another. A field that I mark `skip` isn't part of the tuple, so two records that differ only there have one key.
2. Boats are ranked by class, then by most laps, then by lowest corrected time.
3. Decoding a key gives me exactly the tuple that I put in. A field that I mark `skip` comes back as its default. A key that I encoded is never refused: if that default could break a rule of my type, decoding it doesn't compile.
4. Bytes that no tuple could have produced are refused, and never crash my program, unless a `where` that I wrote panics on them.
5. Appending a key leaves what's already in my buffer alone, and allocates nothing for a field.
6. A few million results encode and decode in a second or two.

## Other rules
- `RaceResult` accepts any Int for laps and for time. Whether a result makes sense is the caller's business.
