# Notes

## Open questions about the spec
- **Is a list of boxed or frozen unsigned bytes a string?** The ticket says that a list of refined or distinct ones is, "since such a type has the key of the type beneath it". That's true of a Box and a Frozen too, so a `List<Box<u8>>` is a string here, and boxing an item never changes a stored key.

## Rules that must always hold
1. Sorting my keys by their bytes puts them in the same order as comparing their tuples field by field, even with negative numbers, zero bytes, or a descending string that's a prefix of another. That holds however I nest choices, optionals, booleans and lists, in either direction and whatever follows them. A field that I mark `skip` isn't part of the tuple, so two records that differ only there have one key.
2. Boats are ranked by class, then by most laps, then by lowest corrected time.
3. Decoding a key gives me exactly the tuple that I put in. A field that I mark `skip` comes back as its default. A key that I encoded is never refused: if that default could break a rule of my type, decoding it doesn't compile.
4. Bytes that no tuple could have produced are refused, and never crash or hang my program, unless a `where` that I wrote does so on them.
5. Appending a key leaves what's already in my buffer alone, and allocates nothing if the key fits. Encoding allocates once, unless escapes make the key grow.
6. Five million results encode and decode in a second or two, even if each holds a choice. So do a million standings of ten places each.
7. The types that I already use keep their keys, their refusals and their speed.

## Other rules
- `RaceResult` accepts any Int for laps and for time. Whether a result makes sense is the caller's business.
- A list of refined bytes is read as a string before its items' rules are tested. So if it has a bad escape or no terminator, that's the refusal, even when an earlier byte breaks a rule.
