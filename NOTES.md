# Notes

## Rules that must always hold
1. Sorting my keys by their bytes puts them in the same order as comparing their tuples field by field, even with negative numbers, zero bytes, or a descending string that's a prefix of another. That holds however I nest choices, optionals, booleans and lists, in either direction and whatever follows them. A lower rating or decimal, a shorter time and an earlier moment come first, however close the two are. A field that I mark `skip` isn't part of the tuple, so two records that differ only there have one key.
2. Boats are ranked by class, then by most laps, then by lowest corrected time.
3. Decoding a key gives me exactly the tuple that I put in, with every digit of a rating, a decimal or a time, except that a zero loses its sign. A field that I mark `skip` comes back as its default. If a rule of my type can really see a skipped field, decoding it doesn't compile. A key that I encoded is never refused, with one exception: a `where` that allows -0.0 and not 0.0. As `F64 where 1.0 / it < 0.0`, -0.0 has the key `80 00 00 00 00 00 00 00`, which is `broken_rule` at 0.
4. Bytes that no tuple could have produced are refused, and never crash or hang my program, unless a `where` that I wrote does so on them.
5. Appending a key leaves what's already in my buffer alone, and allocates nothing if the key fits. Encoding allocates once, unless escapes make the key grow.
6. Five million results encode and decode in a second or two, even if each holds a choice or a rating. So do a million standings of ten places each.

## Other rules
- A list of refined bytes is read as a string before its items' rules are tested. So if it has a bad escape or no terminator, that's the refusal, even when an earlier byte breaks a rule.
