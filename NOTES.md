# Notes

## Open questions about the spec
- **Should -0.0 have the key of 0.0?** The ticket only gives bytes for positive and negative numbers. The two zeros are equal, so with separate keys `(-0.0, "Tern")` would come before `(0.0, "Auk")`, against rule 1. Here they share a key, which decodes as 0.0. So rule 3 holds by `==`, but a zero's sign is lost, and a `where` that allows -0.0 and not 0.0, such as `1.0 / it < 0.0`, refuses that value's own key. Changing this later would change stored keys.
- **Where does a NaN go?** The ticket doesn't say, and encoding can't fail. Here every NaN has one key, after infinity, as in Stet's own sorts, and decodes as a NaN. So it's first in a descending field. A caller can rule it out with a `where`.
- **Is `broken_rule` the right refusal for bytes that no float has as its key?** Those are the bit patterns of -0.0 and of the other NaNs, which rule 4 refuses. A new reason would break callers' exhaustive matches on Malformed.

## Rules that must always hold
1. Sorting my keys by their bytes puts them in the same order as comparing their tuples field by field, even with negative numbers, zero bytes, or a descending string that's a prefix of another. That holds however I nest choices, optionals, booleans and lists, in either direction and whatever follows them. A field that I mark `skip` isn't part of the tuple, so two records that differ only there have one key.
2. Boats are ranked by class, then by most laps, then by lowest corrected time.
3. Decoding a key gives me exactly the tuple that I put in. A field that I mark `skip` comes back as its default. A key that I encoded is never refused: if that default could break a rule of my type, decoding it doesn't compile.
4. Bytes that no tuple could have produced are refused, and never crash or hang my program, unless a `where` that I wrote does so on them.
5. Appending a key leaves what's already in my buffer alone, and allocates nothing if the key fits. Encoding allocates once, unless escapes make the key grow.
6. Five million results encode and decode in a second or two, even if each holds a choice or a rating. So do a million standings of ten places each.
7. The types that I already use keep their keys, their refusals and their speed.
8. A lower rating comes before a higher one, however close they are, and no digit of either is lost.
9. A shorter time, an earlier moment or a lower decimal comes first, and comes back exactly.

## Other rules
- `RaceResult` accepts any Int for laps and for time. Whether a result makes sense is the caller's business.
- A list of refined bytes is read as a string before its items' rules are tested. So if it has a bad escape or no terminator, that's the refusal, even when an earlier byte breaks a rule.
