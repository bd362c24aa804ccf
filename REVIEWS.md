# Reviews

## 2027-01-06, of 472a8f5

**No bug found.**

### What I tried
- 100 random nested types, against a separate model of the README's format and order: 15,000 keys, and 105,000 cut, lengthened or damaged copies. All four calls matched in bytes, reasons and offsets, in optimized builds with and without AVX-512. A quarter were also run as JavaScript. Appending a sample of each type allocated nothing.
- Wrapped records and choices that have descending parts, nested optionals, empty keys, private types from another module, a buffer appended to itself, and a dozen rules near a skipped field.
- Five million results with long, non-ASCII or escaped classes, or with ratings: each took under a second, there and back. Lists of 10 and 100 million items took time in proportion, and a 2.2 GB string came back whole.
- Releasing callers that have 256 cases, 60 fields or six levels of nesting, with `claim never panics`: 15 s at most.
- `stet test --js` and `stet test --wasm`, which pass. I didn't try arm64.

### For the owner to decide
README.md already warns of the first three.
1. **A NaN tops a descending list.** With `rating as :descending`, Auk with a NaN is listed ahead of Tern with 1.025. So a rating worked out as 0.0 / 0.0 takes first place with no warning, unless its type has a range.
2. **A `where` that panics lets a damaged key end the program.** Decoding eight zero bytes as `Int where it.abs() < 100` panics. `claim never panics` did catch a rule like that, inside a list of optionals.
3. **A value's own key can be refused.** As `F64 where 1.0 / it < 0.0`, -0.0 encodes, and its key is `broken_rule` at 0.
4. **Decoding doesn't test every claim on a type.** Give `Laps { sailed: u8, planned: u8 }` the claim `@is_possible()`, an ordinary method that returns `@sailed <= @planned`. After `stet build`, `05 03` decodes as 5 laps of 3, which rule 4 would refuse. If the method is generic and has a field's name, it also gets past the check on skipped fields. I don't count these as bugs, since `stet release` rejects both callers, and Stet's JSON reader accepts such a value too. The condition is tested if it's written out or is a `spec fn`.
5. **A caller that says `must not panic` can't release if it decodes a `List<u16>`.** Nor could it with the other lists that I tried, apart from `List<u8>`. The error says that `decode` may panic, though it can't. Adding `claim never panics` to the function that decodes gets it through, which neither the error nor README.md says.
6. **A harmless rule can stop decoding from compiling.** `data T { name: Text, size: Int = 0 } where name.size > 0`, with `skip size`, is refused because its rule "may depend on a skipped field". It only shares that field's name.
