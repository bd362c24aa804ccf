# Reviews

## 2027-01-06, of 472a8f5

**No bug found.**

### What I tried
- 100 random nested types, against a separate model of the README's format and order: 15,000 keys, and 105,000 cut, lengthened or damaged copies. All four calls matched in bytes, reasons and offsets, in optimized builds with and without AVX-512. A quarter were also run as JavaScript. Appending a sample of each type allocated nothing.
- Wrapped records and choices that have descending parts, nested optionals, empty keys, private types from another module, a buffer appended to itself, and a dozen rules near a skipped field.
- Five million results with long, non-ASCII or escaped classes, or with ratings: each took under a second, there and back. Lists of 10 and 100 million items took time in proportion, and a 2.2 GB string came back whole.
- Releasing callers that have 256 cases, 60 fields or six levels of nesting, with `claim never panics`: 15 s at most.
- `stet test --js` and `stet test --wasm`, which pass. I didn't try arm64.

### For the owner to decide
README.md already warns of the first three.
1. **A NaN tops a descending list.** With `rating as :descending`, Auk with a NaN is listed ahead of Tern with 1.025. So a rating worked out as 0.0 / 0.0 takes first place with no warning, unless its type has a range.
2. **A `where` that panics lets a damaged key end the program.** Decoding eight zero bytes as `Int where it.abs() < 100` panics. `claim never panics` did catch a rule like that, inside a list of optionals.
3. **A value's own key can be refused.** As `F64 where 1.0 / it < 0.0`, -0.0 encodes, and its key is `broken_rule` at 0.
4. **Decoding doesn't test every claim on a type.** Give `Laps { sailed: u8, planned: u8 }` the claim `@is_possible()`, an ordinary method that returns `@sailed <= @planned`. After `stet build`, `05 03` decodes as 5 laps of 3, which rule 4 would refuse. If the method is generic and has a field's name, it also gets past the check on skipped fields. I don't count these as bugs, since `stet release` rejects both callers, and Stet's JSON reader accepts such a value too. The condition is tested if it's written out or is a `spec fn`.
5. **A caller that says `must not panic` can't release if it decodes a `List<u16>`.** Nor could it with the other lists that I tried, apart from `List<u8>`. The error says that `decode` may panic, though it can't. Adding `claim never panics` to the function that decodes gets it through, which neither the error nor README.md says.
6. **A harmless rule can stop decoding from compiling.** `data T { name: Text, size: Int = 0 } where name.size > 0`, with `skip size`, is refused because its rule "may depend on a skipped field". It only shares that field's name.

## 2027-01-06, of f391cb4

A second look at the same code, where the first review didn't go. **No bug found.**

### What I tried
- All 2³² four-byte strings as F32 keys. Just the right number were accepted, their values rose strictly, and each encoded back to its bytes. Negative and signaling NaNs of both widths get the one NaN key.
- A C caller with four threads at once, with and without AVX-512. Strings of 0 to 600 bytes, and their whole and cut keys, lay against unreadable pages at either end. It also read 41,000 cut or changed copies of a nested key, and Valgrind found no leak or bad read in the AVX2 build. The smallest F64 keeps its key when the host flushes such numbers to zero.
- About 60 small callers with unusual types: dates (30 February is refused), UUIDs, tables, chains of refinements, generic records, `:descending` or `skip` in the wrong place, fields that only JSON skips, and long or interpolated rules about a skipped field. Each gave the right key or didn't compile. Overlong and surrogate UTF-8 is refused, and a key worked out as a constant matches one made at run time.
- Buffers that have to grow: 300 million zero bytes, and ten million strings of escapes. No call took over 1.4 s.
- A released program that gets the package both directly and through another package, a caller's own claims about order and round trips, the demo, the benchmark and the package's `stet release`. Two of my three claims were proved with no steps, and the search gave up on the third, about order by a Text field. A caller builds for arm64, but I couldn't run it.

### For the owner to decide
The six gaps above are still open. README.md or NOTES.md already gives the last three of these.

7. **A `Duration`, a `Moment` or a `Decimal` can't be a field,** though they suit a corrected time, a start and a rating. Stet defines each as a distinct Int, and README.md says that a distinct type has the key of the type beneath it. For a Decimal field, the error suggests a line such as `pub Usd is Sortable`, which doesn't compile either. I don't count it as a bug, since README.md doesn't list those types and no wrong key is made.
8. **Deeply nested choices are slow to build.** Take a record of a Text, an Int and an `F64?`, beneath four levels of choices whose four cases each hold the next level. `stet build` of a caller took 22 s, against about 1 s for two levels. Larger types took about a minute at most, with four builds at once. `--dev` took under a second.
9. **A decoded list can take about 60 times its key's memory.** Twenty million `01` bytes and a `00` are a real key of `List<(RaceResult, RaceResult, RaceResult)?>`, and decoding it took 1.2 GB. Callers have to limit the size of keys from outside, which README.md doesn't say.
10. **A key that's read as another type can give a wrong answer with no refusal.** A RaceResult with 4 laps decodes as a `(Text, Int, Int)` with -5, and the prefix `("ILCA", 4)` doesn't find it without `Descending`. If a case for disqualified boats is added just before the one for those that didn't finish, the latter's stored keys decode as disqualified.
11. **Marking `laps: u8?` as descending puts a boat with no laps first,** ahead of one with 4.
12. **A negative corrected time wins.** A RaceResult of -1 ms, as a caller might write for a missing time, comes ahead of every real one with its class and laps.
