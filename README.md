# regatta_keys

Turns tuples into byte strings that sort in the same order, so that any store or sort can rank regatta results just by comparing bytes. Five million results take under 0.1 s to append to a buffer, and about as long to read back, on one core.

Add it to your project with `stet add PATH/TO/THIS/FOLDER club/regatta_keys`.

```stet
import club/regatta_keys { RaceResult }

fn main() {
  tern = regatta_keys.encode(RaceResult { class: "ILCA", laps: 4, corrected_ms: 3_120_000 })
  skua = regatta_keys.encode(RaceResult { class: "ILCA", laps: 3, corrected_ms: 2_405_000 })
  Console.print("{tern < skua}")  // true, as Tern sailed more laps
  Console.print("{regatta_keys.decode<RaceResult>(tern).laps}")  // 4
}
```

A `RaceResult` sorts by class, then by most laps, then by lowest corrected time. Times are whole milliseconds, and classes sort by their bytes, so "ILCA 10" comes before "ILCA 4". demo/main.stet ranks a club race, and finds one class by its prefix. Build and run it with `stet build demo/main.stet -o tmp/demo && tmp/demo`.

| Call | What it does |
|-|-|
| `append(edit buffer, value)` | Appends the value's key. It allocates only if the buffer has to grow |
| `encode(value)` | Returns the key in a new list, which is allocated once unless escapes make it grow |
| `decode<T>(key)` | Returns the value, with a new string or list for each one in it |
| `decode_first<T>(bytes)` | Returns the value whose key starts these bytes, and that key's size |

Decoding fails with a `Malformed`, which is `truncated`, `bad_escape`, `not_utf8`, `broken_rule`, `trailing_bytes` or `bad_tag`, and has the offset of the problem, counted from the key's start. `bad_tag` is for a byte that stands for no case, presence, boolean or list marker. If the key ends where such a byte is due, it's `truncated` there.

**A decoded list can dwarf its key, so limit the size of keys that come from outside** before you decode them. The package has no limit of its own. Each item takes its type's whole size in memory, however few bytes it took in the key. Two million `01` bytes and a `00` are a real key of `List<(RaceResult, RaceResult, RaceResult)?>`, and that 2 MB key takes about 120 MB to decode. Larger items take more.

## Describing your own fields

A key's type is its description. Use a record or a tuple. Fields count in the order in which they're written, and are ascending unless you say otherwise.

```stet
import club/regatta_keys { Descending, Sortable }

data Standing { series: Text, wins: u16, points: Int }
Standing is Sortable { wins as :descending }

fn main() {
  standing = Standing { series: "Spring", wins: 2, points: 11 }
  var buffer = List<u8>()
  regatta_keys.append(edit buffer, standing)

  // This tuple has the same key. `[..]` borrows the text, where the tuple would otherwise copy it.
  regatta_keys.append(edit buffer, (standing.series[..], Descending(u16(2)), 11))

  (first, size) = regatta_keys.decode_first<Standing>(buffer)
  second = regatta_keys.decode<Standing>(buffer[size..])
  Console.print("{first == second}")  // true
}
```

- A field can be an Int, i8 to i32, u8 to u64, an F64, an F32, a Decimal, a Duration, a Moment, a Bool, a Text, or a record, tuple, choice (a variant), optional or List of fields. Any of them can be a whole key. A Str or a `[T]` can be encoded, and is decoded as a Text or a `List<T>`. Other types, such as Maps, don't compile.
- A refined or distinct type has the key of the type beneath it, and a Box or a Frozen has that of what it holds. Decoding refuses a value that breaks its type's `where`. The distinct types that have no key are MonotonicTime, and those over a type that has none, such as a Char, an i128, an array or a Map. Nor has an index type.
- **Your `where` runs on whatever the bytes hold, and if it panics, so does decoding.** `Int where it.abs() < 100` overflows on eight zero bytes, which are the key of the lowest Int, while `-100 < it < 100` refuses them. If keys come from outside, put `claim never panics` on your function that decodes them, and `stet prove` won't pass such a rule. Or say `must not panic` at the top of your program, and `stet release` won't. With safe rules, such a program needs no claim, whatever fields it decodes.
- A type that contains itself has no keys, and nor has a choice of more than 256 cases. Encoding or decoding one doesn't compile.
- For a record with private fields, put `may read, build` in the braces of its line.
- A field that the line marks with `skip` isn't in the key, so two records that differ only there have one key. It's decoded as its default, which might break a `where` or a claim. So decoding a type doesn't compile if one of its rules names a skipped field or a value that holds one, or uses the whole record. That goes for one inside a choice, an optional or a list too. You can still encode it, and decode its keys as a tuple of the other fields.
- That check goes by a rule's words. A member of another value, as in `name.size` or `best.laps`, isn't the record's own field of that name. But any other doubt is refused, even if the rule is harmless, as when a skipped field's name appears in a string or as an argument's label, or the rule reads a kept field of a value that holds a skipped one.
- **A key doesn't say what type it has.** Only compare keys of one type, and decode them as that type. If you change a field's type, position or order, rewrite the keys that you've stored.

Going through a record's fields uses Stet's *parts*, which are still experimental. The bytes of a key don't depend on that.

## Boats that didn't finish

A choice sorts by its cases, in the order in which they're declared, and then by that case's values.

```stet
import club/regatta_keys { Descending, decode, encode }

type Outcome =
  | finished(laps: Descending<u8>, corrected_ms: u32)
  | did_not_finish
  | did_not_start
  | disqualified(rule: Text)

data Entry { outcome: Outcome, boat: Text }

fn main() {
  entries = [
    Entry { outcome: :disqualified("R10"), boat: "Gannet" },
    Entry { outcome: :finished(Descending(u8(3)), 2_405_000), boat: "Skua" },
    Entry { outcome: :did_not_finish, boat: "Puffin" },
    Entry { outcome: :finished(Descending(u8(4)), 3_120_000), boat: "Tern" },
  ]

  keys = entries.map(entry => encode(entry)).sorted()
  boats = keys.map(key => decode<Entry>(key).boat)
  Console.print(boats.join(" "))  // Tern Skua Puffin Gannet
}
```

- **Adding a case at the end keeps your stored keys valid. Reordering cases doesn't,** and nor does adding or removing an earlier one, since a key holds its case's position and not its name.
- To reverse all of one case's values, mark the case, as in `Score is Sortable { scored as :descending }`. It keeps its position.
- An absent value comes after every present one. **For "most laps first, absent last", use `Descending<u8>?`,** with the Descending inside the optional. `Descending<u8?>` puts absent first, and so does marking a `u8?` field `as :descending`.

## Ties in a series

A list sorts item by item, and comes before a longer one that starts with it. Here Tern and Skua both have 7 points.

```stet
import club/regatta_keys { decode, encode }

data Standing { points: Int, places: List<u16>, boat: Text }

// With each boat's best places first, whoever has more wins takes a tie, and then more seconds.
fn standing(boat: Str, places: [u16]) -> Standing {
  Standing { points: places.sum(), places: places.sorted(), boat }
}

fn main() {
  standings = [
    standing("Skua", [3, 1, 3]),
    standing("Tern", [4, 2, 1]),
    standing("Puffin", [2, 4, 2]),
  ]

  keys = standings.map(boat => encode(boat)).sorted()
  boats = keys.map(key => decode<Standing>(key).boat)
  Console.print(boats.join(" "))  // Tern Skua Puffin
}
```

## Handicap ratings

An F64 or an F32 sorts by its value, from minus infinity to infinity, and keeps every digit.

```stet
import club/regatta_keys { decode, encode }

type Rating = F64 where 0.5 <= it <= 2.0

data Boat { rating: Rating, name: Text }

fn main() {
  fleet = [
    Boat { rating: 1.025, name: "Tern" },
    Boat { rating: 1.0251, name: "Auk" },
    Boat { rating: 0.95, name: "Puffin" },
    Boat { rating: 1.025, name: "Skua" },
  ]

  keys = fleet.map(boat => encode(boat)).sorted()
  lines = keys.map(key => decode<Boat>(key)).map(boat => "{boat.name} {boat.rating}")
  Console.print(lines.join("; "))  // Puffin 0.95; Skua 1.025; Tern 1.025; Auk 1.0251
}
```

- **-0.0 has the key of 0.0, and is decoded as 0.0.** The two are equal, so the next field breaks their tie. Don't write a `where` that allows -0.0 and not 0.0, such as `1.0 / it < 0.0`, since it would refuse that key.
- **Every NaN has one key, which comes after infinity,** and so first in a descending field. It's decoded as a NaN. A range such as Rating's keeps NaNs out.
- Bytes that spell -0.0 or any other NaN aren't a key. They're `broken_rule` at the number's start, as is a number that breaks your `where`. A key that ends inside a number is `truncated` there.

## Times and decimals

A Duration, a Moment or a Decimal has the key of the Int that it counts in, and can go wherever an Int can. A shorter time, an earlier moment or a lower decimal comes first.

```stet
import club/regatta_keys { decode, encode }

type Rating = Decimal(3) where 0.5 <= it <= 2

data Finish { corrected: Duration, start: Moment, rating: Rating, boat: Text }

fn main() {
  start = Moment.from_seconds(1_798_887_600)
  finishes = [
    Finish { corrected: 52m, start, rating: 1.025, boat: "Tern" },
    Finish { corrected: 2405s, start, rating: 0.95, boat: "Skua" },
  ]

  keys = finishes.map(finish => encode(finish)).sorted()
  winner = decode<Finish>(keys[0])
  Console.print("{winner.boat} {winner.corrected} {winner.rating}")  // Skua 2405s 0.950
}
```

- **Changing a Decimal's places changes what its stored keys mean.** A key holds the count of smallest units, and not the places. So the key of 1.025 as a `Decimal(3)` decodes as 10.25 as a `Decimal(2)`, with no refusal. Rewrite the keys that you've stored.
- A count beyond plus or minus 2^60 is no Duration, and one beyond plus or minus 2^59 is no Moment. That's `broken_rule` at the number's start, and is never clamped. A key that ends inside one of the three is `truncated` there.

## The format

| Field | Bytes |
|-|-|
| Signed integer | Its type's 1, 2, 4 or 8 bytes, most significant first, with the sign bit flipped |
| Unsigned integer | The same, with nothing flipped |
| Float | Its 8 or 4 IEEE 754 bytes, most significant first. A positive number has its sign bit flipped, and a negative one has every bit inverted, so the F32 1.25 is `bf a0 00 00`, and -2.5 is `3f df ff ff`. Either zero is `80` and then zeros. A NaN is `ff f8` as an F64 or `ff c0` as an F32, and then zeros |
| Duration | Its microseconds, as an Int, so 52 minutes is `80 00 00 00 b9 f7 6c 00` |
| Moment | Its microseconds since the start of 1970 in UTC, as an Int, so 2027-01-02 at 11:00 UTC is `80 06 64 14 28 63 8c 00` |
| Decimal | Its count of its smallest units, as an Int, so 1.025 with three places is `80 00 00 00 00 00 04 01` |
| String | Its bytes, with `00` written as `01 01` and `01` as `01 02`, and then the terminator `00`. Text is UTF-8, so it sorts by code point |
| Boolean | `00` for false, and `01` for true |
| Optional | `00` and then the value, or `01` alone if it's absent |
| Choice | The case's position in one byte, from `00`, and then its values |
| List | `01` before each item, and `00` at the end. But a list of u8s is a string, even if they're refined, distinct, boxed or frozen. One of signed or descending bytes isn't |
| Descending field | Its ascending bytes, all inverted, including any terminator or marker. So the last case, an absent value and the longer list come first |
| Record or tuple | Its fields, one after another |

So a J70 that sailed 3 laps in 258 ms is `4a 37 30 00`, `7f ff ff ff ff ff ff fc`, `80 00 00 00 00 00 01 02`. The key of a tuple's first few fields is a prefix of just the keys that have those fields, which suits a range scan.

## Speed and memory

bench/archive.stet times five million invented results, alone and inside a record that adds a series, a race number and a boat's name. Run it with `stet build bench/archive.stet -o tmp/archive && tmp/archive`. These are its best times on one core of a Xeon with AVX-512, and in brackets with only AVX2.

| | Results | Records |
|-|-|-|
| `append` to one buffer | 50 ms (90) | 105 ms (250) |
| `decode_first` from it | 65 ms (65) | 145 ms (160) |
| `encode`, keeping every key | 95 ms (135) | 165 ms (350) |
| `decode` each of those | 65 ms (120) | 135 ms (310) |

That drops each value once it's been read. Keeping five million decoded results, as test/millions.stet does, takes about 0.2 s. A decoded string of under 32 bytes usually holds 32, since that's faster than fitting it. Strings that have `00` or `01` in them take a slower path, and so do lists of refined or distinct bytes.

test/millions.stet also appends and decodes five million results that each hold a choice, in about 0.4 s in all, five million that each hold a rating and its adjustment, in about 0.6 s, five million keys of a Decimal, a Moment and a Duration, in about 0.1 s, and a million standings of ten places, in about 0.1 s.

## What's proved, and what's tested

These are proved for every value of the types that they name, short of running out of memory. proved.stet states them about the real calls. **The proofs stop at those types.** Your own record or tuple goes through the same code, but nothing is proved about it unless you write a claim.
- **Ranking.** Keys put `RaceResult`s in order by class, then by most laps, then by lowest corrected time. Two different results never share a key, and `Descending` reverses the whole ranking.
- **A result's round trip.** It decodes to itself, whether it's alone or in a buffer with any bytes before and after it.
- **Each plain field.** The key of any integer, Bool, Text or `List<u8>` sorts as its value does, or the other way if it's descending, and decodes to that value. A borrowed string has the key of an owned one.
- **Types with rules.** A Text of 1 to 40 bytes and a distinct u32 each sort and decode in that way too. One sample record, with two u8s, a `where` about them and a skipped field, decodes to itself with that field at its default.
- **The hard cases together.** A `(Descending<Text>, List<u8>, Int)` sorts field by field and decodes to itself. That covers negative numbers, zero bytes, and a descending string that's a prefix of another.
- **Choices and optionals.** An Outcome like the one above, a choice with a descending case and a `u16?` each sort as this page says, in either direction, and decode to themselves. A boat that finished comes before one that didn't, whatever follows the outcomes in their keys.
- **Ties.** A `List<u16>` sorts item by item, in either direction. That a list decodes to itself is only tested, unless it's a `List<u8>`.
- **Ratings.** A lower F64 or F32 comes before a higher one, however close they are, or after it if they're descending. Equal numbers share a key, and so do NaNs, which count as highest. Each number decodes to an equal one, and a NaN to a NaN. An F32 that must be from 0.5 to 2 decodes to itself too, and an `(F64, u32)` with no NaN sorts field by field, even with zeros of both signs.
- **Times and decimals.** A shorter Duration, an earlier Moment or a lower `Decimal(3)` comes first, or last if it's descending, and decodes to itself. So does a `Decimal(3)` that must be from 0.5 to 2. The first three each have the key of their count as an Int.

The remaining proofs also use five sample types:

| Sample | What it holds |
|-|-|
| Wide tuple | Every type of integer, a Text and a `List<u8>` |
| Entry | Two results, and refined, distinct, descending and skipped fields |
| Season | A Bool, and lists of optional outcomes, of lists and of refined bytes |
| Handicap | A refined F32, an optional F32 and a list of F64s |
| Timing | A Duration, an optional Moment, a refined Decimal and a list of Decimals |

- **The format.** `encode` gives the bytes in [the format](#the-format), and `append` adds just those, leaving the buffer's earlier bytes alone. That's for a lone string and the five samples. That a list of refined bytes counts as a string is only tested.
- **Refusals.** `decode` and `decode_first` accept only real keys, and no bytes make either one panic or hang. That's for a `RaceResult`, a `(Descending<Text>, List<u8>, Int)` and the five samples. For the samples, it isn't proved that every real key is accepted.
- **Encoding ends.** It doesn't panic or hang for a `RaceResult`, a season, a handicap, a timing or a descending wide tuple. The other proofs about keys are for calls that return.

The proofs of the format and of refusals also cover a descending wide tuple, season, handicap or timing.

Only tested:
- The order and round trip of other tuples, records, refined and distinct types, and of a Box or a Frozen (tests/tuples.tests).
- The order and round trip of other choices, optionals and lists, and of ones that nest or have fields after them (tests/nesting.tests).
- The order and round trip of floats inside other types (tests/floats.tests).
- The order and round trip of Decimals with other places, and that times and decimals have an Int's key when they're refined, distinct or inside other types (tests/times.tests).
- That a list of refined, distinct, boxed or frozen u8s has the key of a string (tests/lists.tests).
- That nothing compiles for a type that contains itself or has over 256 cases, and that decoding doesn't if a rule can see a skipped field (test/refused_types.sh). That a member of another value isn't taken for such a field (type_checks.tests).
- The reason and offset of each refusal. For strings they're compared with a plain version, with the awkward bytes at every place in a block of 64.
- That appending allocates nothing if the key fits, and that `encode` allocates once (tests/memory.tests).
- That five million results encode and decode within two seconds in all, with or without a choice or a rating, and so do five million keys of times and a million standings, each in the best of three rounds (test/speed.sh). The timings above were measured by hand, and a slowdown that stays within that limit fails no test.
- That an outside program with a wide record, nested lists and floats can add this package and release (test/caller.sh).
- That one that says `must not panic` releases with no claims, with each kind of field alone and in a list (test/must_not_panic.sh).
- That its `claim never panics` or `must not panic` catches a `where` that can panic (test/panicking_rule.sh).
- That the examples on this page print what they say (test/readme.sh).

A `where` on one of your types is checked at run time, on each value that's decoded. A claim on your type isn't always: one that calls an ordinary method isn't checked, so a key could decode to a value that breaks it. `stet prove` and `stet release` reject a program in which that could happen, but `stet build` doesn't.

### Which processors that covers

A key with a string in it goes through vector code. That has one source, which never asks what processor it's on, and the compiler builds several versions of it. The proofs are about the source, so they hold for each version if the compiler is right. The tests in tests/ run it a lane at a time.

| Version | Is its machine code tested? |
|-|-|
| x86-64 with AVX-512 | Yes, if the machine that runs the tests has it |
| x86-64 with AVX2 | Yes, if that machine has AVX2, by a build with `--no-avx512` |
| Older x86-64 | Only if the tests are run on such a machine. test/vectors.stet has passed by hand, with AVX hidden by a debugger |
| arm64 | Only if the tests are run on such a machine, which they haven't been |
| JavaScript and Wasm | Only if you run `stet test --js` or `stet test --wasm` |

test/vectors.sh compares those builds with the plain version, and test/speed.sh times them. `stet test --scripts` runs both.
