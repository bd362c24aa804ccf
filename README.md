# regatta_keys

This package turns a tuple or a record into a byte string, called its key. Keys sort in the same order as their tuples do, so any store or sort can rank regatta results just by comparing bytes, and a key can be decoded to its tuple again. Five million results take about 0.1 s each way, on one core.

## Ranking a race

Add the package to your project with `stet add PATH/TO/THIS/FOLDER club/regatta_keys`. A `RaceResult` sorts by class, then by most laps, then by lowest corrected time. This program puts each boat's name after its result, and sorts the keys.

```stet
import club/regatta_keys { RaceResult, decode, encode }

fn main() {
  finishes = [
    (RaceResult { class: "ILCA", laps: 3, corrected_ms: 2_405_000 }, "Skua"),
    (RaceResult { class: "ILCA", laps: 4, corrected_ms: 3_120_000 }, "Tern"),
    (RaceResult { class: "ILCA", laps: 4, corrected_ms: 3_087_000 }, "Petrel"),
  ]

  keys = finishes.map(finish => encode(finish)).sorted()
  boats = keys.map(key => decode<(RaceResult, Text)>(key).1)
  Console.print(boats.join(" "))  // Petrel Tern Skua
}
```

Times are whole milliseconds. Classes sort by their bytes, so "ILCA 10" comes before "ILCA 4".

**A RaceResult takes any Int for its laps and its time, so a time of -1 wins** against every real time with the same class and laps. Don't use one for a boat that has no time. Give that boat a case of its own, as the next example does.

demo/main.stet ranks a club race, and finds one class by its prefix. Run it with `stet build demo/main.stet -o tmp/demo && tmp/demo`.

| Call | What it does |
|-|-|
| `append(edit buffer, value)` | Appends the value's key. It allocates only if the buffer has to grow |
| `encode(value)` | Returns the key in a new list, which is allocated once unless escapes make it grow |
| `decode<T>(key)` | Returns the value, with a new string or list for each one in it |
| `decode_first<T>(bytes)` | Returns the value whose key starts these bytes, and that key's size |

## Describing your own fields

A key's type describes its fields. They count in the order in which they're written, and are ascending unless you mark them `as :descending` or wrap them in `Descending`.

```stet
import club/regatta_keys { Descending, Sortable, append, decode, decode_first, encode }

type Rating = Decimal(3) where 0.5 <= it <= 2

type Outcome =
  | finished(laps: Descending<u8>, corrected: Duration)
  | did_not_finish
  | disqualified(rule: Text)

data Entry { outcome: Outcome, rating: Rating, boat: Text }
Entry is Sortable { rating as :descending }

fn main() {
  entries = [
    Entry { outcome: :disqualified("R10"), rating: 1.1, boat: "Gannet" },
    Entry { outcome: :finished(Descending(u8(3)), 2405s), rating: 0.95, boat: "Skua" },
    Entry { outcome: :did_not_finish, rating: 1.1, boat: "Puffin" },
    Entry { outcome: :finished(Descending(u8(4)), 52m), rating: 1.025, boat: "Tern" },
  ]

  keys = entries.map(entry => encode(entry)).sorted()
  Console.print(keys.map(key => decode<Entry>(key).boat).join(" "))  // Tern Skua Puffin Gannet

  // Keys can share a buffer. This tuple has the same key as the record, and `[..]` borrows the
  // text, where the tuple would otherwise copy it.
  tern = entries[3]
  var buffer = List<u8>()
  append(edit buffer, tern)
  append(edit buffer, (tern.outcome, Descending(tern.rating), tern.boat[..]))
  (first, size) = decode_first<Entry>(buffer)
  Console.print("{first == decode<Entry>(buffer[size..])}")  // true
}
```

Each of these can be a field, or a whole key.

| Type | How it sorts |
|-|-|
| Int, i8 to i32, u8 to u64, Decimal | The lower number comes first |
| F64, F32 | The lower number comes first, from minus infinity to infinity, and no digit is lost |
| Duration, Moment | The shorter time or the earlier moment comes first |
| Bool | False comes first |
| Text, Str | It sorts by code point. A Str is decoded as a Text |
| List, `[T]` | It sorts item by item, and comes before a longer list that starts with it. So a sorted list of places breaks a tie in a series. A `[T]` is decoded as a `List<T>` |
| Optional | An absent value comes after every present one |
| Choice (a variant) | It sorts by its cases, in the order in which they're declared, and then by that case's values. Marking a case, as in `Score is Sortable { scored as :descending }`, reverses its values and keeps its position |
| Record, tuple | It sorts field by field. For a record with private fields, put `may read, build` in the braces of its line |
| Refined or distinct type, Box, Frozen | It has the key of the type beneath it. Decoding refuses a value that breaks its type's `where` |

## Warnings and limits

### Stored keys
- **A key doesn't say what type it has.** Only compare keys of one type, and decode them as that type. If you change a field's type, position or order, rewrite the keys that you've stored.
- **Changing a Decimal's places changes what its stored keys mean.** The key of 1.025 as a `Decimal(3)` decodes as 10.25 as a `Decimal(2)`, with no refusal.
- **Adding a case at the end of a choice keeps your stored keys valid. Reordering cases doesn't,** and nor does adding or removing an earlier one, since a key holds its case's position and not its name.

### Keys from outside
- **A decoded list can dwarf its key, so limit the size of keys that come from outside** before you decode them. The package has no limit of its own. Each item takes its type's whole size in memory, however few bytes it took in the key. Two million `01` bytes and a `00` are a real key of `List<(RaceResult, RaceResult, RaceResult)?>`, and that 2 MB key takes about 120 MB to decode. Larger items take more.
- **Your `where` runs on whatever the bytes hold, and if it panics, so does decoding.** `Int where it.abs() < 100` overflows on eight zero bytes, which are the key of the lowest Int, while `-100 < it < 100` refuses them. If keys come from outside, put `claim never panics` on your function that decodes them, and `stet prove` won't pass such a rule. Or say `must not panic` at the top of your program, and `stet release` won't. With safe rules, such a program needs no claim, whatever fields it decodes.
- A `where` is checked on each value that's decoded, but a claim on your type isn't always. One that calls an ordinary method isn't checked, so a key could decode to a value that breaks it. `stet prove` and `stet release` reject a program in which that could happen, but `stet build` doesn't.

### Absent values, zeros and NaNs
- **For "most laps first, absent last", use `Descending<u8>?`,** with the Descending inside the optional. `Descending<u8?>` puts absent first, and so does marking a `u8?` field `as :descending`.
- **-0.0 has the key of 0.0, and is decoded as 0.0.** The two are equal, so the next field breaks their tie. Don't write a `where` that allows -0.0 and not 0.0, such as `1.0 / it < 0.0`, since it would refuse that key.
- **Every NaN has one key, which comes after infinity,** and so first in a descending field. It's decoded as a NaN. A range such as `F64 where 0.5 <= it <= 2.0` keeps NaNs out.

### Skipped fields
- A field that you mark, as in `Boat is Sortable { skip remark }`, isn't in the key, so two records that differ only there have one key. It's decoded as its default, which might break a `where` or a claim. So decoding a type doesn't compile if one of its rules names a skipped field or a value that holds one, or uses the whole record. That goes for one inside a choice, an optional or a list too. You can still encode it, and decode its keys as a tuple of the other fields.
- That check goes by a rule's words. A member of another value, as in `name.size` or `best.laps`, isn't the record's own field of that name. But any other doubt is refused, even if the rule is harmless, as when a skipped field's name appears in a string or as an argument's label, or the rule reads a kept field of a value that holds a skipped one.

### Building
- Types that aren't listed above don't compile, such as a Map, a Char, an i128, an array, a MonotonicTime, an index type, or a distinct type over one of those. Nor does a type that contains itself, or a choice of more than 256 cases.
- **Choices that are nested four deep can take half a minute to build,** or longer. That was with four cases at each level, which each held the next. `stet build --dev` stays quick.
- Going through a record's fields uses Stet's *parts*, which are still experimental. The bytes of a key don't depend on that.

## The format

| Field | Bytes |
|-|-|
| Signed integer | Its type's 1, 2, 4 or 8 bytes, most significant first, with the sign bit flipped |
| Unsigned integer | The same, with nothing flipped |
| Float | Its 8 or 4 IEEE 754 bytes, most significant first. A positive number has its sign bit flipped, and a negative one has every bit inverted, so the F32 1.25 is `bf a0 00 00`, and -2.5 is `3f df ff ff`. Either zero is `80` and then zeros. A NaN is `ff f8` as an F64 or `ff c0` as an F32, and then zeros |
| Duration | Its microseconds, as an Int, so 52 minutes is `80 00 00 00 b9 f7 6c 00` |
| Moment | Its microseconds since the start of 1970 in UTC, as an Int, so 2027-01-02 at 11:00 UTC is `80 06 64 14 28 63 8c 00` |
| Decimal | Its count of its smallest units, as an Int, so 1.025 with three places is `80 00 00 00 00 00 04 01` |
| String | Its bytes, with `00` written as `01 01` and `01` as `01 02`, and then the terminator `00`. Text is UTF-8 |
| Boolean | `00` for false, and `01` for true |
| Optional | `00` and then the value, or `01` alone if it's absent |
| Choice | The case's position in one byte, from `00`, and then its values |
| List | `01` before each item, and `00` at the end. But a list of u8s is a string, even if they're refined, distinct, boxed or frozen. One of signed or descending bytes isn't |
| Descending field | Its ascending bytes, all inverted, including any terminator or marker. So the last case, an absent value and the longer list come first |
| Record or tuple | Its fields, one after another |

So a J70 that sailed 3 laps in 258 ms is `4a 37 30 00`, `7f ff ff ff ff ff ff fc`, `80 00 00 00 00 00 01 02`. The key of a tuple's first few fields is a prefix of just the keys that have those fields, which suits a range scan.

Decoding refuses any other bytes with a `Malformed`, which has a reason and an offset from the key's start.

| Reason | What's at that offset |
|-|-|
| `truncated` | A number or a string that the key ends inside, or the key's end where a tag is due |
| `bad_tag` | A byte that stands for no case, presence, boolean or list marker |
| `bad_escape` | An `01` in a string that isn't followed by `01` or `02` |
| `not_utf8` | A Text that isn't UTF-8 |
| `broken_rule` | A value that breaks its type's `where`, a float that spells -0.0 or a NaN other than the one above, or a count beyond plus or minus 2^60 for a Duration or 2^59 for a Moment. A count is never clamped |
| `trailing_bytes` | More bytes after the key, which `decode_first` allows |

## Speed and memory

bench/archive.stet times five million invented results, alone and inside a record that adds a series, a race number and a boat's name. Run it with `stet build bench/archive.stet -o tmp/archive && tmp/archive`. These are its best times on one core of a Xeon with AVX-512, and in brackets with only AVX2.

| | Results | Records |
|-|-|-|
| `append` to one buffer | 50 ms (90) | 105 ms (250) |
| `decode_first` from it | 65 ms (65) | 145 ms (160) |
| `encode`, keeping every key | 95 ms (135) | 165 ms (350) |
| `decode` each of those | 65 ms (120) | 135 ms (310) |

That drops each value once it's been read. Keeping five million decoded results, as test/millions.stet does, takes about 0.2 s. A decoded string of under 32 bytes usually holds 32, since that's faster than fitting it. Strings that have `00` or `01` in them take a slower path, and so do lists of refined or distinct bytes.

test/millions.stet also takes five million keys there and back with a choice in each (about 0.4 s), with two floats in each (0.6 s), and with just a Decimal, a Moment and a Duration (0.1 s). A million standings of ten places take about 0.1 s.

## What's proved, and what's only tested

proved.stet states these rules about the real calls. Each is proved for every value of the types that it names, short of running out of memory. **The proofs stop at those types.** Your own record or tuple goes through the same code, but nothing is proved about it unless you write a claim.

- **Results are ranked correctly.** Keys put `RaceResult`s in order by class, then by most laps, then by lowest corrected time, and `Descending` reverses that. Two different results never share a key. A result decodes to itself, alone or in a buffer with any bytes around it.
- **Single fields sort as this page says, and decode to themselves,** in either direction. That's proved for each type of integer and float, Bool, Text, `List<u8>`, `u16?`, Duration, Moment and `Decimal(3)`, and for a few sample choices, refined types and distinct types. A float decodes to an equal one, and a NaN to a NaN. For a `List<u16>`, just the order is proved.
- **The next field doesn't upset the order in the hard cases.** A `(Descending<Text>, List<u8>, Int)` sorts field by field and decodes to itself, which covers negative numbers, zero bytes, and a descending string that's a prefix of another. An `(F64, u32)` with no NaN sorts field by field, even with zeros of both signs. In a sample choice, a boat that finished comes before one that didn't, whatever follows.
- **Keys are in the format, only real keys are accepted, and no call panics or hangs.** `append` also leaves the buffer's earlier bytes alone. That's proved in either direction for a `RaceResult`, a Text, a `List<u8>`, and sample tuples and records that between them hold integers, floats, times, decimals, booleans, choices, optionals, lists, and refined, distinct and skipped fields. For those samples, it isn't proved that every real key is accepted. For other types, the proofs are about calls that return.
- **Some types have the keys of others.** A borrowed string has the key of an owned one, and a Duration, a Moment or a `Decimal(3)` has that of its count.
- **Only a skipped field is lost.** That's proved for one sample record, which has a `where` about its other fields.

The rest is only tested.
- Tests check the order and round trip of other records, tuples, choices, optionals, lists, Decimals and refined or distinct types, of a Box or a Frozen, and of fields that nest. The round trip of a list is only tested unless it's a `List<u8>`, and so is the rule that a list of wrapped u8s is a string.
- Tests check the reason and offset of each refusal, that appending allocates nothing if the key fits, and that `encode` allocates once.
- Scripts check which types don't compile, and that the examples on this page print what they say. They also check that an outside program can add this package and release, even if it says `must not panic`, and that a `where` that can panic is then caught.
- A script checks that each load in test/millions.stet takes at most two seconds, in the best of three rounds. The timings above were measured by hand, and a slowdown that stays within that limit fails no test.

### Which processors that covers

A key with a string in it goes through vector code. That has one source, which never asks what processor it's on, and the compiler builds several versions of it. The proofs are about the source, so they hold for each version if the compiler is right. The tests in tests/ run it a lane at a time.

| Version | Is its machine code tested? |
|-|-|
| x86-64 with AVX-512 | Yes, if the machine that runs the tests has it |
| x86-64 with AVX2 | Yes, if that machine has AVX2, by a build with `--no-avx512` |
| Older x86-64 | Only if the tests are run on such a machine. test/vectors.stet has passed by hand, with AVX hidden by a debugger |
| arm64 | Only if the tests are run on such a machine, which they haven't been |
| JavaScript and Wasm | Only if you run `stet test --js` or `stet test --wasm` |

test/vectors.sh compares those builds with the plain version, and test/speed.sh times them. `stet test --scripts` runs both.
