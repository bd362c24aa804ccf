// Fields that are marked `skip`, and the rules around them. test/refused_types.sh has the types
// whose decoding mustn't compile. This file isn't in tests/, which can't import type_checks.stet.
import type_parts { Rule }
import ./regatta_keys { Descending, RaceResult, Sortable, decode, encode }
import ./type_checks { Summary }
import ./tests/helpers { hex }

// Few enough values that fields often tie.
type Small = i8 where -1 <= it <= 1

data Boat { heat: Small, remark: Text = "no remark", points: Small }

Boat is Sortable {
  points as :descending
  skip remark
}

test "a skipped field has no say in a key, and is decoded as its default" (boat: Boat) {
  expect encode(boat) == encode((boat.heat, Descending(boat.points)))
  expect encode(boat) == encode(Boat { ..boat, remark: boat.remark + "!" })
  expect decode<Boat>(encode(boat)) == Boat { ..boat, remark: "no remark" }
}

data Heat { first: Small, last: Small, last_remark: Text = "", boat: Boat } where first <= last
Heat is Sortable { skip last_remark }

test "a rule that can't see a skipped field refuses no key of a value" (heat: Heat) {
  expect decode<Heat>(encode(heat))
    == Heat { ..heat, last_remark: "", boat: Boat { ..heat.boat, remark: "no remark" } }
  expect decode<Heat>(encode((i8(1), i8(0), heat.boat))) fails :broken_rule(0)
}

data Class { name: Text, size: Int = 0 } where name.size > 0
Class is Sortable { skip size }

data Record { best: RaceResult, laps: Int = 0 } where best.laps > 0
Record is Sortable { skip laps }

test "a rule can use another value's member that has a skipped field's name" {
  expect encode(Class { name: "J70", size: 7 }) == hex("4a 37 30 00")
  expect decode<Class>(hex("4a 37 30 00")) == Class { name: "J70", size: 0 }
  expect decode<Class>(hex("00")) fails :broken_rule(0)

  best = RaceResult { class: "J70", laps: 3, corrected_ms: 258 }
  expect decode<Record>(encode(Record { best, laps: 9 })) == Record { best, laps: 0 }
  expect decode<Record>(encode(RaceResult { ..best, laps: 0 })) fails :broken_rule(0)
}

type Crew { aboard: u8, berths: u8 = 2 }
  claim @aboard > 0

Crew is Sortable {
  may read, build
  skip berths
}

test "a claim that can't see a skipped field is tested as a key is decoded" {
  expect decode<Crew>(encode(Crew { aboard: 5, berths: 6 })) == Crew { aboard: 5, berths: 2 }
  expect decode<Crew>(hex("00")) fails :broken_rule(0)
}

data Distance { sailed: u8, planned: u8 = 3 }
Distance is Sortable { skip planned }

type Attempt = retired | finished(Distance)
data Series { heat: u8, attempts: List<Attempt?> } where heat > 0

test "a skipped field deep in a type gets its default, if no rule can see it" {
  series = Series { heat: 1, attempts: [some(:finished(Distance { sailed: 4, planned: 9 }))] }
  expect decode<Series>(encode(series))
    == Series { heat: 1, attempts: [some(:finished(Distance { sailed: 4 }))] }
}

data Laps { sailed: u8, planned: u8 = 3 } where sailed <= planned
Laps is Sortable { skip planned }

// test/refused_types.sh checks that decoding it as a Laps doesn't compile.
test "a record whose rule reads a skipped field can still be encoded, and read as its other fields" {
  expect decode<u8>(encode(Laps { sailed: 3, planned: 9 })) == 3
  expect decode<u8>(encode(Laps { sailed: 4, planned: 9 })) == 4
}

data Named { name: Text, size: Int = 0 } where name != "size"
Named is Sortable { skip size }

// Nor does decoding this compile, though its rule is harmless.
test "a record whose rule has a skipped field's name in a string can still be encoded" {
  expect encode(Named { name: "J70", size: 7 }) == hex("4a 37 30 00")
}

// Rules are made up from terms, for a record that has `name`, `best` and `places` in its key and
// skips `size`. Each term says whether it really uses that field.
table Term          | source: Str              | uses_size: Bool {
  literal           | `1.5`                    | false
  longer_name       | `max_size`               | false
  member            | `name.size`              | false
  deep_member       | `best.class.size`        | false
  member_of_call    | `name.trim().size`       | false
  member_of_item    | `places[0].size`         | false
  member_of_slice   | `places[1..].size`       | false
  member_of_part    | `best.0.size`            | false
  member_in_chain   | `places.first()?.size`   | false
  member_below      | "name\n  .size"          | false
  member_in_claim   | `@name.size`             | false
  member_named_it   | `best.it`                | false
  member_in_range   | `places[..name.size]`    | false
  field_in_key      | `@name`                  | false
  field             | `size`                   | true
  field_in_claim    | `@size`                  | true
  field_with_member | `size.abs()`             | true
  argument          | `name.first_bytes(size)` | true
  range_start       | `places[size..]`         | true
  range_end         | `places[..size]`         | true
  closed_range_end  | `places[1..=size]`       | true
  range_in_claim    | `@places[..@size]`       | true
  spread            | `Fleet { ..size }`       | true
  interpolation     | `"{name}.{size}"`        | true
  through_self      | `self.size`              | true
  through_it        | `it.size`                | true
  through_method    | `@name().size`           | true
  through_generic   | `@name<u8>().size`       | true
}

table Joint        | source: Str {
  sum              | " + "
  tight_sum        | "+"
  range            | ".."
  comparison       | " <= "
  tight_comparison | "<="
  tight_shift      | "<<"
  next_line        | "\n  and "
}

test "a rule is refused just if one of its terms uses a skipped field" (
  first: Term,
  rest: List<(Joint, Term)>,
) {
  var source = Text(first.source), uses_size = first.uses_size
  expect is_refused(source) == uses_size
  for (joint, term) in rest {
    source += joint.source + term.source
    uses_size = uses_size or term.uses_size
    expect is_refused(source) == uses_size
  }
}

test "that holds for every pair of terms" {
  (a, b) = (each(Term.all), each(Term.all))
  expect is_refused(a.source + each(Joint.all).source + b.source) == (a.uses_size or b.uses_size)
}

fn is_refused(source: Str) -> Bool {
  rule = Rule { message: none, source, range: none }
  kept = [("name", Summary {}), ("best", Summary {}), ("places", Summary {})]
  _ = Summary.of_fields("T", kept, ["size"], [rule]).checked_for_decoding() catch _ { return true }
  false
}
