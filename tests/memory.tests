import regatta_keys { Descending, RaceResult, Sortable, append, encode }
import sim

// Appends a key to a buffer that has just the room for it, both empty and after another byte.
fn expect_free_append<T: Sortable>(value: T) {
  for earlier in 0..=1 {
    var buffer = List.filled(earlier, u8(7))
    buffer.reserve_exact(encode(value).size)
    expect sim.bytes_allocated(() => append(edit buffer, value)) == 0
  }
}

// For a key with no escapes. The allocation is of its size, rounded up to 16.
fn expect_one_allocation<T: Sortable>(value: T) {
  size = encode(value).size
  expect sim.bytes_allocated(() => { _ = encode(value) }) == size.round_up(16)
}

test "a key with no escapes takes one allocation" {
  name = "a".repeat(each(0..=70))
  value = (Descending(name), i8(1), i16(2), i32(3), 4, u8(5), u16(6), u32(7), u64(8), name.bytes)
  expect_one_allocation(value)
}

test "appending allocates nothing if the key just fits" {
  expect_free_append((Descending(3), "a".repeat(each(0..=70)) + each("", "\u{0}")))
}

test "appending allocates nothing for a result or for bytes, however many blocks they take" {
  class = each("a", "å", "\u{0}", "a\u{1}").repeat(each(0, 31, 64, 200))
  expect_free_append(RaceResult { class, laps: 3, corrected_ms: 258 })
  expect_free_append(Descending(copy class.bytes))
}

type Name = Text where it.size > 0
type Club = distinct Text
data Entry { boat: Name, club: Club, helm: Box<Text>, crew: Frozen<Text> }

test "appending allocates nothing for a string that's borrowed, or inside another type" {
  text = each("a", "\u{0}").repeat(each(1, 200))
  entry = Entry { boat: text, club: Club(text), helm: Box.of(text), crew: Frozen.of(text) }
  expect_free_append(entry)
  expect_free_append((text[..], Descending(text[..]), Descending(text.bytes)))
}

type Flag = distinct u8
type Outcome = finished(List<u16>, Text?) | retired | flagged(List<Flag>, Bool)

fn outcomes(count: Size, byte: Ascii) -> List<Outcome?> {
  [
    some(:finished(List.filled(count, u16(1)), Text.of(List.filled(count, byte)))),
    some(:finished([], none)),
    some(:retired),
    some(:flagged(List.filled(count, Flag(byte)), true)),
    none,
  ]
}

test "a key of choices, optionals and lists takes one allocation if it has no escapes" {
  value = outcomes(each(0..=70), 'a')
  expect_one_allocation(value)
  expect_one_allocation(value[..])
}

test "appending choices, optionals and lists allocates nothing if the key just fits" {
  value = outcomes(each(0, 1, 64, 200), each(0, 1, 97))
  expect_free_append(value)
  expect_free_append(Descending(value[..]))
}

test "a key of floats takes one allocation, and none if it's appended and just fits" {
  value = List.filled(each(0..=16), (1.025, Descending(F32(-0.004)), Box.of(F64.nan())))
  expect_one_allocation(value)
  expect_free_append(value)
}

type Rating = Decimal(3)

test "a key of times and decimals takes one allocation, and none if it's appended and just fits" {
  value = List.filled(each(0..=16), (52m, Descending(Moment.epoch()), Rating.units(1025)))
  expect_one_allocation(value)
  expect_free_append(value)
}

test "a tuple of borrows copies nothing" {
  text = "a".repeat(200)
  list = outcomes(64, 'a')
  expect sim.bytes_allocated(() => {
    _ = (text[..], Descending(text[..]), Descending(text.bytes), Descending(list[..]))
  }) == 0
}
