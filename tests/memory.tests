import regatta_keys { Descending, RaceResult, append, encode }
import sim

test "a key with no escapes takes one allocation, of its size rounded up to 16" {
  name = "a".repeat(each(0..=70))
  value = (Descending(name), i8(1), i16(2), i32(3), 4, u8(5), u16(6), u32(7), u64(8), name.bytes)
  size = encode(value).size
  expect sim.bytes_allocated(() => { _ = encode(value) }) == size.round_up(16)
}

test "appending allocates nothing if the key just fits" {
  value = (Descending(3), "a".repeat(each(0..=70)) + each("", "\u{0}"))
  var buffer = List<u8>()
  buffer.reserve_exact(encode(value).size)
  expect sim.bytes_allocated(() => append(edit buffer, value)) == 0
}

test "appending allocates nothing for a result or for bytes, however many blocks they take" {
  class = each("a", "å", "\u{0}", "a\u{1}").repeat(each(0, 31, 64, 200))
  result = RaceResult { class, laps: 3, corrected_ms: 258 }
  reversed = Descending(copy class.bytes)
  var buffer: List<u8> = [7]
  buffer.reserve_exact(encode((result, reversed)).size)
  expect sim.bytes_allocated(() => append(edit buffer, result)) == 0
  expect sim.bytes_allocated(() => append(edit buffer, reversed)) == 0
}

type Name = Text where it.size > 0
type Club = distinct Text
data Entry { boat: Name, club: Club, helm: Box<Text>, crew: Frozen<Text> }

test "appending allocates nothing for a string that's borrowed, or inside another type" {
  text = each("a", "\u{0}").repeat(each(1, 200))
  entry = Entry { boat: text, club: Club(text), helm: Box.of(text), crew: Frozen.of(text) }
  var buffer = List<u8>()
  buffer.reserve_exact(encode((entry, text, text, text)).size)
  expect sim.bytes_allocated(() => {
    append(edit buffer, entry)
    append(edit buffer, (text[..], Descending(text[..]), Descending(text.bytes)))
  }) == 0
}

type Flag = distinct u8
type Outcome = finished(List<u16>, Text?) | retired | flagged(List<Flag>, Bool)

fn outcomes(count: Size, byte: Ascii) -> List<Outcome?> {
  [
    some(:finished(List.filled(count, u16(1)), Text.of(List.filled(count, byte)))),
    some(:finished([], none)),
    some(:retired),
    some(:flagged(List.filled(count, Flag(byte)), true)),
    none,
  ]
}

test "a key of choices, optionals and lists takes one allocation if it has no escapes" {
  value = outcomes(each(0..=70), 'a')
  size = encode(value).size
  expect sim.bytes_allocated(() => { _ = encode(value) }) == size.round_up(16)
  expect sim.bytes_allocated(() => { _ = encode(value[..]) }) == size.round_up(16)
}

test "appending choices, optionals and lists allocates nothing if the key just fits" {
  value = outcomes(each(0, 1, 64, 200), each(0, 1, 97))
  var buffer = List<u8>()
  buffer.reserve_exact(2 * encode(value).size)
  expect sim.bytes_allocated(() => {
    append(edit buffer, value)
    append(edit buffer, Descending(value[..]))
  }) == 0
}

test "a key of floats takes one allocation, and none if it's appended and just fits" {
  value = List.filled(each(0..=16), (1.025, Descending(F32(-0.004)), Box.of(F64.nan())))
  size = encode(value).size
  expect sim.bytes_allocated(() => { _ = encode(value) }) == size.round_up(16)

  var buffer = List<u8>()
  buffer.reserve_exact(size)
  expect sim.bytes_allocated(() => append(edit buffer, value)) == 0
}

type Rating = Decimal(3)

test "a key of times and decimals takes one allocation, and none if it's appended and just fits" {
  value = List.filled(each(0..=16), (52m, Descending(Moment.epoch()), Rating.units(1025)))
  size = encode(value).size
  expect sim.bytes_allocated(() => { _ = encode(value) }) == size.round_up(16)

  var buffer = List<u8>()
  buffer.reserve_exact(size)
  expect sim.bytes_allocated(() => append(edit buffer, value)) == 0
}
