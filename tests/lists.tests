import regatta_keys { Descending, Sortable, decode, encode }
import ./helpers { expect_same_order, expect_sorted_keys, hex }

test "boats that are level on points are ranked by their places" {
  expect_sorted_keys<(u16, List<u16>)>([
    ((7, []), "00 07 00"),
    ((7, [1, 2]), "00 07 01 00 01 01 00 02 00"),
    ((7, [1, 2, 4]), "00 07 01 00 01 01 00 02 01 00 04 00"),
    ((7, [1, 3, 3]), "00 07 01 00 01 01 00 03 01 00 03 00"),
  ])
}

test "a descending list comes after any longer one that starts with it" {
  expect_sorted_keys<(Descending<List<Text>>, u8)>([
    ((Descending { value: ["a", ""] }, 0), "fe 9e ff fe ff ff 00"),
    ((Descending { value: ["a"] }, 255), "fe 9e ff ff ff"),
    ((Descending { value: ["\u{0}"] }, 0), "fe fe fe ff ff 00"),
    ((Descending { value: [""] }, 0), "fe ff ff 00"),
    ((Descending { value: [] }, 0), "ff 00"),
  ])
}

test "lists keep their order" (a: (List<List<Bool>>, u8), b: (List<List<Bool>>, u8)) {
  expect_same_order(a, b)
}

type Digit = u8 where it < 10
type Flag = distinct u8
data Mark { number: u8 }

test "a list of unsigned bytes is a string, even if they're refined or distinct" {
  key = "01 01 01 02 02 00"
  expect_sorted_keys<List<u8>>([([0, 1, 2], key)])
  expect_sorted_keys<List<Digit>>([([0, 1, 2], key)])
  expect_sorted_keys<List<Flag>>([([0, 1, 2], key)])
}

test "any list of wrapped bytes has the key of the bytes, in either order" (bytes: List<u8>) {
  key = encode((bytes, Descending(bytes), bytes))
  flags = bytes.map(byte => Flag(byte))
  value = (flags, Descending(flags), flags.map(flag => Box.of(Frozen.of(flag))))
  expect encode(value) == key
  expect decode<(List<Flag>, Descending<List<Flag>>, List<Box<Frozen<Flag>>>)>(key) == value
}

test "a list of anything else that takes one byte is an ordinary list" {
  expect_sorted_keys<List<i8>>([([0, 1], "01 80 01 81 00")])
  expect_sorted_keys<List<Bool>>([([false, true], "01 00 01 01 00")])
  expect_sorted_keys<List<Mark>>([([Mark { number: 0 }], "01 00 00")])
  expect_sorted_keys<List<Descending<u8>>>([
    ([Descending(u8(0)), Descending(u8(1))], "01 ff 01 fe 00"),
  ])
}

test "a list of bytes that are optional, or reversed twice, is an ordinary list" {
  expect_sorted_keys<List<u8?>>([([some(0), none], "01 00 00 01 01 00")])
  expect_sorted_keys<List<Descending<Descending<u8>>>>([
    ([Descending(Descending(u8(0))), Descending(Descending(u8(1)))], "01 00 01 01 00"),
  ])
}

type Low = Flag where u8(it) < 10

test "a descending list of bytes that are both distinct and refined is a string" {
  expect_sorted_keys<Descending<List<Low>>>([
    (Descending { value: [0, 1, 9] }, "fe fe fe fd f6 ff"),
  ])

  expect decode<Descending<List<Low>>>(hex("fe fe fe fd f5 ff")) fails :broken_rule(4)
}

test "a borrowed list has the key of an owned one" (texts: List<Text>, digits: List<Digit>) {
  expect encode((texts[..], Descending(digits[..]))) == encode((texts, Descending(digits)))
  expect encode(texts.map(text => text[..])) == encode(texts)
}

data Fleet { divisions: List<Fleet> = [] }
Fleet is Sortable { skip divisions }

test "items whose keys are empty are still counted" {
  expect_sorted_keys<List<Fleet>>([([], "00"), ([Fleet {}, Fleet {}], "01 01 00")])
}

type Place = u16 where it >= 1

test "a damaged list's refusal says what's wrong, and where" {
  expect decode<List<u16>>([]) fails :truncated(0)
  expect decode<List<u16>>(hex("01 00 01 02")) fails :bad_tag(3)
  expect decode<List<u16>>(hex("01 00 01")) fails :truncated(3)
  expect decode<List<u16>>(hex("01 00")) fails :truncated(1)
  expect decode<List<u16>>(hex("00 00")) fails :trailing_bytes(1)
  expect decode<List<Place>>(hex("01 00 01 01 00 00 00")) fails :broken_rule(4)
  expect decode<Descending<List<u16>>>(hex("fe ff fe 00")) fails :bad_tag(3)
  expect decode<List<Text>>(hex("01 00 01 41 01 03 00 00")) fails :bad_escape(4)
  expect decode<List<Text>>(hex("01 00 01 c3 00 00")) fails :not_utf8(3)
}

type Late = u8 where it != 1

test "a byte that breaks its rule is refused where it's stored, counting escapes" {
  expect decode<List<Digit>>(hex("01 02 0a 00")) fails :broken_rule(2)
  expect decode<(u8, List<Late>)>(hex("07 01 01 05 01 02 01 02 00")) fails :broken_rule(4)
  expect decode<(u8, Descending<List<Digit>>)>(hex("07 fe fd fd f5 ff")) fails :broken_rule(4)
  expect decode<List<Digit>>(encode(List.filled(100, u8(0)) + [10])) fails :broken_rule(200)
}

test "a refused byte's offset is the size of all that's before it" (
  name: Text,
  before: List<Digit>,
  after: List<u8>,
) {
  bytes = before.map(digit => u8(digit)) + [10] + after
  offset = encode((name, before)).size - 1  // That leaves out the terminator.
  expect decode<(Text, List<Digit>)>(encode((name, bytes))) fails :broken_rule(offset)
  expect decode<(Text, Descending<List<Digit>>)>(
    encode((name, Descending(bytes)))
  ) fails :broken_rule(offset)
}

test "a list of refined bytes has to be a string before its rule is tested" {
  expect decode<(u8, List<Digit>)>(hex("07 05 0a")) fails :truncated(1)
  expect decode<(u8, List<Digit>)>(hex("07 0a 01 03 00")) fails :bad_escape(2)
}

data Page<T> { items: List<T>, last: T? }
Page<T: Sortable> is Sortable { items as :descending }

fn round_trip<T: Sortable + Owned>(items: [T]) -> List<T> { decode<List<T>>(encode(items)) }

test "generic code needs nothing but Sortable to put its items in a list" {
  expect encode(Page<u8> { items: [1], last: none }) == hex("fe fd ff 01")
  expect encode(Page<i8> { items: [1], last: none }) == hex("fe 7e ff 01")
  expect round_trip([u16(1), 2]) == [1, 2]
}
