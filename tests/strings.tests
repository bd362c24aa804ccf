import regatta_keys { Descending, append, decode, encode }
import ./helpers { expect_same_order, hex }
import ./plain

// The bytes that the format treats specially, their inverses and their neighbors.
const awkward: [u8] = [0x00, 0x01, 0x02, 0x03, 0xfd, 0xfe, 0xff]

// Returns every string of up to that many awkward bytes.
fn awkward_strings(max_size: Int) -> List<List<u8>> {
  if max_size == 0 { return [[]] }
  var strings: List<List<u8>> = [[]]
  for shorter in awkward_strings(max_size - 1) {
    for byte in awkward { strings.push(shorter + [byte]) }
  }

  strings
}

fn expect_plain_key(string: List<u8>) {
  key = plain.key(string)
  expect encode(string) == key
  expect decode<List<u8>>(key) == string
  expect encode(Descending(string)) == plain.inverted(key)
  expect decode<Descending<List<u8>>>(plain.inverted(key)).value == string
}

fn expect_plain_verdict(bytes: [u8]) {
  expected = plain.string_of(bytes)
  expect (some(decode<List<u8>>(bytes)) catch _ { none }) == expected
  expect (some(decode<Descending<List<u8>>>(plain.inverted(bytes)).value) catch _ { none })
    == expected
}

test "the format, worked by hand" {
  expect encode("") == hex("00")
  expect encode("J70") == hex("4a 37 30 00")
  expect encode(hex("00 01 02 ff")) == hex("01 01 01 02 02 ff 00")
  expect encode(Descending("")) == hex("ff")
  expect encode(Descending(hex("41 00"))) == hex("be fe fe ff")
}

test "texts keep their order" (a: Text, b: Text) { expect_same_order(a, b) }
test "bytes keep their order" (a: List<u8>, b: List<u8>) { expect_same_order(a, b) }

test "a descending string comes after any that it's a prefix of" (a: Text, more: Text, n: Int) {
  if more.is_empty() { return }
  expect encode((Descending(a + more), n)) < encode((Descending(a), Int.min_value()))
}

test "the next field never changes the order of two strings" {
  var tuples = List<(List<u8>, u8)>()
  for string in awkward_strings(3) {
    for next in awkward { tuples.push((string, next)) }
  }

  // If each key is below the next, then every pair of them is in order.
  tuples.sort()
  for i in 1..tuples.size {
    expect encode(tuples[i - 1]) < encode(tuples[i])
    expect encode(Descending(tuples[i - 1])) > encode(Descending(tuples[i]))
  }
}

test "keys match the plain version" (string: List<u8>) { expect_plain_key(string) }

// The code takes up to 64 bytes at a time, so these try every place in a block, and just past it.
test "keys match the plain version, wherever the awkward bytes fall" {
  before = List.filled(each(0..=66), u8('a'))
  after = List.filled(each(0, 1, 8), u8('z'))
  for middle in awkward_strings(2) { expect_plain_key(before + middle + after) }
}

test "just the keys of strings are accepted, wherever the awkward bytes fall" {
  before = List.filled(each(0..=66), u8('a'))
  for end in awkward_strings(3) { expect_plain_verdict(before + end) }
}

test "just the keys of strings are accepted" (bytes: List<u8>) {
  expect_plain_verdict(bytes)
  expect_plain_verdict(bytes + [0])
}

test "keys match the plain version at every length, with few escapes or many" {
  size = each(0..=130)
  for gap in [1, 2, 63, 1000] {
    expect_plain_key(List.filled_by(size, i => u8(if i % gap == gap - 1 { i % 2 } else { i + 2 })))
  }
}

test "a long string of every byte survives" {
  expect_plain_key(List.filled_by(100_000, i => u8.wrap(i * 7)))
}

test "a borrowed string has the same key as an owned one" (text: Text, bytes: List<u8>) {
  expect encode((text[..], Descending(bytes[..]))) == encode((text, Descending(bytes)))
  expect encode(text.bytes) == encode(text)
}

test "appending a string leaves the earlier bytes alone" (earlier: List<u8>, string: List<u8>) {
  var buffer = copy earlier
  append(edit buffer, string)
  expect buffer == earlier + plain.key(string)
}

test "a refusal says what's wrong, and where" {
  expect decode<(u8, Text)>(hex("07")) fails :truncated(1)
  expect decode<(u8, Text)>(hex("07 41 42")) fails :truncated(1)
  expect decode<(u8, Text)>(hex("07 41 01")) fails :truncated(1)
  expect decode<(u8, Text)>(hex("07 41 01 00")) fails :bad_escape(2)
  expect decode<(u8, Text)>(hex("07 41 01 03 00")) fails :bad_escape(2)
  expect decode<(u8, Text)>(hex("07 41 c3 00")) fails :not_utf8(1)
  expect decode<(u8, Text)>(hex("07 41 00 00")) fails :trailing_bytes(3)
  expect decode<Descending<Text>>(hex("be 00")) fails :truncated(0)
}
