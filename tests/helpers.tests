import codec
import regatta_keys { Descending, Sortable, append, decode, decode_first, encode }

// Returns the bytes that a text such as "7f ff" spells.
pub fn hex(digits: Str) -> List<u8> {
  codec.from_hex(digits.replace(" ", "")) else panic("a test's hex is well formed")
}

// Checks that the keys of two values compare as the values do, or the other way if they're
// descending, and that they decode to the same values.
pub fn expect_same_order<T: Sortable + Owned + Ordered + Copy>(a: T, b: T) {
  expect (encode(a) < encode(b)) == (a < b)
  expect (encode(a) == encode(b)) == (a == b)
  expect decode<T>(encode(a)) == a

  expect (encode(Descending(a)) < encode(Descending(b))) == (a > b)
  expect (encode(Descending(a)) == encode(Descending(b))) == (a == b)
  expect decode<Descending<T>>(encode(Descending(a))).value == a
}

// Checks each value against its key in hex, through all four calls, and that the keys are in order.
pub fn expect_sorted_keys<T: Sortable + Owned + Equal + Copy>(run: [(T, Str)]) {
  for (value, digits) in run {
    key = hex(digits)
    expect encode(value) == key
    expect decode<T>(key) == value
    expect decode_first<T>(key + [0x01, 0xff]) == (value, key.size)

    var buffer: List<u8> = [7]
    append(edit buffer, value)
    expect buffer == [7] + key
  }

  for i in 1..run.size { expect hex(run[i - 1].1) < hex(run[i].1) }
}
