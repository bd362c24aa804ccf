import codec
import regatta_keys { Descending, Sortable, decode, encode }

// Returns the bytes that a text such as "7f ff" spells.
pub fn hex(digits: Str) -> List<u8> {
  codec.from_hex(digits.replace(" ", "")) else panic("a test's hex is well formed")
}

// Checks that the keys of two values compare as the values do, or the other way if they're
// descending, and that they decode to the same values.
pub fn expect_same_order<T: Sortable + Owned + Ordered + Copy>(a: T, b: T) {
  expect (encode(a) < encode(b)) == (a < b)
  expect (encode(a) == encode(b)) == (a == b)
  expect decode<T>(encode(a)) == a

  expect (encode(Descending(a)) < encode(Descending(b))) == (a > b)
  expect (encode(Descending(a)) == encode(Descending(b))) == (a == b)
  expect decode<Descending<T>>(encode(Descending(a))).value == a
}
