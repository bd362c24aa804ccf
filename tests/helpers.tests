import codec
import regatta_keys { Descending, Sortable, append, decode, decode_first, encode }

// Returns the bytes that a text such as "7f ff" spells.
pub fn hex(digits: Str) -> List<u8> {
  codec.from_hex(digits.replace(" ", "")) else panic("a test's hex is well formed")
}

// Checks that the keys of two values compare as the values do, or the other way if they're
// descending, and that they decode to the same values.
pub fn expect_same_order<T: Sortable + Owned + Ordered + Copy>(a: T, b: T) {
  expect (encode(a) < encode(b)) == (a < b)
  expect (encode(a) == encode(b)) == (a == b)
  expect decode<T>(encode(a)) == a

  expect (encode(Descending(a)) < encode(Descending(b))) == (a > b)
  expect (encode(Descending(a)) == encode(Descending(b))) == (a == b)
  expect decode<Descending<T>>(encode(Descending(a))).value == a
}

// Checks each value against its key in hex, through all four calls, and that the keys are in order.
pub fn expect_sorted_keys<T: Sortable + Owned + Equal + Copy>(run: [(T, Str)]) {
  for (value, digits) in run {
    key = hex(digits)
    expect encode(value) == key
    expect decode<T>(key) == value
    expect decode_first<T>(key + [0x01, 0xff]) == (value, key.size)

    var buffer: List<u8> = [7]
    append(edit buffer, value)
    expect buffer == [7] + key
  }

  for i in 1..run.size { expect hex(run[i - 1].1) < hex(run[i].1) }
}

// Those that mean something as a tag or in a string, in either order, and some that aren't UTF-8.
const damaging_bytes: [u8] = [0x00, 0x01, 0x02, 0x03, 0x80, 0xc3, 0xfc, 0xfd, 0xfe, 0xff]

// Cuts a value's key short at each place, and drops, changes or adds a byte there. The work grows
// with the square of the key's size.
pub fn expect_damage_is_noticed<T: Sortable + Owned + Equal>(value: T) {
  key = encode(value)
  for at in 0..key.size {
    expect decode<T>(key[..at]) fails :truncated(start) and start <= at
    expect_refused_or_exact<T>(key[..at] + key[at + 1..])
    for byte in damaging_bytes {
      expect_refused_or_exact<T>(key[..at] + [byte] + key[at + 1..])
      expect_refused_or_exact<T>(key[..at] + [byte] + key[at..])
    }
  }
}

// Checks that both ways of decoding agree, and accept only the key of what they return.
fn expect_refused_or_exact<T: Sortable + Owned + Equal>(bytes: [u8]) {
  (other, size) = decode_first<T>(bytes) catch problem {
    expect decode<T>(bytes) fails refusal and refusal == problem
    return
  }

  expect encode(other) == bytes[..size]
  if size == bytes.size {
    expect decode<T>(bytes) == other
  } else {
    expect decode<T>(bytes) fails :trailing_bytes(at) and at == size
  }
}
