// The format of a string field, stated plainly, and the proof that it keeps strings in order.
import ./fields { Order, Width }

// An integer's rank is how many values of its type are below it.
pub spec fn integer_field(rank: Int, width: Width, order: Order) -> [u8] {
  require 0 <= rank < pow256(width)

  big_endian_bytes(if order is :ascending { rank } else { pow256(width) - 1 - rank }, width)
}

pub spec fn string_field(string: [u8], order: Order) -> [u8] {
  escaped(string, order) + [stored(0, order)]
}

pub spec fn escaped(bytes: [u8], order: Order) -> [u8] {
  bytes.flat_map(byte => escaped_byte(byte, order))
}

spec fn escaped_byte(byte: u8, order: Order) -> [u8] {
  if byte >= 2 {
    [stored(byte, order)]
  } else {
    [stored(1, order), stored(u8.wrap(byte + 1), order)]
  }
}

// Inverts a byte if it's descending, which is also how a stored byte is read.
pub spec fn stored(byte: u8, order: Order) -> u8 {
  if order is :ascending { byte } else { u8.wrap(255 - byte) }
}

// Two different strings decide the order of their keys, whatever fields follow them.
pub proof fn strings_decide_the_order(
  a: [u8],
  b: [u8],
  after_a: [u8],
  after_b: [u8],
  order: Order,
) {
  require a.less(b)

  spec key_a = string_field(a, order) + after_a
  spec key_b = string_field(b, order) + after_b
  claim if order is :ascending { key_a.less(key_b) } else { key_b.less(key_a) }

  first_byte_comes_first(a, order)
  first_byte_comes_first(b, order)

  // If the strings start with the same byte, so do their keys, and the rest decides. Otherwise the
  // keys differ within their first two bytes.
  if a.size > 0 and a[0] == b[0] {
    strings_decide_the_order(a[1..], b[1..], after_a, after_b, order)
    spec size = escaped_byte(a[0], order).size
    prove key_a[size..] == string_field(a[1..], order) + after_a
    less_past(key_a, key_b, size)
  }
}

proof fn first_byte_comes_first(string: [u8], order: Order) {
  claim string_field(string, order)
    == if string.first() is some(byte) {
      escaped_byte(byte, order) + string_field(string[1..], order)
    } else {
      [stored(0, order)]
    }
}

pub proof fn escaped_join(a: [u8], b: [u8], order: Order) {
  claim escaped(a + b, order) == escaped(a, order) + escaped(b, order)
}

// Bytes that need no escape are stored one for one.
pub proof fn ordinary_bytes(bytes: [u8], written: [u8], order: Order) {
  require written.size == bytes.size
  require every k in 0..bytes.size { bytes[k] >= 2 and written[k] == stored(bytes[k], order) }
  claim escaped(bytes, order) == written
}
