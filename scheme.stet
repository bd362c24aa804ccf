// The format of a string field, stated plainly, and the proof that it keeps strings in order.
import ./fields { Order }

pub spec fn string_field(string: [u8], order: Order) -> [u8] {
  claim result.size >= 1

  if string.size == 0 { return [stored(0, order)] }
  escaped(string[0], order) + string_field(string[1..], order)
}

spec fn escaped(byte: u8, order: Order) -> [u8] {
  if byte >= 2 {
    [stored(byte, order)]
  } else {
    [stored(1, order), stored(u8.wrap(byte + 1), order)]
  }
}

spec fn stored(byte: u8, order: Order) -> u8 {
  if order is :ascending { byte } else { u8.wrap(255 - byte) }
}

// Two different strings decide the order of their keys, whatever fields follow them.
pub proof fn strings_decide_the_order(
  a: [u8],
  b: [u8],
  after_a: [u8],
  after_b: [u8],
  order: Order,
) {
  require a.less(b)

  spec key_a = string_field(a, order) + after_a
  spec key_b = string_field(b, order) + after_b
  claim if order is :ascending { key_a.less(key_b) } else { key_b.less(key_a) }

  // If the strings start with the same byte, so do their keys, and the rest decides. Otherwise the
  // keys differ within their first two bytes.
  if a.size > 0 and a[0] == b[0] {
    strings_decide_the_order(a[1..], b[1..], after_a, after_b, order)
    spec size = escaped(a[0], order).size
    prove key_a[size..] == string_field(a[1..], order) + after_a
    less_past(key_a, key_b, size)
  }
}
