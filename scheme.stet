// The format of each kind of field, stated plainly, and the proofs that it keeps values in order.
import ./fields { Order, Width }

// An integer's rank is how many values of its type are below it.
pub spec fn integer_field(rank: Int, width: Width, order: Order) -> [u8] {
  require 0 <= rank < pow256(width)

  big_endian_bytes(if order is :ascending { rank } else { pow256(width) - 1 - rank }, width)
}

// Takes a float's IEEE 754 bits. Those of -0.0 are the sign bit alone, and it has the field of 0.0.
pub spec fn float_field(bits: Int, width: Width, order: Order) -> [u8] {
  require 0 <= bits < pow256(width)

  sign_bit = pow256(width) / 2
  rank = if bits > sign_bit {
    pow256(width) - 1 - bits
  } else if bits == sign_bit {
    sign_bit
  } else {
    sign_bit + bits
  }

  integer_field(rank, width, order)
}

pub spec fn tag_field(tag: u8, order: Order) -> [u8] { [stored(tag, order)] }

pub spec fn string_field(string: [u8], order: Order) -> [u8] {
  escaped(string, order) + [stored(0, order)]
}

pub spec fn escaped(bytes: [u8], order: Order) -> [u8] {
  bytes.flat_map(byte => escaped_byte(byte, order))
}

spec fn escaped_byte(byte: u8, order: Order) -> [u8] {
  if byte >= 2 {
    [stored(byte, order)]
  } else {
    [stored(1, order), stored(u8.wrap(byte + 1), order)]
  }
}

// Inverts a byte if it's descending, which is also how a stored byte is read.
pub spec fn stored(byte: u8, order: Order) -> u8 {
  if order is :ascending { byte } else { u8.wrap(255 - byte) }
}

// Integers' fields compare as their ranks do, or the other way if they're descending.
pub proof fn integers_keep_their_order(a: Int, b: Int, width: Width, order: Order) {
  require 0 <= a < pow256(width), 0 <= b < pow256(width)

  about integer_field(a, width, order), integer_field(b, width, order)

  claim integer_field(a, width, order).less(integer_field(b, width, order))
    == if order is :ascending { a < b } else { b < a }
  claim (integer_field(a, width, order) == integer_field(b, width, order)) == (a == b)

  big_endian_order(integer_field(a, width, order), integer_field(b, width, order))
}

// Inverting a number's bits gives the rank that it has from the top.
pub proof fn inverting_counts_down(bits: u64, width: Width) {
  claim (bits ^ u64.max_value()) % pow256(width) == pow256(width) - 1 - bits % pow256(width) by {
    cases width
  }
}

// Two different strings decide the order of their keys, whatever fields follow them.
pub proof fn strings_decide_the_order(
  a: [u8],
  b: [u8],
  after_a: [u8],
  after_b: [u8],
  order: Order,
) {
  require a.less(b)

  spec key_a = string_field(a, order) + after_a
  spec key_b = string_field(b, order) + after_b
  claim if order is :ascending { key_a.less(key_b) } else { key_b.less(key_a) }

  first_byte_comes_first(a, order)
  first_byte_comes_first(b, order)

  // If the strings start with the same byte, so do their keys, and the rest decides. Otherwise the
  // keys differ within their first two bytes.
  if a.size > 0 and a[0] == b[0] {
    strings_decide_the_order(a[1..], b[1..], after_a, after_b, order)
    spec size = escaped_byte(a[0], order).size
    prove key_a[size..] == string_field(a[1..], order) + after_a
    less_past(key_a, key_b, size)
  }
}

// The same, for any two strings that end their keys.
pub proof fn strings_keep_their_order(a: [u8], b: [u8]) {
  claim string_field(a, :ascending).less(string_field(b, :ascending)) == a.less(b)
  claim string_field(b, :descending).less(string_field(a, :descending)) == a.less(b)

  if a.less(b) {
    strings_decide_the_order(a, b, [], [], :ascending)
    strings_decide_the_order(a, b, [], [], :descending)
  } else if b.less(a) {
    strings_decide_the_order(b, a, [], [], :ascending)
    strings_decide_the_order(b, a, [], [], :descending)
  }
}

// Keys that start with a string compare by that, and by what follows it only if it's a tie.
pub proof fn string_comes_first(a: [u8], b: [u8], after_a: [u8], after_b: [u8], order: Order) {
  claim (string_field(a, order) + after_a).less(string_field(b, order) + after_b)
    == if a == b { after_a.less(after_b) } else { a.less(b) == (order is :ascending) }

  // Whichever string is less, it decides.
  if a.less(b) {
    strings_decide_the_order(a, b, after_a, after_b, order)
  } else if b.less(a) {
    strings_decide_the_order(b, a, after_b, after_a, order)
  }
}

proof fn first_byte_comes_first(string: [u8], order: Order) {
  claim string_field(string, order)
    == if string.first() is some(byte) {
      escaped_byte(byte, order) + string_field(string[1..], order)
    } else {
      [stored(0, order)]
    }
}

pub proof fn one_more_byte(bytes: [u8], at: Int, order: Order) {
  require 0 <= at < bytes.size
  claim escaped(bytes[..at + 1], order)
    == escaped(bytes[..at], order) + escaped_byte(bytes[at], order)
}

// Bytes that need no escape are stored one for one.
pub proof fn ordinary_bytes(bytes: [u8], written: [u8], order: Order) {
  require written.size == bytes.size
  require every k in 0..bytes.size { bytes[k] >= 2 and written[k] == stored(bytes[k], order) }
  claim escaped(bytes, order) == written
}

// No string's field is a prefix of another's.
proof fn only_one_field_fits(a: [u8], b: [u8], bytes: [u8], order: Order) {
  require bytes.starts_with(string_field(a, order)), bytes.starts_with(string_field(b, order))
  claim a == b

  spec after_a = bytes[string_field(a, order).size..]
  spec after_b = bytes[string_field(b, order).size..]
  if a.less(b) { strings_decide_the_order(a, b, after_a, after_b, order) }
  if b.less(a) { strings_decide_the_order(b, a, after_b, after_a, order) }
}

// The rest of this file is for the proofs of the readers.

// True if these bytes start with the field of some string.
pub spec fn starts_with_field(bytes: [u8], order: Order) -> Bool {
  if bytes.size == 0 { return false }
  match stored(bytes[0], order) {
    0 => true
    1 => bytes.size >= 2
      and 1 <= stored(bytes[1], order) <= 2
      and starts_with_field(bytes[2..], order)
    else => starts_with_field(bytes[1..], order)
  }
}

// Bytes start with the field of at most one string, and `starts_with_field` is true if they do.
pub proof fn fields_are_recognized(bytes: [u8], order: Order) {
  claim every a: List<u8> {
    if bytes.starts_with(string_field(a, order)) { starts_with_field(bytes, order) }
  }

  claim every a: List<u8> {
    every b: List<u8> {
      if bytes.starts_with(string_field(a, order)) and bytes.starts_with(string_field(b, order)) {
        a == b
      }
    }
  } by {
    only_one_field_fits(a, b, bytes, order)
  }
}

proof fn is_field_after(string: [u8], rest: [u8], order: Order) {
  claim starts_with_field(escaped(string, order) + rest, order) == starts_with_field(rest, order)

  if string.first() is some(byte) {
    is_field_after(string[1..], rest, order)
    prove (escaped(string, order) + rest)[escaped_byte(byte, order).size..]
      == escaped(string[1..], order) + rest
  }
}

// What a reader has passed over, once it has this much of a string and perhaps half of an escape.
pub spec fn partly_escaped(string: [u8], is_after_escape: Bool, order: Order) -> [u8] {
  if is_after_escape { escaped(string, order) + [stored(1, order)] } else { escaped(string, order) }
}

// What the byte at `at` means to a reader that has got there from `start`.
pub proof fn next_byte(
  input: [u8],
  start: Int,
  at: Int,
  string: [u8],
  is_after_escape: Bool,
  order: Order,
) {
  require 0 <= start <= at <= input.size
  require input[start..at] == partly_escaped(string, is_after_escape, order)

  spec is_field = starts_with_field(input[start..], order)
  claim if at == input.size {
    not is_field
  } else {
    byte = stored(input[at], order)
    if is_after_escape {
      if 1 <= byte <= 2 {
        input[start..at + 1] == escaped(string + [u8(byte - 1)], order)
      } else {
        not is_field
      }
    } else if byte == 0 {
      is_field and input[start..at + 1] == string_field(string, order)
    } else if byte == 1 {
      input[start..at + 1] == partly_escaped(string, true, order)
    } else {
      input[start..at + 1] == escaped(string + [byte], order)
    }
  }

  spec end = at - Int(is_after_escape)
  is_field_after(string, input[end..], order)
}
