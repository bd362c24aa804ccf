// Laws about whole calls. This file has no "pub module" line, so the package's users can't import
// it.
import ./regatta_keys { Descending, RaceResult, decode, encode }

// No bytes can crash the decoder of results.
pub fn decode_result(key: [u8]) -> RaceResult {
  claim never panics

  decode<RaceResult>(key)
}

// An Int's key keeps its order, or reverses it if it's descending, and decodes to the same number.

pub fn ints_keep_their_order(a: Int, b: Int) -> Bool {
  claim result

  (encode(a) < encode(b)) == (a < b)
}

pub fn descending_ints_reverse_their_order(a: Int, b: Int) -> Bool {
  claim result

  (encode(Descending(a)) < encode(Descending(b))) == (a > b)
}

pub fn int_survives(n: Int) -> Bool {
  claim succeeds and result

  decode<Int>(encode(n)) == n
}

pub fn descending_int_survives(n: Int) -> Bool {
  claim succeeds and result

  decode<Descending<Int>>(encode(Descending(n))).value == n
}
