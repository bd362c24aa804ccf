// Laws about whole calls. This file has no "pub module" line, so the package's users can't import
// it.
import ./regatta_keys { Descending, RaceResult, Sortable, decode, decode_first, encode }

// No bytes can crash the decoder of results.
pub fn decode_result(key: [u8]) -> RaceResult {
  claim never panics

  decode<RaceResult>(key)
}

// An Int's key keeps its order, or reverses it if it's descending, and decodes to the same number.

pub fn ints_keep_their_order(a: Int, b: Int) -> Bool {
  claim result

  (encode(a) < encode(b)) == (a < b)
}

pub fn descending_ints_reverse_their_order(a: Int, b: Int) -> Bool {
  claim result

  (encode(Descending(a)) < encode(Descending(b))) == (a > b)
}

pub fn int_survives(n: Int) -> Bool {
  claim succeeds and result

  decode<Int>(encode(n)) == n
}

pub fn descending_int_survives(n: Int) -> Bool {
  claim succeeds and result

  decode<Descending<Int>>(encode(Descending(n))).value == n
}

// Stands for a caller's record, at which the claims in regatta_keys.stet have to be provable too.
pub data Entry {
  series: Text,
  race: u16,
  result: RaceResult,
  boat: BoatName,
  sail: SailNumber,
  crew: (Text, Descending<Text>),
  tag: List<u8>,
  penalty: i8,
  previous: RaceResult,
  remark: Text = "",
}

pub Entry is Sortable {
  series as :descending
  previous as :descending
  skip remark
}

pub type BoatName = Text where 1 <= it.size <= 40
pub type SailNumber = distinct u32

pub fn accepted_entry_is_a_key(bytes: [u8]) -> Bool {
  claim result

  accepts_only_keys<Entry>(bytes)
}

// True if whatever is decoded from these bytes encodes back to the bytes that it came from.
fn accepts_only_keys<T: Sortable + Owned>(bytes: [u8]) -> Bool {
  is_whole_key = (encode(decode<T>(bytes)) == bytes) catch _ { true }
  (first, size) = decode_first<T>(bytes) catch _ { return is_whole_key }
  is_whole_key and encode(first) == bytes[..size]
}
