// Laws about whole calls. This file has no "pub module" line, so the package's users can't import
// it.
import ./regatta_keys { Descending, RaceResult, Sortable, append, decode, decode_first, encode }
import ./scheme

// No bytes can crash the decoder of results.
pub fn decode_result(key: [u8]) -> RaceResult {
  claim never panics

  decode<RaceResult>(key)
}

// The race officer's rule, in the spec's words.
fn ranks_before(a: RaceResult, b: RaceResult) -> Bool {
  if a.class != b.class { return a.class < b.class }
  if a.laps != b.laps { return a.laps > b.laps }
  a.corrected_ms < b.corrected_ms
}

pub fn results_are_ranked(a: RaceResult, b: RaceResult) -> Bool {
  claim result

  spec (laps_a, laps_b) = (a.laps.key(:descending), b.laps.key(:descending))
  spec (time_a, time_b) = (a.corrected_ms.key(:ascending), b.corrected_ms.key(:ascending))
  proof scheme.string_comes_first(a.class, b.class, laps_a + time_a, laps_b + time_b, :ascending)
  proof scheme.same_size_comes_first(laps_a, laps_b, time_a, time_b)
  (encode(a) < encode(b)) == ranks_before(a, b)
}

// A store that's keyed by results never overwrites one with a different one.
pub fn results_never_share_a_key(a: RaceResult, b: RaceResult) -> Bool {
  claim result

  results_are_ranked(a, b) and results_are_ranked(b, a) and (encode(a) == encode(b)) == (a == b)
}

pub fn result_survives(boat: RaceResult) -> Bool {
  claim succeeds and result

  decode<RaceResult>(encode(boat)) == boat
}

// Appending leaves the earlier bytes alone, and the result reads back whatever comes after it.
pub fn result_survives_in_a_buffer(earlier: [u8], boat: RaceResult, later: [u8]) -> Bool {
  claim succeeds and result

  var buffer = copy earlier
  append(edit buffer, boat)
  buffer.extend(later)
  (decoded, size) = decode_first<RaceResult>(buffer[earlier.size..])
  buffer.starts_with(earlier) and decoded == boat and buffer[earlier.size + size..] == later
}

pub fn accepted_result_is_a_key(bytes: [u8]) -> Bool {
  claim result

  accepts_only_keys<RaceResult>(bytes)
}

// The key of each type of field sorts as its values do, or the other way if it's descending, and
// decodes to the same value.

fn keeps_order<T: Sortable + Owned + Ordered + Copy>(a: T, b: T) -> Bool {
  (encode(a) < encode(b)) == (a < b) and (encode(Descending(a)) < encode(Descending(b))) == (a > b)
}

fn survives<T: Sortable + Owned + Equal + Copy>(value: T) -> Bool {
  decode<T>(encode(value)) == value
    and decode<Descending<T>>(encode(Descending(value))).value == value
}

pub fn ints_sort_and_survive(a: Int, b: Int) -> Bool {
  claim succeeds and result

  keeps_order(a, b) and survives(a)
}

pub fn i32s_sort_and_survive(a: i32, b: i32) -> Bool {
  claim succeeds and result

  keeps_order(a, b) and survives(a)
}

pub fn i16s_sort_and_survive(a: i16, b: i16) -> Bool {
  claim succeeds and result

  keeps_order(a, b) and survives(a)
}

pub fn i8s_sort_and_survive(a: i8, b: i8) -> Bool {
  claim succeeds and result

  keeps_order(a, b) and survives(a)
}

pub fn u64s_sort_and_survive(a: u64, b: u64) -> Bool {
  claim succeeds and result

  keeps_order(a, b) and survives(a)
}

pub fn u32s_sort_and_survive(a: u32, b: u32) -> Bool {
  claim succeeds and result

  keeps_order(a, b) and survives(a)
}

pub fn u16s_sort_and_survive(a: u16, b: u16) -> Bool {
  claim succeeds and result

  keeps_order(a, b) and survives(a)
}

pub fn u8s_sort_and_survive(a: u8, b: u8) -> Bool {
  claim succeeds and result

  keeps_order(a, b) and survives(a)
}

pub fn texts_sort_and_survive(a: Text, b: Text) -> Bool {
  claim succeeds and result

  proof scheme.strings_keep_their_order(a, b)
  keeps_order(a, b) and survives(a)
}

pub fn byte_lists_sort_and_survive(a: List<u8>, b: List<u8>) -> Bool {
  claim succeeds and result

  proof scheme.strings_keep_their_order(a, b)
  keeps_order(a, b) and survives(a)
}

// Stands for a caller's record, at which the claims in regatta_keys.stet have to be provable too.
pub data Entry {
  series: Text,
  race: u16,
  result: RaceResult,
  boat: BoatName,
  sail: SailNumber,
  crew: (Text, Descending<Text>),
  tag: List<u8>,
  penalty: i8,
  previous: RaceResult,
  remark: Text = "",
}

pub Entry is Sortable {
  series as :descending
  previous as :descending
  skip remark
}

pub type BoatName = Text where 1 <= it.size <= 40
pub type SailNumber = distinct u32

pub fn accepted_entry_is_a_key(bytes: [u8]) -> Bool {
  claim result

  accepts_only_keys<Entry>(bytes)
}

// True if whatever is decoded from these bytes encodes back to the bytes that it came from.
fn accepts_only_keys<T: Sortable + Owned>(bytes: [u8]) -> Bool {
  is_whole_key = (encode(decode<T>(bytes)) == bytes) catch _ { true }
  (first, size) = decode_first<T>(bytes) catch _ { return is_whole_key }
  is_whole_key and encode(first) == bytes[..size]
}
