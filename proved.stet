// Laws about whole calls. This file has no "pub module" line, so the package's users can't import
// it.
//
// Stet proves a generic function's claims for each type that it's called with. The sections are:
// 1. The types that stand for a caller's.
// 2. Safety, the format and refusals, for each type in `samples_keep_the_laws`.
// 3. Order, for each of `PlainFields`, and then for types that need their own rule or steps.
// 4. Round trips, in the same way.
//
// A new kind of field goes in one of the samples, or in a new one. It also goes in `PlainFields`,
// or else has laws of its own in sections 3 and 4.
import ./regatta_keys {
  Descending, Order, RaceResult, Sortable, append, decode, decode_first, encode,
}
import ./scheme

part proofs/order

// 1. The types that stand for a caller's.

pub type BoatName = Text where 1 <= it.size <= 40
pub type SailNumber = distinct u32
pub type Digit = u8 where it < 10
pub type Places = List<u16>
pub type Rating = F32 where 0.5 <= it <= 2.0
pub type Thousandths = Decimal(3)
pub type Factor = Decimal(3) where 0.5 <= it <= 2

pub type Outcome =
  | finished(laps: Descending<u8>, time: u32)
  | did_not_finish
  | did_not_start
  | disqualified(rule: Text)

pub type Score = scored(u8) | unscored

pub Score is Sortable { scored as :descending }

// A record that has both a rule and a skipped field.
pub data Races { first: u8, remark: Text = "", last: u8 } where first <= last

pub Races is Sortable { skip remark }

// Each of these sorts by its own `<`, and comes back as it went in.
pub type PlainFields =
  (Int, i32, i16, i8, u64, u32, u16, u8, Bool, SailNumber, Duration, Moment, Thousandths, Factor)

// The rest are the samples.

// The spec's hard cases: a descending string, zero bytes and a signed number.
pub type Row = (Descending<Text>, List<u8>, Int)

pub type StringsAndIntegers = (Text, List<u8>, Int, i32, i16, i8, u64, u32, u16, u8)

// Nested, refined, distinct and skipped fields.
pub data Entry {
  series: Text,
  race: u16,
  result: RaceResult,
  boat: BoatName,
  sail: SailNumber,
  crew: (Text, Descending<Text>),
  tag: List<u8>,
  penalty: i8,
  previous: RaceResult,
  remark: Text = "",
}

pub Entry is Sortable {
  series as :descending
  previous as :descending
  skip remark
}

// Booleans, choices, optionals and lists.
pub data Season { is_over: Bool, races: List<Outcome?>, discards: List<Places>, code: List<Digit> }

// Floats.
pub data Handicap { rating: Rating, previous: F32?, adjustments: List<F64> }

// Times and decimals.
pub data Timing { corrected: Duration, start: Moment?, factor: Factor, changes: List<Thousandths> }

// 2. Safety, the format and refusals.

pub fn samples_keep_the_laws(
  bytes: [u8],
  text: Text,
  string: List<u8>,
  boat: RaceResult,
  row: Row,
  wide: StringsAndIntegers,
  entry: Entry,
  season: Season,
  handicap: Handicap,
  timing: Timing,
) {
  keep_the_laws_in_both_orders(text, bytes)
  keep_the_laws_in_both_orders(string, bytes)
  keep_the_laws_in_both_orders(boat, bytes)
  keep_the_laws_in_both_orders(row, bytes)
  keep_the_laws_in_both_orders(wide, bytes)
  keep_the_laws_in_both_orders(entry, bytes)
  keep_the_laws_in_both_orders(season, bytes)
  keep_the_laws_in_both_orders(handicap, bytes)
  keep_the_laws_in_both_orders(timing, bytes)
}

fn keep_the_laws_in_both_orders<T: Sortable + Owned + Copy>(value: T, bytes: [u8]) {
  keep_the_laws(value, bytes)
  keep_the_laws(Descending(value), bytes)
}

fn keep_the_laws<T: Sortable + Owned>(value: T, bytes: [u8]) {
  var buffer = copy bytes
  is_safe_to_encode(value, edit buffer)
  is_safe_to_decode<T>(bytes)
  _ = is_in_the_format(value, bytes)
  _ = accepts_only_keys<T>(bytes)
}

// The other laws are about calls that return, and encoding always does.
fn is_safe_to_encode<T: Sortable>(value: T, edit out: List<u8>) {
  claim never panics
  claim terminates

  append(edit out, value)
  _ = encode(value)
}

// No bytes can crash or hang either way of decoding.
fn is_safe_to_decode<T: Sortable + Owned>(bytes: [u8]) {
  claim never panics
  claim terminates

  _ = decode<T>(bytes) catch _ {}
  _ = decode_first<T>(bytes) catch _ {}
}

// `encode` gives just the key that the format describes, and `append` adds it to what was there.
fn is_in_the_format<T: Sortable>(value: T, earlier: [u8]) -> (List<u8>, List<u8>) {
  claim result.0 == value.key(:ascending)
  claim result.1 == earlier + value.key(:ascending)

  var buffer = copy earlier
  append(edit buffer, value)
  (encode(value), buffer)
}

// Whatever is decoded encodes back to the bytes that it came from. So bytes that no value could
// have produced are refused, and a count that's out of range is never clamped to a time.
fn accepts_only_keys<T: Sortable + Owned>(bytes: [u8]) -> Bool {
  claim result

  is_whole_key = (encode(decode<T>(bytes)) == bytes) catch _ { true }
  (first, size) = decode_first<T>(bytes) catch _ { return is_whole_key }
  is_whole_key and encode(first) == bytes[..size]
}

// The format also gives some types the keys of others.

// The spec of a list asks the code whether its items are bytes, so this says that a u8 is one.
pub fn byte_lists_are_strings(bytes: List<u8>) -> List<u8> {
  claim result == scheme.string_field(bytes, :ascending)

  encode(bytes)
}

pub fn borrowed_strings_have_the_keys_of_owned_ones(text: Text, bytes: List<u8>) -> Bool {
  claim result

  encode((text[..], Descending(bytes[..]))) == encode((text, Descending(bytes)))
}

pub fn times_and_decimals_have_the_keys_of_their_counts(
  time: Duration,
  start: Moment,
  rating: Thousandths,
) -> Bool {
  claim result

  encode(time) == encode(time.micros())
    and encode(start) == encode(start.micros())
    and encode(rating) == encode(rating.units)
}

// 3. Order.

// True if the keys put `a` first just when it's ahead, and descending keys then put it last.
fn sorts_as<T: Sortable + Owned + Copy>(a: T, b: T, is_ahead: Bool) -> Bool {
  (encode(a) < encode(b)) == is_ahead
    and (encode(Descending(b)) < encode(Descending(a))) == is_ahead
}

pub fn plain_fields_sort(a: PlainFields, b: PlainFields) { sort_each_field(a, b) }

fn sort_each_field<R: record of Sortable + Owned + Ordered + Copy>(a: R, b: R) {
  for part in R { _ = sorts_by_value(a[part], b[part]) }
}

fn sorts_by_value<T: Sortable + Owned + Ordered + Copy>(a: T, b: T) -> Bool {
  claim result

  sorts_as(a, b, a < b)
}

pub fn texts_sort(a: Text, b: Text) -> Bool {
  claim result

  proof scheme.strings_keep_their_order(a, b)
  sorts_as(a, b, a < b)
}

pub fn refined_texts_sort(a: BoatName, b: BoatName) -> Bool {
  claim result

  proof scheme.strings_keep_their_order(a, b)
  sorts_as<BoatName>(a, b, a < b)
}

pub fn byte_lists_sort(a: List<u8>, b: List<u8>) -> Bool {
  claim result

  proof scheme.strings_keep_their_order(a, b)
  sorts_as(a, b, a < b)
}

// However close two numbers are, the lower comes first, and only equal ones share a key. A NaN
// comes after them all.

pub fn f64s_sort(a: F64, b: F64) -> Bool {
  claim result

  sorts_as(a, b, a < b or (b.is_nan() and not a.is_nan()))
}

pub fn f32s_sort(a: F32, b: F32) -> Bool {
  claim result

  sorts_as(a, b, a < b or (b.is_nan() and not a.is_nan()))
}

// The sign of a zero never puts one boat ahead of another.
pub fn equal_numbers_leave_the_order_to_the_next_field(a: (F64, u32), b: (F64, u32)) -> Bool {
  require not a.0.is_nan(), not b.0.is_nan()
  claim result

  sorts_as(a, b, a < b)
}

pub fn optionals_sort(a: u16?, b: u16?) -> Bool {
  claim result

  is_ahead = match (a, b) {
    (some(x), some(y)) => x < y
    (some(_), none) => true
    (none, _) => false
  }

  sorts_as(a, b, is_ahead)
}

pub fn a_descending_case_keeps_its_position(a: Score, b: Score) -> Bool {
  claim result

  is_ahead = match (a, b) {
    (:scored(x), :scored(y)) => x > y
    (:scored(_), :unscored) => true
    (:unscored, _) => false
  }

  sorts_as(a, b, is_ahead)
}

fn is_better(a: Outcome, b: Outcome) -> Bool {
  match (a, b) {
    (:finished(laps_a, time_a), :finished(laps_b, time_b)) =>
      laps_a.value > laps_b.value or (laps_a == laps_b and time_a < time_b)
    (:finished(_, _), _) => true
    (:did_not_finish, :did_not_start | :disqualified(_)) => true
    (:did_not_start, :disqualified(_)) => true
    (:disqualified(rule_a), :disqualified(rule_b)) => rule_a < rule_b
    else => false
  }
}

pub fn outcomes_are_ranked(a: Outcome, b: Outcome) -> Bool {
  claim result

  proof outcomes_keep_their_order(a, b, :ascending)
  proof outcomes_keep_their_order(b, a, :descending)
  sorts_as(a, b, is_better(a, b))
}

// However slowly a boat finished, and whatever follows in the keys, it beats one that didn't.
pub fn no_boat_gains_by_not_finishing(
  a: Outcome,
  b: Outcome,
  after_a: [u8],
  after_b: [u8],
) -> Bool {
  require a is :finished(_, _), b is not :finished(_, _)
  claim result

  encode(a) + after_a < encode(b) + after_b
}

pub fn places_break_ties(a: Places, b: Places) -> Bool {
  claim result

  proof places_keep_their_order(a, b)
  sorts_as(a, b, a < b)
}

pub fn rows_sort_field_by_field(a: Row, b: Row) -> Bool {
  claim result

  spec (last_a, last_b) = (Sortable.key(a.2, :ascending), Sortable.key(b.2, :ascending))
  spec (rest_a, rest_b) = (a.1.key(:ascending) + last_a, b.1.key(:ascending) + last_b)
  proof scheme.string_comes_first(a.0.value, b.0.value, rest_a, rest_b, :descending)
  proof scheme.string_comes_first(a.1, b.1, last_a, last_b, :ascending)
  is_ahead = if a.0 != b.0 {
    a.0.value > b.0.value
  } else if a.1 != b.1 {
    a.1 < b.1
  } else {
    a.2 < b.2
  }

  (encode(a) < encode(b)) == is_ahead
}

// The race officer's rule, in the spec's words.
fn ranks_before(a: RaceResult, b: RaceResult) -> Bool {
  if a.class != b.class { return a.class < b.class }
  if a.laps != b.laps { return a.laps > b.laps }
  a.corrected_ms < b.corrected_ms
}

pub fn results_are_ranked(a: RaceResult, b: RaceResult) -> Bool {
  claim result

  spec (laps_a, laps_b) = (Sortable.key(a.laps, :descending), Sortable.key(b.laps, :descending))
  spec (time_a, time_b) =
    (Sortable.key(a.corrected_ms, :ascending), Sortable.key(b.corrected_ms, :ascending))
  proof scheme.string_comes_first(a.class, b.class, laps_a + time_a, laps_b + time_b, :ascending)
  (encode(a) < encode(b)) == ranks_before(a, b)
}

// A store that's keyed by results never overwrites one with a different one.
pub fn results_never_share_a_key(a: RaceResult, b: RaceResult) -> Bool {
  claim result

  results_are_ranked(a, b) and results_are_ranked(b, a) and (encode(a) == encode(b)) == (a == b)
}

// A descending record reverses each of its fields, even one that's already descending.
pub fn descending_results_are_ranked_in_reverse(a: RaceResult, b: RaceResult) -> Bool {
  claim result

  spec (laps_a, laps_b) = (Sortable.key(a.laps, :ascending), Sortable.key(b.laps, :ascending))
  spec (time_a, time_b) =
    (Sortable.key(a.corrected_ms, :descending), Sortable.key(b.corrected_ms, :descending))
  proof scheme.string_comes_first(a.class, b.class, laps_a + time_a, laps_b + time_b, :descending)
  (encode(Descending(a)) < encode(Descending(b))) == ranks_before(b, a)
}

// 4. Round trips.

// Returns what a value's ascending and descending keys decode to.
fn round_trips<T: Sortable + Owned + Copy>(value: T) -> (T, T) {
  (decode<T>(encode(value)), decode<Descending<T>>(encode(Descending(value))).value)
}

fn survives<T: Sortable + Owned + Equal + Copy>(value: T) -> Bool {
  claim succeeds and result

  (up, down) = round_trips(value)
  up == value and down == value
}

pub fn plain_fields_survive(fields: PlainFields) { each_field_survives(fields) }

// These needed their own laws of order, but are like plain fields here.
pub fn other_fields_survive(fields: (Text, BoatName, List<u8>, Rating, u16?, Score, Outcome)) {
  each_field_survives(fields)
}

fn each_field_survives<R: record of Sortable + Owned + Equal + Copy>(fields: R) {
  for part in R { _ = survives(fields[part]) }
}

pub fn floats_survive(wide: F64, narrow: F32) {
  _ = float_survives(wide)
  _ = float_survives(narrow)
}

// No digit is lost, and a NaN is still a NaN.
fn float_survives<T: Sortable + Float + Ordered>(number: T) -> Bool {
  claim succeeds and result

  (up, down) = round_trips(number)
  if number.is_nan() { up.is_nan() and down.is_nan() } else { up == number and down == number }
}

pub fn only_a_skipped_field_is_lost(races: Races) -> Bool {
  claim succeeds and result

  decode<Races>(encode(races)) == Races { ..races, remark: "" }
}

pub fn row_survives(row: Row) -> Bool {
  claim succeeds and result

  key = encode(row)

  // Saying where each field is keeps this quick to prove.
  spec (first, second) = (row.0.value.key(:descending), row.1.key(:ascending))
  prove key == first + second + Sortable.key(row.2, :ascending)
  prove key.starts_with(first) and key[first.size..].starts_with(second)
  decoded = decode<Row>(key)
  prove decoded.0.value == row.0.value
  prove decoded.1 == row.1
  decoded == row
}

pub fn result_survives(boat: RaceResult) -> Bool {
  claim succeeds and result

  decode<RaceResult>(encode(boat)) == boat
}

// Appending leaves the earlier bytes alone, and the result reads back whatever comes after it.
pub fn result_survives_in_a_buffer(earlier: [u8], boat: RaceResult, later: [u8]) -> Bool {
  claim succeeds and result

  var buffer = copy earlier
  append(edit buffer, boat)
  buffer.extend(later)
  (decoded, size) = decode_first<RaceResult>(buffer[earlier.size..])
  buffer.starts_with(earlier) and decoded == boat and buffer[earlier.size + size..] == later
}
