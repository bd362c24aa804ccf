// Laws about whole calls. This file has no "pub module" line, so the package's users can't import
// it.
import ./regatta_keys {
  Descending, Order, RaceResult, Sortable, append, decode, decode_first, encode,
}
import ./scheme

// A tuple that has the spec's hard cases: a descending string, zero bytes and a signed number.
pub type Row = (Descending<Text>, List<u8>, Int)

pub type EveryField = (Text, List<u8>, Int, i32, i16, i8, u64, u32, u16, u8)

// Stands for a caller's record, with nested, refined, distinct and skipped fields.
pub data Entry {
  series: Text,
  race: u16,
  result: RaceResult,
  boat: BoatName,
  sail: SailNumber,
  crew: (Text, Descending<Text>),
  tag: List<u8>,
  penalty: i8,
  previous: RaceResult,
  remark: Text = "",
}

pub Entry is Sortable {
  series as :descending
  previous as :descending
  skip remark
}

pub type BoatName = Text where 1 <= it.size <= 40
pub type SailNumber = distinct u32

// No bytes can crash the decoder of results.
pub fn decode_result(key: [u8]) -> RaceResult {
  claim never panics

  decode<RaceResult>(key)
}

// Nor can they crash or hang either way of decoding, with any integer or string in either order.
pub fn any_bytes_are_safe_to_decode(bytes: [u8]) {
  claim never panics
  claim terminates

  decode_both_ways<RaceResult>(bytes)
  decode_both_ways<Row>(bytes)
  decode_both_ways<Entry>(bytes)
  decode_both_ways<EveryField>(bytes)
  decode_both_ways<Descending<EveryField>>(bytes)
}

fn decode_both_ways<T: Sortable + Owned>(bytes: [u8]) {
  _ = decode<T>(bytes) catch _ {}
  _ = decode_first<T>(bytes) catch _ {}
}

// The laws below are about calls that return, and encoding always does.
pub fn any_value_is_safe_to_encode(
  boat: RaceResult,
  fields: Descending<EveryField>,
  edit out: List<u8>,
) {
  claim never panics
  claim terminates

  append(edit out, boat)
  append(edit out, fields)
  _ = encode(boat)
  _ = encode(fields)
}

// `encode` gives just the key that the format describes, and `append` adds it to what was there.
pub fn keys_are_in_the_format(
  earlier: [u8],
  text: Text,
  bytes: List<u8>,
  entry: Entry,
  fields: EveryField,
) {
  _ = write_both_ways(earlier, text)
  _ = write_both_ways(earlier, bytes)
  _ = write_both_ways(earlier, entry)
  _ = write_both_ways(earlier, fields)
  _ = write_both_ways(earlier, Descending(fields))
}

fn write_both_ways<T: Sortable>(earlier: [u8], value: T) -> (List<u8>, List<u8>) {
  claim result.0 == value.key(:ascending)
  claim result.1 == earlier + value.key(:ascending)

  var buffer = copy earlier
  append(edit buffer, value)
  (encode(value), buffer)
}

// The spec of a list asks the code whether its items are bytes, so this says that a u8 is one.
pub fn byte_lists_are_strings(bytes: List<u8>) -> List<u8> {
  claim result == scheme.string_field(bytes, :ascending)

  encode(bytes)
}

// Bytes that no value could have produced are refused.
pub fn only_keys_are_accepted(bytes: [u8]) -> Bool {
  claim result

  accepts_only_keys<RaceResult>(bytes)
    and accepts_only_keys<Row>(bytes)
    and accepts_only_keys<Entry>(bytes)
    and accepts_only_keys<EveryField>(bytes)
    and accepts_only_keys<Descending<EveryField>>(bytes)
}

// True if whatever is decoded from these bytes encodes back to the bytes that it came from.
fn accepts_only_keys<T: Sortable + Owned>(bytes: [u8]) -> Bool {
  is_whole_key = (encode(decode<T>(bytes)) == bytes) catch _ { true }
  (first, size) = decode_first<T>(bytes) catch _ { return is_whole_key }
  is_whole_key and encode(first) == bytes[..size]
}

// The race officer's rule, in the spec's words.
fn ranks_before(a: RaceResult, b: RaceResult) -> Bool {
  if a.class != b.class { return a.class < b.class }
  if a.laps != b.laps { return a.laps > b.laps }
  a.corrected_ms < b.corrected_ms
}

pub fn results_are_ranked(a: RaceResult, b: RaceResult) -> Bool {
  claim result

  spec (laps_a, laps_b) = (Sortable.key(a.laps, :descending), Sortable.key(b.laps, :descending))
  spec (time_a, time_b) =
    (Sortable.key(a.corrected_ms, :ascending), Sortable.key(b.corrected_ms, :ascending))
  proof scheme.string_comes_first(a.class, b.class, laps_a + time_a, laps_b + time_b, :ascending)
  (encode(a) < encode(b)) == ranks_before(a, b)
}

// A store that's keyed by results never overwrites one with a different one.
pub fn results_never_share_a_key(a: RaceResult, b: RaceResult) -> Bool {
  claim result

  results_are_ranked(a, b) and results_are_ranked(b, a) and (encode(a) == encode(b)) == (a == b)
}

pub fn result_survives(boat: RaceResult) -> Bool {
  claim succeeds and result

  decode<RaceResult>(encode(boat)) == boat
}

// Appending leaves the earlier bytes alone, and the result reads back whatever comes after it.
pub fn result_survives_in_a_buffer(earlier: [u8], boat: RaceResult, later: [u8]) -> Bool {
  claim succeeds and result

  var buffer = copy earlier
  append(edit buffer, boat)
  buffer.extend(later)
  (decoded, size) = decode_first<RaceResult>(buffer[earlier.size..])
  buffer.starts_with(earlier) and decoded == boat and buffer[earlier.size + size..] == later
}

// A descending record reverses each of its fields, even one that's already descending.
pub fn descending_results_are_ranked_in_reverse(a: RaceResult, b: RaceResult) -> Bool {
  claim result

  spec (laps_a, laps_b) = (Sortable.key(a.laps, :ascending), Sortable.key(b.laps, :ascending))
  spec (time_a, time_b) =
    (Sortable.key(a.corrected_ms, :descending), Sortable.key(b.corrected_ms, :descending))
  proof scheme.string_comes_first(a.class, b.class, laps_a + time_a, laps_b + time_b, :descending)
  (encode(Descending(a)) < encode(Descending(b))) == ranks_before(b, a)
}

pub fn rows_sort_field_by_field(a: Row, b: Row) -> Bool {
  claim result

  spec (last_a, last_b) = (Sortable.key(a.2, :ascending), Sortable.key(b.2, :ascending))
  spec (rest_a, rest_b) = (a.1.key(:ascending) + last_a, b.1.key(:ascending) + last_b)
  proof scheme.string_comes_first(a.0.value, b.0.value, rest_a, rest_b, :descending)
  proof scheme.string_comes_first(a.1, b.1, last_a, last_b, :ascending)
  is_ahead = if a.0 != b.0 {
    a.0.value > b.0.value
  } else if a.1 != b.1 {
    a.1 < b.1
  } else {
    a.2 < b.2
  }

  (encode(a) < encode(b)) == is_ahead
}

pub fn row_survives(row: Row) -> Bool {
  claim succeeds and result

  key = encode(row)

  // Saying where each field is keeps this quick to prove.
  spec (first, second) = (row.0.value.key(:descending), row.1.key(:ascending))
  prove key == first + second + Sortable.key(row.2, :ascending)
  prove key.starts_with(first) and key[first.size..].starts_with(second)
  decoded = decode<Row>(key)
  prove decoded.0.value == row.0.value
  prove decoded.1 == row.1
  decoded == row
}

// A borrowed string has the key of an owned one.
pub fn borrowing_keeps_the_key(text: Text, bytes: List<u8>) -> Bool {
  claim result

  encode((text[..], Descending(bytes[..]))) == encode((text, Descending(bytes)))
}

// The key of each type of field sorts as its values do, or the other way if it's descending, and
// decodes to the same value.

fn keeps_order<T: Sortable + Owned + Ordered + Copy>(a: T, b: T) -> Bool {
  (encode(a) < encode(b)) == (a < b) and (encode(Descending(a)) < encode(Descending(b))) == (a > b)
}

fn survives<T: Sortable + Owned + Equal + Copy>(value: T) -> Bool {
  decode<T>(encode(value)) == value
    and decode<Descending<T>>(encode(Descending(value))).value == value
}

pub fn ints_sort_and_survive(a: Int, b: Int) -> Bool {
  claim succeeds and result

  keeps_order(a, b) and survives(a)
}

pub fn i32s_sort_and_survive(a: i32, b: i32) -> Bool {
  claim succeeds and result

  keeps_order(a, b) and survives(a)
}

pub fn i16s_sort_and_survive(a: i16, b: i16) -> Bool {
  claim succeeds and result

  keeps_order(a, b) and survives(a)
}

pub fn i8s_sort_and_survive(a: i8, b: i8) -> Bool {
  claim succeeds and result

  keeps_order(a, b) and survives(a)
}

pub fn u64s_sort_and_survive(a: u64, b: u64) -> Bool {
  claim succeeds and result

  keeps_order(a, b) and survives(a)
}

pub fn u32s_sort_and_survive(a: u32, b: u32) -> Bool {
  claim succeeds and result

  keeps_order(a, b) and survives(a)
}

pub fn u16s_sort_and_survive(a: u16, b: u16) -> Bool {
  claim succeeds and result

  keeps_order(a, b) and survives(a)
}

pub fn u8s_sort_and_survive(a: u8, b: u8) -> Bool {
  claim succeeds and result

  keeps_order(a, b) and survives(a)
}

pub fn texts_sort_and_survive(a: Text, b: Text) -> Bool {
  claim succeeds and result

  proof scheme.strings_keep_their_order(a, b)
  keeps_order(a, b) and survives(a)
}

pub fn byte_lists_sort(a: List<u8>, b: List<u8>) -> Bool {
  claim result

  proof scheme.strings_keep_their_order(a, b)
  keeps_order(a, b)
}

pub fn byte_lists_survive(bytes: List<u8>) -> Bool {
  claim succeeds and result

  survives(bytes)
}

// A refined or distinct type's own rule never gets in the way of a value that meets it.

pub fn refined_values_sort_and_survive(a: BoatName, b: BoatName) -> Bool {
  claim succeeds and result

  proof scheme.strings_keep_their_order(a, b)
  keeps_order<BoatName>(a, b) and survives<BoatName>(a)
}

pub fn distinct_values_sort_and_survive(a: SailNumber, b: SailNumber) -> Bool {
  claim succeeds and result

  keeps_order(a, b) and survives(a)
}

// Stands for a caller's record that has both a rule and a skipped field.
pub data Races { first: u8, remark: Text = "", last: u8 } where first <= last

pub Races is Sortable { skip remark }

pub fn only_a_skipped_field_is_lost(races: Races) -> Bool {
  claim succeeds and result

  decode<Races>(encode(races)) == Races { ..races, remark: "" }
}

// These stand for a caller's choices, optionals, booleans and lists.

pub type Outcome =
  | finished(laps: Descending<u8>, time: u32)
  | did_not_finish
  | did_not_start
  | disqualified(rule: Text)

pub type Score = scored(u8) | unscored

pub Score is Sortable { scored as :descending }

pub type Digit = u8 where it < 10
pub type Places = List<u16>

pub data Season { is_over: Bool, races: List<Outcome?>, discards: List<Places>, code: List<Digit> }

pub fn any_bytes_are_safe_to_decode_as_a_season(bytes: [u8]) {
  claim never panics
  claim terminates

  decode_both_ways<Season>(bytes)
  decode_both_ways<Descending<Season>>(bytes)
}

pub fn any_season_is_safe_to_encode(season: Season, edit out: List<u8>) {
  claim never panics
  claim terminates

  append(edit out, season)
  _ = encode(season)
}

pub fn seasons_are_in_the_format(earlier: [u8], season: Season) {
  _ = write_both_ways(earlier, season)
  _ = write_both_ways(earlier, Descending(season))
}

pub fn only_keys_of_seasons_are_accepted(bytes: [u8]) -> Bool {
  claim result

  accepts_only_keys<Season>(bytes) and accepts_only_keys<Descending<Season>>(bytes)
}

// True if the keys put `a` first just when it's ahead, and descending keys then put it last.
fn sorts_as<T: Sortable + Owned + Copy>(a: T, b: T, is_ahead: Bool) -> Bool {
  (encode(a) < encode(b)) == is_ahead
    and (encode(Descending(b)) < encode(Descending(a))) == is_ahead
}

pub fn booleans_sort_and_survive(a: Bool, b: Bool) -> Bool {
  claim succeeds and result

  sorts_as(a, b, b and not a) and survives(a)
}

pub fn optionals_sort(a: u16?, b: u16?) -> Bool {
  claim result

  is_ahead = match (a, b) {
    (some(x), some(y)) => x < y
    (some(_), none) => true
    (none, _) => false
  }

  sorts_as(a, b, is_ahead)
}

pub fn optional_survives(time: u16?) -> Bool {
  claim succeeds and result

  survives(time)
}

pub fn a_descending_case_keeps_its_position(a: Score, b: Score) -> Bool {
  claim succeeds and result

  is_ahead = match (a, b) {
    (:scored(x), :scored(y)) => x > y
    (:scored(_), :unscored) => true
    (:unscored, _) => false
  }

  sorts_as(a, b, is_ahead) and survives(a)
}

fn is_better(a: Outcome, b: Outcome) -> Bool {
  match (a, b) {
    (:finished(laps_a, time_a), :finished(laps_b, time_b)) =>
      laps_a.value > laps_b.value or (laps_a == laps_b and time_a < time_b)
    (:finished(_, _), _) => true
    (:did_not_finish, :did_not_start | :disqualified(_)) => true
    (:did_not_start, :disqualified(_)) => true
    (:disqualified(rule_a), :disqualified(rule_b)) => rule_a < rule_b
    else => false
  }
}

pub fn outcomes_are_ranked(a: Outcome, b: Outcome) -> Bool {
  claim result

  proof outcomes_keep_their_order(a, b, :ascending)
  proof outcomes_keep_their_order(b, a, :descending)
  sorts_as(a, b, is_better(a, b))
}

proof fn outcomes_keep_their_order(a: Outcome, b: Outcome, order: Order) {
  claim Sortable.key<Outcome>(a, order).less(Sortable.key<Outcome>(b, order))
    == if order is :ascending { is_better(a, b) } else { is_better(b, a) }

  // Keys of one case have the same first byte, so the rest decides.
  if a is :disqualified(rule_a) and b is :disqualified(rule_b) {
    scheme.strings_keep_their_order(rule_a, rule_b)
    prove Sortable.key<Outcome>(a, order)[1..] == scheme.string_field(rule_a, order)
    prove Sortable.key<Outcome>(b, order)[1..] == scheme.string_field(rule_b, order)
    less_past(Sortable.key<Outcome>(a, order), Sortable.key<Outcome>(b, order), 1)
  } else if a is :finished(laps_a, time_a) and b is :finished(laps_b, time_b) {
    prove Sortable.key<Outcome>(a, order)[1..] == laps_a.key(order) + Sortable.key(time_a, order)
    prove Sortable.key<Outcome>(b, order)[1..] == laps_b.key(order) + Sortable.key(time_b, order)
    less_past(Sortable.key<Outcome>(a, order), Sortable.key<Outcome>(b, order), 1)
  }
}

// However slowly a boat finished, and whatever follows in the keys, it beats one that didn't.
pub fn no_boat_gains_by_not_finishing(
  a: Outcome,
  b: Outcome,
  after_a: [u8],
  after_b: [u8],
) -> Bool {
  require a is :finished(_, _), b is not :finished(_, _)
  claim result

  encode(a) + after_a < encode(b) + after_b
}

pub fn outcome_survives(outcome: Outcome) -> Bool {
  claim succeeds and result

  survives(outcome)
}

pub fn places_break_ties(a: Places, b: Places) -> Bool {
  claim result

  proof places_keep_their_order(a, b)
  sorts_as(a, b, a < b)
}

proof fn places_keep_their_order(a: [u16], b: [u16]) {
  claim Sortable.key(a, :ascending).less(Sortable.key(b, :ascending)) == (a < b)
  claim Sortable.key(b, :descending).less(Sortable.key(a, :descending)) == (a < b)

  first_place_comes_first(a, :ascending)
  first_place_comes_first(b, :ascending)
  first_place_comes_first(a, :descending)
  first_place_comes_first(b, :descending)
  if a.size > 0 and b.size > 0 { places_keep_their_order(a[1..], b[1..]) }
}

proof fn first_place_comes_first(places: [u16], order: Order) {
  claim Sortable.key(places, order)
    == if places.first() is some(place) {
      scheme.tag_field(1, order) + Sortable.key(place, order) + Sortable.key(places[1..], order)
    } else {
      scheme.tag_field(0, order)
    }
}

// However close two numbers are, the lower comes first, and only equal ones share a key. A NaN
// comes after them all.

pub fn f64s_sort(a: F64, b: F64) -> Bool {
  claim result

  sorts_as(a, b, a < b or (b.is_nan() and not a.is_nan()))
}

pub fn f32s_sort(a: F32, b: F32) -> Bool {
  claim result

  sorts_as(a, b, a < b or (b.is_nan() and not a.is_nan()))
}

// No digit is lost, and a NaN is still a NaN.

pub fn f64_survives(number: F64) -> Bool {
  claim succeeds and result

  (up, down) = round_trips(number)
  if number.is_nan() { up.is_nan() and down.is_nan() } else { up == number and down == number }
}

pub fn f32_survives(number: F32) -> Bool {
  claim succeeds and result

  (up, down) = round_trips(number)
  if number.is_nan() { up.is_nan() and down.is_nan() } else { up == number and down == number }
}

// Returns what a value's ascending and descending keys decode to.
fn round_trips<T: Sortable + Owned + Copy>(value: T) -> (T, T) {
  (decode<T>(encode(value)), decode<Descending<T>>(encode(Descending(value))).value)
}

// The sign of a zero never puts one boat ahead of another.
pub fn equal_numbers_leave_the_order_to_the_next_field(a: (F64, u32), b: (F64, u32)) -> Bool {
  require not a.0.is_nan(), not b.0.is_nan()
  claim result

  sorts_as(a, b, a < b)
}

// These stand for a caller's ratings.

pub type Rating = F32 where 0.5 <= it <= 2.0
pub data Handicap { rating: Rating, previous: F32?, adjustments: List<F64> }

pub fn rating_survives(rating: Rating) -> Bool {
  claim succeeds and result

  survives<Rating>(rating)
}

pub fn handicaps_are_safe_to_encode_and_decode(
  handicap: Handicap,
  bytes: [u8],
  edit out: List<u8>,
) {
  claim never panics
  claim terminates

  append(edit out, handicap)
  _ = encode(handicap)
  decode_both_ways<Handicap>(bytes)
  decode_both_ways<Descending<Handicap>>(bytes)
}

pub fn handicaps_are_in_the_format(earlier: [u8], handicap: Handicap) {
  _ = write_both_ways(earlier, handicap)
  _ = write_both_ways(earlier, Descending(handicap))
}

pub fn only_keys_of_handicaps_are_accepted(bytes: [u8]) -> Bool {
  claim result

  accepts_only_keys<Handicap>(bytes) and accepts_only_keys<Descending<Handicap>>(bytes)
}

// A shorter time, an earlier moment or a lower decimal comes first, and comes back exactly.

pub type Thousandths = Decimal(3)
pub type Factor = Decimal(3) where 0.5 <= it <= 2

pub fn durations_sort_and_survive(a: Duration, b: Duration) -> Bool {
  claim succeeds and result

  keeps_order(a, b) and survives(a)
}

pub fn moments_sort_and_survive(a: Moment, b: Moment) -> Bool {
  claim succeeds and result

  keeps_order(a, b) and survives(a)
}

pub fn decimals_sort_and_survive(a: Thousandths, b: Thousandths) -> Bool {
  claim succeeds and result

  keeps_order(a, b) and survives(a)
}

pub fn refined_decimals_sort_and_survive(a: Factor, b: Factor) -> Bool {
  claim succeeds and result

  keeps_order<Factor>(a, b) and survives<Factor>(a)
}

pub fn times_and_decimals_have_the_keys_of_their_counts(
  time: Duration,
  start: Moment,
  rating: Thousandths,
) -> Bool {
  claim result

  encode(time) == encode(time.micros())
    and encode(start) == encode(start.micros())
    and encode(rating) == encode(rating.units)
}

// Stands for a caller's timed race.
pub data Timing { corrected: Duration, start: Moment?, factor: Factor, changes: List<Thousandths> }

pub fn timings_are_safe_to_encode_and_decode(timing: Timing, bytes: [u8], edit out: List<u8>) {
  claim never panics
  claim terminates

  append(edit out, timing)
  _ = encode(timing)
  decode_both_ways<Timing>(bytes)
  decode_both_ways<Descending<Timing>>(bytes)
}

pub fn timings_are_in_the_format(earlier: [u8], timing: Timing) {
  _ = write_both_ways(earlier, timing)
  _ = write_both_ways(earlier, Descending(timing))
}

// So a count that's out of range is never clamped to a time.
pub fn only_keys_of_timings_are_accepted(bytes: [u8]) -> Bool {
  claim result

  accepts_only_keys<Timing>(bytes) and accepts_only_keys<Descending<Timing>>(bytes)
}
