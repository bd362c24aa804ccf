import regatta_keys { Descending, Sortable, decode, decode_first, encode }
import ./helpers { expect_same_order, expect_sorted_keys, hex }

const longest = (1 << 60) * 1us
const last_moment = Moment.epoch() + (1 << 59) * 1us

test "a duration has the key of its microseconds" {
  expect_sorted_keys<Duration>([
    (-longest, "70 00 00 00 00 00 00 00"),
    (-1us, "7f ff ff ff ff ff ff ff"),
    (52m, "80 00 00 00 b9 f7 6c 00"),
    (52m + 1us, "80 00 00 00 b9 f7 6c 01"),
    (longest, "90 00 00 00 00 00 00 00"),
  ])

  expect_sorted_keys<Descending<Duration>>([
    (Descending(52m), "7f ff ff ff 46 08 93 ff"),
    (Descending(2405s), "7f ff ff ff 70 a6 9c bf"),
  ])
}

test "a moment has the key of its microseconds since 1970" {
  expect_sorted_keys<Moment?>([
    (some(Moment.epoch()), "00 80 00 00 00 00 00 00 00"),
    (some(Moment.from_seconds(1_798_887_600)), "00 80 06 64 14 28 63 8c 00"),  // 2027-01-02, 11:00
    (some(last_moment), "00 88 00 00 00 00 00 00 00"),
    (none, "01"),
  ])
}

type Thousandths = Decimal(3)

test "a decimal has the key of its count of smallest units" {
  expect_sorted_keys<Thousandths>([
    (-0.004, "7f ff ff ff ff ff ff fc"),
    (0.950, "80 00 00 00 00 00 03 b6"),
    (1.025, "80 00 00 00 00 00 04 01"),
  ])

  expect_sorted_keys<List<Thousandths>>([([1.025], "01 80 00 00 00 00 00 04 01 00")])
}

type Hundredths = Decimal(2)

test "a decimal's key doesn't say how many places it has" {
  key = encode<Thousandths>(1.025)
  expect key == hex("80 00 00 00 00 00 04 01")
  expect decode<Hundredths>(key) == 10.25
}

data Finish { class: Text, corrected: Duration }

test "a record can hold a corrected time" {
  expect_sorted_keys<Finish>([
    (Finish { class: "J70", corrected: 52m }, "4a 37 30 00 80 00 00 00 b9 f7 6c 00"),
  ])
}

test "a time that's out of range or cut short is refused where it starts" {
  expect decode<Duration>(hex("90 00 00 00 00 00 00 01")) fails :broken_rule(0)
  expect decode<Duration>(hex("6f ff ff ff ff ff ff ff")) fails :broken_rule(0)
  expect decode<Duration>(hex("00 00 00 00 00 00 00 00")) fails :broken_rule(0)
  expect decode<(u8, Moment)>(hex("07 88 00 00 00 00 00 00 01")) fails :broken_rule(1)
  expect decode<(u8, Moment)>(hex("07 80 06 64")) fails :truncated(1)
}

type Rating = Decimal(3) where 0.5 <= it <= 2

test "a decimal that breaks its rule is refused" {
  expect decode<Rating>(hex("80 00 00 00 00 00 04 01")) == 1.025
  expect decode<Rating>(hex("80 00 00 00 00 00 09 c4")) fails :broken_rule(0)
}

type Whole = Decimal(0)
type Finest = Decimal(18)

test "durations keep their order" (a: Duration, b: Duration) { expect_same_order(a, b) }
test "moments keep their order" (a: Moment, b: Moment) { expect_same_order(a, b) }

test "decimals keep their order, however many places they have" (a: Int, b: Int) {
  expect_same_order(Whole.units(a), Whole.units(b))
  expect_same_order(Thousandths.units(a), Thousandths.units(b))
  expect_same_order(Finest.units(a), Finest.units(b))
}

// Checks that an Int's key is that of `value`, in either direction, or is refused if there's none.
fn expect_read_as<T: Sortable + Owned + Equal + Copy>(count: Int, value: T?) {
  up = encode((u8(7), count))
  down = encode((u8(7), Descending(count)))
  if value is some(expected) {
    expect encode((u8(7), expected)) == up
    expect encode((u8(7), Descending(expected))) == down
    expect decode<(u8, T)>(up) == (7, expected)
    expect decode_first<(u8, Descending<T>)>(down + [0]) == ((7, Descending(expected)), 9)
  } else {
    expect decode<(u8, T)>(up) fails :broken_rule(1)
    expect decode_first<(u8, Descending<T>)>(down + [0]) fails :broken_rule(1)
  }

  for size in 1..9 { expect decode<(u8, T)>(up[..size]) fails :truncated(1) }
}

type Elapsed = Duration where it > 0s
type Recent = Moment where it >= Moment.epoch()
type Allowance = Thousandths where it >= 0
type Penalty = distinct Duration
type Factor = distinct Thousandths

fn expect_read_as_each_type(count: Int) {
  duration = if -(1 << 60) <= count <= 1 << 60 { some(count * 1us) } else { none }
  moment = if -(1 << 59) <= count <= 1 << 59 { some(Moment.epoch() + count * 1us) } else { none }
  decimal = Thousandths.units(count)

  expect_read_as<Duration>(count, duration)
  expect_read_as<Elapsed>(count, if duration is some(time) { Elapsed.of(time) } else { none })
  expect_read_as<Penalty>(count, duration.map(time => Penalty(time)))
  expect_read_as<Moment>(count, moment)
  expect_read_as<Recent>(count, if moment is some(time) { Recent.of(time) } else { none })
  expect_read_as<Thousandths>(count, decimal)
  expect_read_as<Allowance>(count, Allowance.of(decimal))
  expect_read_as<Factor>(count, Factor(decimal))
  expect_read_as<Rating>(count, if 500 <= count <= 2000 { Rating.units(count) } else { none })
}

test "an Int's key is that of the time or decimal with that count, or is refused" (count: Int) {
  expect_read_as_each_type(count)
}

test "that holds on both sides of each type's limits" {
  expect_read_as_each_type(each(-1, 1) * each(0, 500, 2000, 1 << 59, 1 << 60) + each(-1, 0, 1))
  expect_read_as_each_type(each(Int.min_value(), Int.max_value()))
}

type Timing<D, M> = unsailed | sailed(start: M?, laps: List<Descending<D>>)
data Race<D, M, R: Owned> { timing: Timing<D, M>, best: Box<D>, rating: Frozen<R> }
Race<D: Sortable, M: Sortable, R: Sortable + Owned> is Sortable { rating as :descending }

test "times and decimals go wherever an Int can" (
  start: Moment?,
  laps: List<Duration>,
  best: Elapsed,
  rating: Rating,
) {
  race = Race<Duration, Moment, Rating> {
    timing: :sailed(start, laps.map(lap => Descending(lap))),
    best: Box.of(best),
    rating: Frozen.of(rating),
  }

  counts = Race<Int, Int, Int> {
    timing: :sailed(start.map(at => at.micros()), laps.map(lap => Descending(lap.micros()))),
    best: Box.of(best.micros()),
    rating: Frozen.of(rating.units),
  }

  expect encode(race) == encode(counts)
  expect decode<Race<Duration, Moment, Rating>>(encode(race)) == race
}
