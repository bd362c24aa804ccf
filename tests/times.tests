import regatta_keys { Descending, decode }
import ./helpers { expect_sorted_keys, hex }

const longest = (1 << 60) * 1us
const last_moment = Moment.epoch() + (1 << 59) * 1us

test "a duration has the key of its microseconds" {
  expect_sorted_keys<Duration>([
    (-longest, "70 00 00 00 00 00 00 00"),
    (-1us, "7f ff ff ff ff ff ff ff"),
    (52m, "80 00 00 00 b9 f7 6c 00"),
    (52m + 1us, "80 00 00 00 b9 f7 6c 01"),
    (longest, "90 00 00 00 00 00 00 00"),
  ])

  expect_sorted_keys<Descending<Duration>>([
    (Descending(52m), "7f ff ff ff 46 08 93 ff"),
    (Descending(2405s), "7f ff ff ff 70 a6 9c bf"),
  ])
}

test "a moment has the key of its microseconds since 1970" {
  expect_sorted_keys<Moment?>([
    (some(Moment.epoch()), "00 80 00 00 00 00 00 00 00"),
    (some(Moment.from_seconds(1_798_887_600)), "00 80 06 64 14 28 63 8c 00"),  // 2027-01-02, 11:00
    (some(last_moment), "00 88 00 00 00 00 00 00 00"),
    (none, "01"),
  ])
}

type Thousandths = Decimal(3)

test "a decimal has the key of its count of smallest units" {
  expect_sorted_keys<Thousandths>([
    (-0.004, "7f ff ff ff ff ff ff fc"),
    (0.950, "80 00 00 00 00 00 03 b6"),
    (1.025, "80 00 00 00 00 00 04 01"),
  ])

  expect_sorted_keys<List<Thousandths>>([([1.025], "01 80 00 00 00 00 00 04 01 00")])
}

data Finish { class: Text, corrected: Duration }

test "a record can hold a corrected time" {
  expect_sorted_keys<Finish>([
    (Finish { class: "J70", corrected: 52m }, "4a 37 30 00 80 00 00 00 b9 f7 6c 00"),
  ])
}

test "a time that's out of range or cut short is refused where it starts" {
  expect decode<Duration>(hex("90 00 00 00 00 00 00 01")) fails :broken_rule(0)
  expect decode<Duration>(hex("6f ff ff ff ff ff ff ff")) fails :broken_rule(0)
  expect decode<Duration>(hex("00 00 00 00 00 00 00 00")) fails :broken_rule(0)
  expect decode<(u8, Moment)>(hex("07 88 00 00 00 00 00 00 01")) fails :broken_rule(1)
  expect decode<(u8, Moment)>(hex("07 80 06 64")) fails :truncated(1)
}

type Rating = Decimal(3) where 0.5 <= it <= 2

test "a decimal that breaks its rule is refused" {
  expect decode<Rating>(hex("80 00 00 00 00 00 04 01")) == 1.025
  expect decode<Rating>(hex("80 00 00 00 00 00 09 c4")) fails :broken_rule(0)
}
