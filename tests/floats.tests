import regatta_keys { Descending, Sortable, decode, decode_first, encode }
import ./helpers { expect_same_order, expect_sorted_keys, hex }

test "a 64-bit number sorts by its value, between the infinities" {
  expect_sorted_keys<F64>([
    (-F64.infinity(), "00 0f ff ff ff ff ff ff"),
    (-2.0, "3f ff ff ff ff ff ff ff"),
    (-1.5, "40 07 ff ff ff ff ff ff"),
    (0.0, "80 00 00 00 00 00 00 00"),
    (0.95, "bf ee 66 66 66 66 66 66"),
    (1.0, "bf f0 00 00 00 00 00 00"),
    (1.0000000000000002, "bf f0 00 00 00 00 00 01"),
    (1.025, "bf f0 66 66 66 66 66 66"),
    (F64.infinity(), "ff f0 00 00 00 00 00 00"),
  ])
}

test "a 32-bit number takes four bytes" {
  expect_sorted_keys<F32>([
    (-2.5, "3f df ff ff"),
    (-0.25, "41 7f ff ff"),
    (0.0, "80 00 00 00"),
    (0.5, "bf 00 00 00"),
    (1.25, "bf a0 00 00"),
  ])
}

test "a descending number is highest first, and leaves a tie to the boat's name" {
  expect_sorted_keys<(Descending<F32>, Text)>([
    ((Descending(F32(1.25)), "Tern"), "40 5f ff ff 54 65 72 6e 00"),
    ((Descending(F32(0.5)), "Skua"), "40 ff ff ff 53 6b 75 61 00"),
    ((Descending(F32(0.5)), "Tern"), "40 ff ff ff 54 65 72 6e 00"),
    ((Descending(F32(-0.25)), "Auk"), "be 80 00 00 41 75 6b 00"),
  ])
}

test "an absent number comes after infinity" {
  expect_sorted_keys<F32?>([
    (some(-0.25), "00 41 7f ff ff"),
    (some(F32.infinity()), "00 ff 80 00 00"),
    (none, "01"),
  ])
}

test "a list of numbers sorts item by item" {
  expect_sorted_keys<List<F32>>([
    ([], "00"),
    ([1.0], "01 bf 80 00 00 00"),
    ([1.0, 2.5], "01 bf 80 00 00 01 c0 20 00 00 00"),
    ([1.5], "01 bf c0 00 00 00"),
  ])
}

// `<` and `==` say nothing of a NaN, so those have a test of their own.
type Number64 = F64 where not it.is_nan()
type Number32 = F32 where not it.is_nan()

test "F64s keep their order, however close they are" (a: Number64, b: Number64) {
  expect_same_order<F64>(a, b)
  expect_same_order<F64>(a, a.nextafter(b))
}

test "F32s keep their order, however close they are" (a: Number32, b: Number32) {
  expect_same_order<F32>(a, b)
  expect_same_order<F32>(a, a.nextafter(b))
}

test "the smallest and largest numbers are told from their neighbors" {
  sign = each(-1.0, 1.0)
  toward = each(-1.0, 1.0) * F64.infinity()
  for size in [0.0, F64.smallest_normal(), F64.max_value()] {
    expect_same_order(sign * size, (sign * size).nextafter(toward))
  }

  for size in [F32(0.0), F32.smallest_normal(), F32.max_value()] {
    expect_same_order(F32(sign) * size, (F32(sign) * size).nextafter(F32(toward)))
  }
}

test "the two zeros tie, so the next field decides" {
  expect_same_order<(F64, Text)>((-0.0, "Tern"), (0.0, "Auk"))
  expect_same_order<(F32, Text)>((-0.0, "Tern"), (0.0, "Auk"))
  expect decode<F64>(encode(F64.from_bits(1 << 63))).bits() == 0
  expect decode<F32>(encode(F32.from_bits(1 << 31))).bits() == 0
}

type BelowZero = F64 where 1.0 / it < 0.0

test "a rule that allows -0.0 and not 0.0 refuses that value's own key" {
  key = encode<BelowZero>(F64.from_bits(1 << 63))
  expect key == hex("80 00 00 00 00 00 00 00")
  expect decode<BelowZero>(key) fails :broken_rule(0)
}

test "every NaN has one key, after infinity, and decodes as a NaN" {
  nan = each(F64.nan(), -F64.nan(), F64.infinity() * 0.0, F64.from_bits(u64.max_value()))
  expect encode(nan) == hex("ff f8 00 00 00 00 00 00")
  expect encode(F32(nan)) == hex("ff c0 00 00")
  expect decode<F64>(encode(nan)).is_nan()
  expect decode<Descending<F32>>(encode(Descending(F32(nan)))).value.is_nan()
}

test "a descending NaN comes first, and a descending -0.0 has the key of 0.0" {
  expect encode(Descending(F32.nan())) == hex("00 3f ff ff")
  expect decode<Descending<F32>>(hex("00 3f ff ff")).value.is_nan()
  expect_sorted_keys<Descending<F32>>([
    (Descending(F32.infinity()), "00 7f ff ff"),
    (Descending(F32.from_bits(1 << 31)), "7f ff ff ff"),
    (Descending(-F32.infinity()), "ff 80 00 00"),
  ])
}

fn expect_no_number<T: Sortable + Owned>(digits: Str) {
  bytes = hex(digits)
  expect decode<T>(bytes) fails :broken_rule(0)
  expect decode_first<(u8, Descending<T>)>([7] + bytes.map(byte => ~byte)) fails :broken_rule(1)
}

test "the bit patterns of -0.0 and of other NaNs are refused" {
  expect_no_number<F64>("7f ff ff ff ff ff ff ff")
  expect_no_number<F64>("00 00 00 00 00 00 00 00")
  expect_no_number<F64>("00 07 ff ff ff ff ff ff")
  expect_no_number<F64>("00 0f ff ff ff ff ff fe")
  expect_no_number<F64>("ff f0 00 00 00 00 00 01")
  expect_no_number<F64>("ff f8 00 00 00 00 00 01")
  for digits in ["7f ff ff ff", "00 3f ff ff", "00 7f ff fe", "ff 80 00 01", "ff ff ff ff"] {
    expect_no_number<F32>(digits)
  }
}

test "a number with too few or too many bytes is refused" {
  for size in 0..8 {
    expect decode<F64>(hex("bf f0 00 00 00 00 00 00")[..size]) fails :truncated(0)
  }

  expect decode<F32>(hex("bf 80 00 00 00")) fails :trailing_bytes(4)
  expect decode<List<F32>>(hex("01 bf 80 00 00 01 c0 20 00")) fails :truncated(6)
}

type Rating = F32 where 0.5 <= it <= 2.0

test "a rating that breaks its rule is refused where it starts" {
  expect decode<(u8, Rating)>(hex("07 bf a0 00 00")) == (7, 1.25)
  expect decode<(u8, Rating)>(hex("07 c0 20 00 00")) fails :broken_rule(1)
  expect decode<(u8, Rating)>(hex("07 ff c0 00 00")) fails :broken_rule(1)
  expect decode<(u8, Rating)>(hex("07 bf a0")) fails :truncated(1)
}

type Adjustment = distinct F64
type Handicap = measured(Rating, Adjustment) | guessed(Box<F32>)
Handicap is Sortable { guessed as :descending }

data Boat { handicap: Handicap, length: Frozen<F32> }
Boat is Sortable { length as :descending }

test "a number keeps its key in a record or a choice, and beneath another type" {
  length = Frozen.of(F32(2.5))
  expect_sorted_keys<Boat>([
    (
      Boat { handicap: :measured(1.25, Adjustment(-1.5)), length },
      "00 bf a0 00 00 40 07 ff ff ff ff ff ff 3f df ff ff",
    ),
    (Boat { handicap: :guessed(Box.of(F32(1.25))), length }, "01 40 5f ff ff 3f df ff ff"),
    (Boat { handicap: :guessed(Box.of(F32(0.5))), length }, "01 40 ff ff ff 3f df ff ff"),
  ])
}
