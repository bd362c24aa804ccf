import regatta_keys { Descending, Sortable, decode, encode }
import ./helpers { expect_same_order, expect_sorted_keys, hex }

test "false comes before true" {
  expect_sorted_keys<Bool>([(false, "00"), (true, "01")])
  expect_sorted_keys<Descending<Bool>>([(Descending(true), "fe"), (Descending(false), "ff")])
}

test "booleans keep their order in a tuple" (a: (Bool, Bool, u8), b: (Bool, Bool, u8)) {
  expect_same_order(a, b)
}

test "an absent value comes after every present one" {
  expect_sorted_keys<(Bool, u16?)>([
    ((false, some(65535)), "00 00 ff ff"),
    ((false, none), "00 01"),
    ((true, some(0)), "01 00 00 00"),
  ])
}

test "an optional of a descending value is most first and absent last" {
  expect_sorted_keys<Descending<u8>?>([
    (some(Descending(u8(4))), "00 fb"),
    (some(Descending(u8(3))), "00 fc"),
    (none, "01"),
  ])
}

test "a descending optional is absent first" {
  expect_sorted_keys<Descending<u8?>>([
    (Descending { value: none }, "fe"),
    (Descending(some(u8(4))), "ff fb"),
    (Descending(some(u8(3))), "ff fc"),
  ])
}

data Laps { laps: u8? }
Laps is Sortable { laps as :descending }

test "an optional field that's marked descending is absent first too" {
  expect_sorted_keys<Laps>([
    (Laps { laps: none }, "fe"),
    (Laps { laps: 4 }, "ff fb"),
    (Laps { laps: 0 }, "ff ff"),
  ])
}

type Count = u8?

test "an optional of an optional tells its two absences apart" {
  expect_sorted_keys<Count?>([(some(some(1)), "00 00 01"), (some(none), "00 01"), (none, "01")])
}

test "optionals keep their order, whatever follows" (a: (Text?, u8), b: (Text?, u8)) {
  rank_a = (a.0 is none, a.0 else "", a.1)
  rank_b = (b.0 is none, b.0 else "", b.1)
  expect (encode(a) < encode(b)) == (rank_a < rank_b)
  expect (encode(Descending(a)) < encode(Descending(b))) == (rank_a > rank_b)
  expect decode<(Text?, u8)>(encode(a)) == a
}

test "a byte that stands for no boolean or presence is refused" {
  tag = u8(each(2..=255))
  expect decode<Bool>([tag]) fails :bad_tag(0)
  expect decode<Descending<Bool>>([~tag]) fails :bad_tag(0)
  expect decode<u8?>([tag, 0x05]) fails :bad_tag(0)
  expect decode<(u8, Descending<u8?>)>([0x07, ~tag, 0x05]) fails :bad_tag(1)
}

test "other refusals keep their reasons, and count from the key's start" {
  expect decode<Bool>([]) fails :truncated(0)
  expect decode<(u8, u16?)>(hex("07")) fails :truncated(1)
  expect decode<(u8, u16?)>(hex("07 00 01")) fails :truncated(2)
  expect decode<(u8, u16?)>(hex("07 01 00")) fails :trailing_bytes(2)
  expect decode<(u8, Text?)>(hex("07 00 41 01 03 00")) fails :bad_escape(3)
  expect decode<(u8, Text?)>(hex("07 00 c3 00")) fails :not_utf8(2)
}

type Agreed = Bool where it
data Timed { time: u8? } where time is not none

test "a rule about a boolean or an optional is tested as it's decoded" {
  expect decode<(Agreed, Timed)>(hex("01 00 05")) == (true, Timed { time: 5 })
  expect decode<(Agreed, Timed)>(hex("00 00 05")) fails :broken_rule(0)
  expect decode<(Agreed, Timed)>(hex("01 01")) fails :broken_rule(1)
}
