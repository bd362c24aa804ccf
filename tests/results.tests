import regatta_keys { Descending, Malformed, RaceResult, decode, encode }
import ./helpers { expect_damage_is_noticed, expect_sorted_keys, hex }

// The race officer's rule, in the spec's words.
fn ranks_before(a: RaceResult, b: RaceResult) -> Bool {
  if a.class != b.class { return a.class < b.class }
  if a.laps != b.laps { return a.laps > b.laps }
  a.corrected_ms < b.corrected_ms
}

test "a result's key, worked by hand" {
  key = hex("4a 37 30 00  7f ff ff ff ff ff ff fc  80 00 00 00 00 00 01 02")
  expect encode(RaceResult { class: "J70", laps: 3, corrected_ms: 258 }) == key
  expect encode(("J70", Descending(3), 258)) == key
  expect decode<RaceResult>(key) == RaceResult { class: "J70", laps: 3, corrected_ms: 258 }
}

test "classes sort by their bytes, and a result takes any Int for its laps and its time" {
  expect_sorted_keys<RaceResult>([
    (
      RaceResult { class: "ILCA 10", laps: 0, corrected_ms: 0 },
      "49 4c 43 41 20 31 30 00  7f ff ff ff ff ff ff ff  80 00 00 00 00 00 00 00",
    ),
    (
      RaceResult { class: "ILCA 4", laps: 3, corrected_ms: -1 },
      "49 4c 43 41 20 34 00  7f ff ff ff ff ff ff fc  7f ff ff ff ff ff ff ff",
    ),
    (
      RaceResult { class: "ILCA 4", laps: -1, corrected_ms: 258 },
      "49 4c 43 41 20 34 00  80 00 00 00 00 00 00 00  80 00 00 00 00 00 01 02",
    ),
  ])
}

test "a key doesn't say that it's a result's, or which of its fields are descending" {
  key = encode(RaceResult { class: "J70", laps: 4, corrected_ms: 258 })
  expect decode<(Text, Int, Int)>(key) == ("J70", -5, 258)
}

test "keys rank results as a race officer does" (a: RaceResult, other: RaceResult) {
  // Generated results seldom tie, so this copies the leading fields.
  ties = each(0..=3)
  b = RaceResult {
    class: if ties >= 1 { a.class } else { other.class },
    laps: if ties >= 2 { a.laps } else { other.laps },
    corrected_ms: if ties >= 3 { a.corrected_ms } else { other.corrected_ms },
  }

  expect (encode(a) < encode(b)) == ranks_before(a, b)
  expect (encode(a) == encode(b)) == (a == b)
  expect decode<RaceResult>(encode(b)) == b
}

test "no time is good enough to make up for a lap, and no lap count changes a boat's class" {
  (least, most) = (Int.min_value(), Int.max_value())
  ranking = [
    RaceResult { class: "", laps: least, corrected_ms: most },
    RaceResult { class: "ILCA", laps: most, corrected_ms: most },
    RaceResult { class: "ILCA", laps: 4, corrected_ms: most },
    RaceResult { class: "ILCA", laps: 3, corrected_ms: least },
    RaceResult { class: "ILCA", laps: 3, corrected_ms: -1 },
    RaceResult { class: "ILCA", laps: 3, corrected_ms: 0 },
    RaceResult { class: "ILCA", laps: least, corrected_ms: most },
    RaceResult { class: "ILCA\u{0}", laps: most, corrected_ms: least },
    RaceResult { class: "ILCA 7", laps: most, corrected_ms: least },
  ]

  for i in 1..ranking.size { expect encode(ranking[i - 1]) < encode(ranking[i]) }
}

// The next test's work grows with the square of this. It's enough for both ways of reading a text.
type Class = Text where it.size <= 40

test "a damaged result is refused, or is exactly the key of another" (class: Class, laps: Int) {
  expect_damage_is_noticed(RaceResult { class, laps, corrected_ms: 3_120_000 })
}

test "a damaged result's refusal says what's wrong, and where" {
  numbers = hex("7f ff ff ff ff ff ff fc  80 00 00 00 00 00 01 02")
  expect decode<RaceResult>(hex("4a 37 30")) fails :truncated(0)
  expect decode<RaceResult>(hex("4a 37 30 00") + numbers[..7]) fails :truncated(4)
  expect decode<RaceResult>(hex("4a 37 30 00") + numbers[..15]) fails :truncated(12)
  expect decode<RaceResult>(hex("4a 01 30 00") + numbers) fails :bad_escape(1)
  expect decode<RaceResult>(hex("4a 00 30 00") + numbers) fails :trailing_bytes(18)

  // Masking this byte would turn it back into the 7 of "J70".
  expect decode<RaceResult>(hex("4a b7 30 00") + numbers) fails :not_utf8(0)
}

test "a refusal prints its reason and its offset" {
  expect "{Malformed.truncated(4)}" == "the key ends inside the field that starts at byte 4"
  expect "{Malformed.bad_escape(1)}" == "the escape at byte 1 stands for nothing"
  expect "{Malformed.not_utf8(2)}" == "the text that starts at byte 2 isn't UTF-8"
  expect "{Malformed.broken_rule(3)}" == "the value at byte 3 breaks a rule of its type"
  expect "{Malformed.trailing_bytes(18)}" == "there's more after the key's last field, at byte 18"
  expect "{Malformed.bad_tag(5)}" == "the tag at byte 5 stands for nothing"
}
