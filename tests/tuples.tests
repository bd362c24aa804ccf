import regatta_keys { Descending, Sortable, append, decode, decode_first, encode }
import ./helpers { expect_damage_is_noticed, expect_same_order, hex }

// Few enough values that fields often tie.
type Small = i8 where -1 <= it <= 1

data Score { heat: Small, points: Small, penalty: Int }
Score is Sortable { points as :descending }

test "a descending field has its bytes inverted" {
  expect encode(Descending(1)) == hex("7f ff ff ff ff ff ff fe")
  expect encode((u8(1), Descending(u16(2)), i8(3))) == hex("01 ff fd 83")
}

test "tuples keep their order" (a: (Small, Small, Int), b: (Small, Small, Int)) {
  expect_same_order(a, b)
}

test "a record sorts by each field in turn, in that field's order" (a: Score, b: Score) {
  expect (encode(a) < encode(b)) == ((a.heat, b.points, a.penalty) < (b.heat, a.points, b.penalty))
  expect decode<Score>(encode(a)) == a
}

test "a record has the key of the same tuple" (score: Score) {
  expect encode(score) == encode((score.heat, Descending(score.points), score.penalty))
}

test "a descending record reverses each field, even one that's descending" (a: Score, b: Score) {
  expect (encode(Descending(a)) < encode(Descending(b))) == (encode(b) < encode(a))
  expect decode<Descending<Score>>(encode(Descending(a))).value == a
}

test "a tuple that's cut short is refused at the field that's incomplete" {
  expect decode<(u8, u16)>(hex("01")) fails :truncated(1)
  expect decode<(u8, u16)>(hex("01 02")) fails :truncated(1)
}

data Span { first: u8, last: u8 } where first <= last

test "a value that its type rules out is refused" {
  expect decode<(u8, Small)>(hex("00 81")) == (0, 1)
  expect decode<(u8, Small)>(hex("00 82")) fails :broken_rule(1)
  expect decode<(u8, Span)>(hex("00 01 02")).1 == Span { first: 1, last: 2 }
  expect decode<(u8, Span)>(hex("00 02 01")) fails :broken_rule(1)
}

type SailNumber = distinct u16

type Entry { sail: SailNumber, crew: u8 }

Entry is Sortable {
  may read, build
  sail as :descending
}

test "private fields and distinct types can be in a key" {
  entry = Entry { sail: SailNumber(258), crew: 2 }
  expect encode(entry) == hex("fe fd 02")
  expect decode<Entry>(hex("fe fd 02")) == entry
}

test "a Box or a Frozen has the key of what it holds" (a: Score, b: Score) {
  key = encode((a, Descending(b)))
  expect encode((Box.of(a), Descending(Frozen.of(b)))) == key
  expect decode<(Frozen<Score>, Descending<Box<Score>>)>(key)
    == (Frozen.of(a), Descending(Box.of(b)))
}

type Row = (Descending<Text>, List<u8>, Int)

test "keys that share a buffer are read back one by one" (rows: List<Row>) {
  var buffer = List<u8>()
  for row in rows { append(edit buffer, row) }

  var at = 0
  for row in rows {
    (decoded, size) = decode_first<Row>(buffer[at..])
    expect decoded == row
    at += size
  }

  expect at == buffer.size
}

test "a key starts with the key of its first fields, and of no others" (row: Row, other: Text) {
  expect encode(row).starts_with(encode(row.0))
  expect encode(row).starts_with(encode((row.0, row.1)))
  expect encode(row).starts_with(encode(Descending(other))) == (other == row.0.value)
}

test "a key that's cut short anywhere is refused" (row: Row) {
  key = encode(row)
  for size in 0..key.size { expect decode<Row>(key[..size]) fails :truncated(_) }
}

// Long enough to span several words. The next test's work grows with the square of this.
type ShortText = Text where it.size <= 24
type ShortBytes = List<u8> where it.size <= 24

test "a damaged key is refused, or is exactly the key of another tuple" (
  text: ShortText,
  bytes: ShortBytes,
  n: Int,
) {
  expect_damage_is_noticed<Row>((Descending { value: text }, bytes, n))
}
