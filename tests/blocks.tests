// Compares each way of reading a string with the plain version, including why it's refused. Which
// way is taken depends on the string's length, on its bytes, and on how much input follows it.
import regatta_keys { encode }
import sim
import ./helpers { hex }
import ./plain
import ./readings

fn expect_plain_reading(bytes: [u8]) { expect readings.agree_with_plain(bytes) }

// Nothing, good and bad escapes, the ends of ASCII, an accent, half of one, and an inverted zero.
const pieces = ["", "01 01", "01 02", "01 03", "01", "02", "7f", "80", "c3 a5", "c3", "ff"]

test "a string is read as the plain version reads it, whatever its length" {
  before = List.filled_by(each(0..=66), i => u8('0' + i))
  for piece in pieces {
    expect_plain_reading(before + hex(piece))
    expect_plain_reading(before + hex(piece) + [0])
  }
}

test "what follows a string doesn't change how it's read" {
  before = List.filled(each(0, 30, 31, 32, 63, 64), u8('a'))
  after = List.filled(each(1, 64, 300), each(u8(0x00), u8(0x01), u8(0xff)))
  for piece in pieces { expect_plain_reading(before + hex(piece) + [0] + after) }
}

test "generated runs of letters and awkward pieces match the plain version" (runs: u8) {
  var bytes = List<u8>()
  for _ in 0..runs % 8 {
    bytes.grow_by(sim.one_of([0, Sim.below(8), Sim.below(70)]), 'a')
    bytes.extend(hex(sim.one_of(["01 01", "01 02", sim.one_of(pieces)])))
  }

  expect encode(bytes) == plain.key(bytes)
  expect_plain_reading(plain.key(bytes))
  expect_plain_reading(bytes)
  expect_plain_reading(bytes + [0] + bytes)
}
