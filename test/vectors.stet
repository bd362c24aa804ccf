// Compares a built program's strings with the plain version's. The other tests run vector code a
// lane at a time, so test/vectors.sh runs this on the processor's real instructions.
import codec
import regatta_keys { Descending, RaceResult, Sortable, append, decode_first, encode }
import ../tests/plain
import ../tests/readings { reading }

// Nothing, the special bytes, good and bad escapes, the ends of ASCII, an accent and half of one.
const pieces: List<List<u8>> = [
  [],
  [0x00],
  [0x01],
  [0x01, 0x01],
  [0x01, 0x02],
  [0x01, 0x03],
  [0x02],
  [0x7f],
  [0x80],
  [0xc3, 0xa5],
  [0xc3],
  [0xfe],
  [0xff],
]

fn check(is_same: Bool, bytes: [u8]) {
  if not is_same { panic("the plain version differs for {codec.hex(bytes)}") }
}

fn check_key<T: Sortable>(value: T, key: [u8]) {
  check(encode(value) == key, key)

  var buffer = copy "earlier".bytes
  append(edit buffer, value)
  check(buffer == concat(["earlier", key]), key)
}

fn check_writing(string: List<u8>) {
  key = plain.key(string)
  check_key(string, key)
  check_key(Descending(string), plain.inverted(key))

  class = string.utf8() else return
  result = RaceResult { class, laps: 3, corrected_ms: 258 }
  result_key = key + encode((Descending(3), 258))
  check_key(result, result_key)
  check(
    reading(() => decode_first<RaceResult>(result_key)) == :decoded((result, result_key.size)),
    key,
  )
}

fn check_reading(bytes: [u8]) { check(readings.agree_with_plain(bytes), bytes) }

fn letters(count: Size) -> List<u8> { List.filled_by(count, i => u8('a' + i % 26)) }

fn main() {
  var count = 0

  // Each piece goes at every place in two blocks, and just past them.
  for before in 0..=130 {
    for piece in pieces {
      for after in [0, 1, 31, 64] {
        string = letters(before) + piece + letters(after)
        check_writing(string)
        check_reading(string)

        // A block is loaded in another way if plenty of input follows it.
        for following in [letters(0), letters(300)] {
          check_reading(concat([string, [0], following]))
          check_reading(plain.key(string) + following)
        }

        count += 1
      }
    }
  }

  Console.print("{count} strings agree with the plain version")
}
