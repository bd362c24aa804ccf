import regatta_keys { Descending, append, decode, encode }
import ./helpers { expect_same_order, expect_sorted_keys, hex }

test "a signed integer is big-endian, with its sign bit flipped" {
  expect encode(Int.min_value()) == hex("00 00 00 00 00 00 00 00")
  expect encode(-1) == hex("7f ff ff ff ff ff ff ff")
  expect encode(0) == hex("80 00 00 00 00 00 00 00")
  expect encode(0x0102_0304_0506_0708) == hex("81 02 03 04 05 06 07 08")
  expect encode(Int.max_value()) == hex("ff ff ff ff ff ff ff ff")
  expect encode(i32(-2)) == hex("7f ff ff fe")
  expect encode(i16(258)) == hex("81 02")
  expect encode(i8(-128)) == hex("00")
}

test "an unsigned integer is just big-endian" {
  expect encode(u64(0xf102_0304_0506_0708)) == hex("f1 02 03 04 05 06 07 08")
  expect encode(u32(0x0102_0304)) == hex("01 02 03 04")
  expect encode(u16(0xff01)) == hex("ff 01")
  expect encode(u8(7)) == hex("07")
}

test "a descending integer of any width has its bytes inverted" {
  numbers = (
    Descending(i8(-128)),
    Descending(i16(-1)),
    Descending(i32(258)),
    Descending(u32(258)),
    Descending(u64(0)),
  )

  expect_sorted_keys([(numbers, "ff  80 00  7f ff fe fd  ff ff fe fd  ff ff ff ff ff ff ff ff")])
}

test "Ints keep their order" (a: Int, b: Int) { expect_same_order(a, b) }
test "i32s keep their order" (a: i32, b: i32) { expect_same_order(a, b) }
test "i16s keep their order" (a: i16, b: i16) { expect_same_order(a, b) }
test "i8s keep their order" (a: i8, b: i8) { expect_same_order(a, b) }
test "u64s keep their order" (a: u64, b: u64) { expect_same_order(a, b) }
test "u32s keep their order" (a: u32, b: u32) { expect_same_order(a, b) }
test "u16s keep their order" (a: u16, b: u16) { expect_same_order(a, b) }
test "u8s keep their order" (a: u8, b: u8) { expect_same_order(a, b) }

test "appending leaves the earlier bytes alone" (earlier: List<u8>, n: Int) {
  var buffer = copy earlier
  append(edit buffer, n)
  expect buffer == earlier + encode(n)
}

test "an integer with too few or too many bytes is refused" {
  for size in 0..8 {
    expect decode<Int>(List.filled(size, u8(0x80))) fails :truncated(0)
  }

  expect decode<u32>(hex("01 02 03")) fails :truncated(0)
  expect decode<i16>(hex("01")) fails :truncated(0)
  expect decode<u8>([]) fails :truncated(0)
  expect decode<u16>(hex("01 02 00")) fails :trailing_bytes(2)
}
