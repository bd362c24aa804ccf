// The string format one byte at a time, written from its description in README.md.

pub fn key(string: [u8]) -> List<u8> {
  var out = List<u8>()
  for byte in string {
    match byte {
      0 => out.extend([1, 1])
      1 => out.extend([1, 2])
      else => out.push(byte)
    }
  }

  out + [0]
}

// Returns the string that has this key, or none if there isn't one.
pub fn string_of(bytes: [u8]) -> List<u8>? {
  var string = List<u8>(), rest = bytes
  loop {
    (byte, size) = match rest {
      [0] => return string
      [1, 1, ..] => (u8(0), 2)
      [1, 2, ..] => (u8(1), 2)
      [first, ..] if first >= 2 => (first, 1)
      else => return none
    }

    string.push(byte)
    rest = rest[size..]
  }
}

pub fn inverted(bytes: [u8]) -> List<u8> { bytes.map(byte => ~byte) }
