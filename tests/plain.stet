// The string format one byte at a time, written from its description in README.md.
import regatta_keys { Malformed }

pub fn key(string: [u8]) -> List<u8> {
  var out = List<u8>()
  for byte in string {
    match byte {
      0 => out.extend([1, 1])
      1 => out.extend([1, 2])
      else => out.push(byte)
    }
  }

  out + [0]
}

// Returns the string that has this key, or none if there isn't one.
pub fn string_of(bytes: [u8]) -> List<u8>? {
  var string = List<u8>(), rest = bytes
  loop {
    (byte, size) = match rest {
      [0] => return string
      [1, 1, ..] => (u8(0), 2)
      [1, 2, ..] => (u8(1), 2)
      [first, ..] if first >= 2 => (first, 1)
      else => return none
    }

    string.push(byte)
    rest = rest[size..]
  }
}

// Returns the string whose key starts these bytes and that key's size, or says what's wrong.
pub fn first_string(bytes: [u8]) -> (List<u8>, Size) fails Malformed {
  var string = List<u8>(), at: Size = 0
  loop {
    (byte, size) = match bytes[at..] {
      [] | [1] => fail :truncated(0)
      [0, ..] => return (string, at + 1)
      [1, 1, ..] => (u8(0), 2)
      [1, 2, ..] => (u8(1), 2)
      [1, ..] => fail :bad_escape(at)
      [first, ..] => (first, 1)
    }

    string.push(byte)
    at += size
  }
}

pub fn first_text(bytes: [u8]) -> (Text, Size) fails Malformed {
  (string, size) = first_string(bytes)
  (string.into_text() else fail :not_utf8(0), size)
}

pub fn inverted(bytes: [u8]) -> List<u8> { bytes.map(byte => ~byte) }
