// Writes and reads the bytes of a single field. README.md describes the format.
//
// No field's bytes are a prefix of those of another value of its type. So two keys first differ
// inside the first field in which their tuples differ, and inverting that field reverses its order.

import ./scheme

pub type Order = ascending | descending

// Why some bytes aren't a key. Each case has the offset at which the problem starts.
pub type Malformed =
  | truncated(Size)
  | bad_escape(Size)
  | not_utf8(Size)
  | broken_rule(Size)
  | trailing_bytes(Size)

Malformed is Shown {
  fn text(self) -> Text {
    match self {
      :truncated(at) => "the key ends inside the field that starts at byte {at}"
      :bad_escape(at) => "the escape at byte {at} stands for nothing"
      :not_utf8(at) => "the text that starts at byte {at} isn't UTF-8"
      :broken_rule(at) => "the value at byte {at} breaks a rule of its type"
      :trailing_bytes(at) => "there's more after the key's last field, at byte {at}"
    }
  }
}

// A string ends in the terminator. Inside it, 0 is written as 1 1, and 1 as 1 2. So the terminator
// sorts before anything that could come in its place, and the other bytes keep their order.
const terminator: u8 = 0
const escape: u8 = 1

// The number of bytes in an integer field.
pub type Width = Int where it == 1 or it == 2 or it == 4 or it == 8

// Returns the order of a field that's declared `inner`, in a record that's itself in this order.
pub table Order.nested(self, inner: Order) -> Order {
  :ascending  | :ascending  => :ascending
  :descending | :descending => :ascending
  _           | _           => :descending
}

// What a field's bytes are XORed with, eight at a time.
fn Order.mask(self) -> u64 {
  match self {
    :ascending => 0
    :descending => u64.max_value()
  }
}

// Appends the low `width` bytes of `bits`, most significant first.
pub inline fn put_integer(edit out: List<u8>, bits: u64, width: Width, order: Order) {
  stored = bits ^ order.mask()
  match width {
    1 => out.push(u8.wrap(stored))
    2 => out.put_be16(u16.wrap(stored))
    4 => out.put_be32(u32.wrap(stored))
    else => out.put_be64(stored)
  }
}

// Appends a string's bytes, escaped, and then the terminator.
pub fn put_string(edit out: List<u8>, string: [u8], order: Order) {
  tested claim out == old out + scheme.string_field(string, order)

  mask = order.mask()
  var rest = string
  loop {
    // Storing a whole word and dropping its end is faster than copying a varying number of bytes.
    word = rest.load_le64_padded()
    count = plain_count(word)
    start = out.size
    out.put_le64(word ^ mask)
    if count >= rest.size and count < 8 {
      out.truncate(start + count + 1)  // The word's first byte of padding is the terminator.
      return
    }

    rest = rest[count..]
    if count < 8 {
      out.truncate(start + count)
      out.push(escape ^ u8.wrap(mask))
      out.push((rest[0] + 1) ^ u8.wrap(mask))
      rest = rest[1..]
    }
  }
}

// Returns how many of a word's bytes, from the lowest, come before any terminator or escape.
fn plain_count(word: u64) -> Int {
  // Subtracting 2 turns on a byte's top bit only if it's 0 or 1. Its borrow may mark higher bytes
  // too, but never lower ones.
  marks = (word -% 0x0202_0202_0202_0202) & ~word & 0x8080_8080_8080_8080
  marks.trailing_zeros() / 8
}

pub type Reader { input: [u8], pub readonly at: Size } where at <= input.size

pub fn Reader.new(input: [u8]) -> Reader { Reader { input, at: 0 } }

// Reads an integer field into the low `width` bytes of the result. The caller drops the others.
pub inline fn Reader.integer(edit self, width: Width, order: Order) -> u64 fails Malformed {
  if @input.size - @at < width { fail :truncated(@at) }
  stored: u64 = match width {
    1 => @input[@at]
    2 => @input.load_be16(@at)
    4 => @input.load_be32(@at)
    else => @input.load_be64(@at)
  }

  @at += width
  stored ^ order.mask()
}

// Reads a string field, and returns its bytes with the escapes undone.
pub fn Reader.string(edit self, order: Order) -> List<u8> fails Malformed {
  mask = order.mask()
  var string = List<u8>(), at = @at
  loop {
    word = @input[at..].load_le64_padded() ^ mask
    count = plain_count(word)
    if count >= @input.size - at { fail :truncated(@at) }

    size = string.size
    string.put_le64(word)
    string.truncate(size + count)
    at += count
    if count == 8 { continue }

    if @input[at] ^ u8.wrap(mask) == terminator {
      @at = at + 1
      return string
    }

    code = (@input.get(at + 1) else fail :truncated(@at)) ^ u8.wrap(mask)
    if code != 1 and code != 2 { fail :bad_escape(at) }
    string.push(code - 1)
    at += 2
  }
}

pub fn Reader.text(edit self, order: Order) -> Text fails Malformed {
  start = @at
  @string(order).into_text() else fail :not_utf8(start)
}
