// Writes and reads the bytes of a single field. README.md describes the format.
//
// No field's bytes are a prefix of those of another value of its type. So two keys first differ
// inside the first field in which their tuples differ, and inverting that field reverses its order.

// A caller that says this can't release if it reaches a `panic`, even one that never runs.
must not panic

import masks
import ./scheme

pub type Order = ascending | descending

// Why some bytes aren't a key. Each case has the offset at which the problem starts.
pub type Malformed =
  | truncated(Size)
  | bad_escape(Size)
  | not_utf8(Size)
  | broken_rule(Size)
  | trailing_bytes(Size)
  | bad_tag(Size)

Malformed is Shown {
  fn text(self) -> Text {
    match self {
      :truncated(at) => "the key ends inside the field that starts at byte {at}"
      :bad_escape(at) => "the escape at byte {at} stands for nothing"
      :not_utf8(at) => "the text that starts at byte {at} isn't UTF-8"
      :broken_rule(at) => "the value at byte {at} breaks a rule of its type"
      :trailing_bytes(at) => "there's more after the key's last field, at byte {at}"
      :bad_tag(at) => "the tag at byte {at} stands for nothing"
    }
  }
}

// A string ends in the terminator. Inside it, 0 is written as 1 1, and 1 as 1 2. So the terminator
// sorts before anything that could come in its place, and the other bytes keep their order.
const terminator: u8 = 0
const escape: u8 = 1

// The number of bytes in an integer field.
pub type Width = Int where it == 1 or it == 2 or it == 4 or it == 8

// Returns the order of a field that's declared `inner`, in a record that's itself in this order.
pub table Order.nested(self, inner: Order) -> Order {
  :ascending  | :ascending  => :ascending
  :descending | :descending => :ascending
  _           | _           => :descending
}

// What a field's bytes are XORed with, eight at a time.
fn Order.mask(self) -> u64 {
  match self {
    :ascending => 0
    :descending => u64.max_value()
  }
}

// Appends the low `width` bytes of `bits`, most significant first.
pub inline fn put_integer(edit out: List<u8>, bits: u64, width: Width, order: Order) {
  claim out == old out + scheme.integer_field(bits % pow256(width), width, order)

  stored = bits ^ order.mask()
  var bytes = [u8(0); 8]
  match width {
    1 => bytes[0] = u8.wrap(stored)
    2 => bytes.store_be16(0, u16.wrap(stored))
    4 => bytes.store_be32(0, u32.wrap(stored))
    else => bytes.store_be64(0, stored)
  }

  spec field = scheme.integer_field(bits % pow256(width), width, order)
  prove big_endian(bytes[..width]) == stored % pow256(width)
  proof scheme.inverting_counts_down(bits, width)
  proof big_endian_order(bytes[..width], field)
  out.extend(bytes[..width])  // This is one store, where `put_be64` makes two.
}

// A tag is one byte that says which of a few things comes next, such as a value or its absence.
pub inline fn put_tag(edit out: List<u8>, tag: u8, order: Order) {
  claim out == old out + scheme.tag_field(tag, order)

  out.push(tag ^ u8.wrap(order.mask()))
}

// Strings are handled a block at a time. Most fit in one, and with AVX-512 part of a block is
// loaded or stored by a single instruction, so no branch depends on how long such a string is.
const block_size = 64
type Block = [u8; block_size]

// Returns the bytes, followed by zeros.
inline fn padded(bytes: [u8]) -> Block {
  require bytes.size <= block_size
  claim every k in 0..block_size {
    result[k] == if k < bytes.size { bytes[k] } else { 0 }
  }

  var block = [u8(0); block_size]
  block[..bytes.size].copy_from(bytes)
  block
}

// Inverts a block if it's descending.
inline fn oriented(block: Block, order: Order) -> Block {
  claim every k in 0..block_size { result[k] == scheme.stored(block[k], order) }

  mask = u8.wrap(order.mask())
  var out = [u8(0); block_size]
  for k in 0..block_size { out[k] = block[k] ^ mask }
  out
}

// Returns a bit for each of a block's bytes, which is set for a terminator or an escape.
inline fn special_bits(block: Block) -> u64 { masks.bitmask_x64(k => block[k] <= escape) }

// Appends a string's bytes, escaped, and then the terminator.
pub inline fn put_string(edit out: List<u8>, string: [u8], order: Order) {
  claim out == old out + scheme.string_field(string, order)

  if string.size < block_size {
    block = padded(string)
    if special_bits(block).trailing_zeros() == string.size {
      // The first byte of padding is the terminator.
      out.extend(oriented(block, order)[..string.size + 1])
      return
    }
  }

  put_any_string(edit out, string, order)
}

simd fn put_any_string(edit out: List<u8>, string: [u8], order: Order) {
  claim out == old out + scheme.string_field(string, order)

  var rest = string
  while rest.size > 0 {
    invariant out + scheme.string_field(rest, order) == old out + scheme.string_field(string, order)

    size = min(rest.size, block_size)
    block = padded(rest[..size])
    if special_bits(block).trailing_zeros() == size {
      proof scheme.ordinary_bytes(rest[..size], oriented(block, order)[..size], order)
      out.extend(oriented(block, order)[..size])
    } else {
      put_escaped(edit out, rest[..size], order)
    }

    rest = rest[size..]
  }

  put_terminator(edit out, order)
}

// Escapes come at places that can't be predicted, so this doesn't branch on them. It stores an
// escape before every byte, and overwrites those that aren't needed.
inline fn put_escaped(edit out: List<u8>, bytes: [u8], order: Order) {
  require bytes.size <= block_size
  claim out == old out + scheme.escaped(bytes, order)

  mask = u8.wrap(order.mask())
  var escaped = [u8(0); 2 * block_size], size = 0
  for at, byte in bytes {
    invariant size <= 2 * at and escaped[..size] == scheme.escaped(bytes[..at], order)

    proof scheme.one_more_byte(bytes, at, order)
    extra = Int(byte <= escape)
    escaped[size] = escape ^ mask
    escaped[size + extra] = u8(byte + extra) ^ mask
    size += 1 + extra
  }

  out.extend(escaped[..size])
}

// Appends one byte of a string, for a string whose bytes can't be borrowed together.
pub inline fn put_string_byte(edit out: List<u8>, byte: u8, order: Order) {
  claim out == old out + scheme.escaped([byte], order)

  mask = u8.wrap(order.mask())
  if byte <= escape {
    out.extend([escape ^ mask, (byte + 1) ^ mask])
  } else {
    out.push(byte ^ mask)
  }
}

// Ends a string that was appended in that way.
pub inline fn put_terminator(edit out: List<u8>, order: Order) {
  claim out == old out + [scheme.stored(0, order)]

  out.push(terminator ^ u8.wrap(order.mask()))
}

pub type Reader { input: [u8], pub readonly at: Size } where at <= input.size

pub fn Reader.new(input: [u8]) -> Reader { Reader { input, at: 0 } }

// The bytes that haven't been read yet.
pub spec fn Reader.rest(self) -> [u8] { @input[@at..] }

// True if `field` comes next.
pub spec fn Reader.is_before(self, field: [u8]) -> Bool { @rest().starts_with(field) }

// True if reading just `field` takes `earlier` to this reader.
pub spec fn Reader.is_past(self, field: [u8], earlier: Reader) -> Bool {
  @input == earlier.input and @at == earlier.at + field.size and @input[earlier.at..@at] == field
}

// Reads an integer field into the low `width` bytes of the result. The caller drops the others.
pub inline fn Reader.integer(edit self, width: Width, order: Order) -> u64 fails Malformed {
  claim succeeds == ((old self).rest().size >= width)
  claim if succeeds {
    @is_past(scheme.integer_field(result % pow256(width), width, order), old self)
  }

  if @input.size - @at < width { fail :truncated(@at) }
  stored: u64 = match width {
    1 => @input[@at]
    2 => @input.load_be16(@at)
    4 => @input.load_be32(@at)
    else => @input.load_be64(@at)
  }

  spec bytes = @input[@at..@at + width]
  spec field = scheme.integer_field((stored ^ order.mask()) % pow256(width), width, order)
  prove big_endian(bytes) == stored
  proof scheme.inverting_counts_down(stored, width)
  proof big_endian_order(bytes, field)
  @at += width
  stored ^ order.mask()
}

// Reads a tag, which has to be below `count`.
pub inline fn Reader.tag(edit self, count: Int, order: Order) -> u8 fails Malformed {
  claim succeeds == ((old self).rest().first() is some(byte) and scheme.stored(byte, order) < count)
  claim if succeeds {
    result < count and @is_past(scheme.tag_field(result, order), old self)
  }

  if @at == @input.size { fail :truncated(@at) }
  tag = @input[@at] ^ u8.wrap(order.mask())
  if tag >= count { fail :bad_tag(@at) }
  @at += 1
  tag
}

// Returns the input's block at an offset, as it would be in an ascending field. Its bytes past the
// input's end mean nothing.
inline fn Reader.block(self, at: Size, order: Order) -> Block {
  require at <= @input.size
  claim every k in 0..min(block_size, @input.size - at) {
    result[k] == scheme.stored(@input[at + k], order)
  }

  // A whole block loads sooner than part of one. The margin is there to make this branch easy to
  // predict, since separate keys often have sizes on both sides of a block's.
  rest = @input[at..]
  var block = [u8(0); block_size]
  if rest.size >= 4 * block_size {
    block.copy_from(rest[..block_size])
  } else {
    block = padded(rest[..min(rest.size, block_size)])
  }

  oriented(block, order)
}

// A string below this size is read into an allocation of this size. Storing all of that, and always
// asking the allocator for the same, is faster than fitting it to the string.
const short_size = 32

// Returns the size of the string that starts `block`, if it's short and has no byte that's unusual.
// The terminator has to count as unusual.
inline fn Reader.short_string_size(self, block: Block, is_unusual: fn(u8) -> Bool) -> Size? {
  size = masks.bitmask_x64(k => is_unusual(block[k])).trailing_zeros()
  end = masks.bitmask_x64(k => block[k] == terminator).trailing_zeros()
  if size == end and size < short_size and size < @input.size - @at { size } else { none }
}

// Reads a string field, and returns its bytes with the escapes undone.
pub inline fn Reader.string(edit self, order: Order) -> List<u8> fails Malformed {
  claim if succeeds { @is_past(scheme.string_field(result, order), old self) }
  claim every string: List<u8> {
    if (old self).is_before(scheme.string_field(string, order)) { succeeds and result == string }
  }

  proof scheme.fields_are_recognized(@rest(), order)
  block = @block(@at, order)
  size = @short_string_size(block, byte => byte <= escape) else return @any_string(order)

  proof scheme.ordinary_bytes(block[..size], @input[@at..@at + size], order)
  @at += size + 1
  var string = block[..short_size].list()
  string.truncate(size)
  string
}

simd fn Reader.any_string(edit self, order: Order) -> List<u8> fails Malformed {
  claim if succeeds { @is_past(scheme.string_field(result, order), old self) }
  claim succeeds == scheme.starts_with_field((old self).rest(), order)

  var string = List<u8>(), at = @at, is_after_escape = false
  loop {
    invariant @input[@at..at] == scheme.partly_escaped(string, is_after_escape, order)

    block = @block(at, order)
    size = min(masks.bitmask_x64(k => block[k] == terminator).trailing_zeros(), @input.size - at)
    if special_bits(block).trailing_zeros() >= size and not is_after_escape {
      proof scheme.ordinary_bytes(block[..size], @input[at..at + size], order)
      string.extend(block[..size])
    } else {
      // As in `put_escaped`, this stores every byte, and overwrites those that are escapes.
      var unescaped = [u8(0); block_size], count = 0
      for k in 0..size {
        // The input so far spells what's been kept, and perhaps half of an escape.
        invariant @input[@at..at + k]
          == scheme.partly_escaped(string + unescaped[..count], is_after_escape, order)

        byte = block[k]
        proof scheme.next_byte(
          @input,
          @at,
          at + k,
          string + unescaped[..count],
          is_after_escape,
          order,
        )
        if is_after_escape & (byte > 2) { fail :bad_escape(at + k - 1) }
        unescaped[count] = u8(byte - Int(is_after_escape))
        is_after_escape = (byte == escape) & (not is_after_escape)
        count += Int(not is_after_escape)
      }

      string.extend(unescaped[..count])
    }

    at += size
    proof scheme.next_byte(@input, @at, at, string, is_after_escape, order)
    if at == @input.size { fail :truncated(@at) }
    if size < block_size {
      if is_after_escape { fail :bad_escape(at - 1) }
      @at = at + 1
      return string
    }
  }
}

// Returns where one of the next string's bytes is stored, given its index in that string.
pub fn Reader.offset_in_string(self, index: Size, order: Order) -> Size fails Malformed {
  var reader = copy self
  for _ in 0..index {
    if u8.wrap(reader.integer(1, order)) == escape { _ = reader.integer(1, order) }
  }

  reader.at
}

// Reads a text field. A short one that's all ASCII needs no other check that it's UTF-8.
pub inline fn Reader.text(edit self, order: Order) -> Text fails Malformed {
  claim if succeeds { @is_past(scheme.string_field(result, order), old self) }
  claim every text: Text {
    if (old self).is_before(scheme.string_field(text, order)) { succeeds and result == text }
  }

  proof scheme.fields_are_recognized(@rest(), order)
  block = @block(@at, order)

  // As a signed number, a byte that isn't ASCII is below the escape too.
  size = @short_string_size(block, byte => i8.wrap(byte) <= i8(escape)) else return @any_text(order)

  proof scheme.ordinary_bytes(block[..size], @input[@at..@at + size], order)
  @at += size + 1
  var ascii = [Ascii(0); short_size]
  for k in 0..short_size { ascii[k] = block[k] & 0x7f }  // This only changes bytes past the text.
  var text = ascii.list()
  text.truncate(size)
  prove Text.of(text).bytes == block[..size]
  Text.of(text)
}

simd fn Reader.any_text(edit self, order: Order) -> Text fails Malformed {
  claim if succeeds { @is_past(scheme.string_field(result, order), old self) }
  claim every text: Text {
    if (old self).is_before(scheme.string_field(text, order)) { succeeds and result == text }
  }

  start = @at
  @string(order).into_text() else fail :not_utf8(start)
}
