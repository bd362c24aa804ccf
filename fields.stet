// Writes and reads the bytes of a single field. README.md describes the format.
//
// No field's bytes are a prefix of those of another value of its type. So two keys first differ
// inside the first field in which their tuples differ, and inverting that field reverses its order.

pub type Order = ascending | descending

// Why some bytes aren't a key. Each case has the offset at which the problem starts.
pub type Malformed = truncated(Size) | broken_rule(Size) | trailing_bytes(Size)

Malformed is Shown {
  fn text(self) -> Text {
    match self {
      :truncated(at) => "the key ends inside the field that starts at byte {at}"
      :broken_rule(at) => "the value at byte {at} breaks a rule of its type"
      :trailing_bytes(at) => "there's more after the key's last field, at byte {at}"
    }
  }
}

// The number of bytes in an integer field.
pub type Width = Int where it == 1 or it == 2 or it == 4 or it == 8

// Returns the order of a field that's declared `inner`, in a record that's itself in this order.
pub table Order.nested(self, inner: Order) -> Order {
  :ascending  | :ascending  => :ascending
  :descending | :descending => :ascending
  _           | _           => :descending
}

// What a field's bytes are XORed with, eight at a time.
fn Order.mask(self) -> u64 {
  match self {
    :ascending => 0
    :descending => u64.max_value()
  }
}

// Appends the low `width` bytes of `bits`, most significant first.
pub inline fn put_integer(edit out: List<u8>, bits: u64, width: Width, order: Order) {
  stored = bits ^ order.mask()
  match width {
    1 => out.push(u8.wrap(stored))
    2 => out.put_be16(u16.wrap(stored))
    4 => out.put_be32(u32.wrap(stored))
    else => out.put_be64(stored)
  }
}

pub type Reader { input: [u8], pub readonly at: Size } where at <= input.size

pub fn Reader.new(input: [u8]) -> Reader { Reader { input, at: 0 } }

// Reads an integer field into the low `width` bytes of the result. The caller drops the others.
pub inline fn Reader.integer(edit self, width: Width, order: Order) -> u64 fails Malformed {
  if @input.size - @at < width { fail :truncated(@at) }
  stored: u64 = match width {
    1 => @input[@at]
    2 => @input.load_be16(@at)
    4 => @input.load_be32(@at)
    else => @input.load_be64(@at)
  }

  @at += width
  stored ^ order.mask()
}
