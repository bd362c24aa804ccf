// The keys of floating-point numbers. Each is stored as its rank, an unsigned integer that's in the
// same order. Every NaN has one rank, after that of infinity.
//
// -0.0 equals 0.0, so it takes that rank, which leaves their tie to the next field. No number then
// has the rank that the bits of -0.0 or of another NaN would give, and reading refuses those.
part of regatta_keys

// What differs between F64 and F32.
trait FloatingPoint: Float + Ordered {
  const width: Int

  // These convert to and from `ordered_bits`, which Float doesn't have, in the low `width` bytes.
  order_bits(self) -> u64 uses nothing
  from_order_bits(bits: u64) -> Self uses nothing

  spec field(self, order: Order) -> [u8]
}

every FloatingPoint is Sortable {
  inline fn rank(number: Self) -> u64 {
    if number == 0.0 { 1 << (8 * Self.width - 1) } else { number.order_bits() }
  }

  inline fn unescaped_key_size(self) -> Int { Self.width }
  spec fn key(self, order: Order) -> [u8] { @field(order) }

  inline fn write(self, edit out: List<u8>, order: Order) {
    claim out == old out + @key(order)

    fields.put_integer(edit out, rank(self), Self.width, order)
  }

  inline fn read(edit reader: Reader, order: Order) -> Self {
    claim if succeeds { reader.is_past(result.key(order), old reader) }
    claim every written: Self {
      if (old reader).is_before(written.key(order)) {
        succeeds and if written.is_nan() { result.is_nan() } else { result == written }
      }
    }

    start = reader.at
    stored = reader.integer(Self.width, order) & (u64.max_value() >> (64 - 8 * Self.width))
    number = Self.from_order_bits(stored)
    if rank(number) != stored { fail Malformed.broken_rule(start) }
    number
  }
}

F64 is FloatingPoint {
  width = 8
  inline fn order_bits(self) -> u64 { @ordered_bits() }
  inline fn from_order_bits(bits: u64) -> F64 { F64.from_ordered_bits(bits) }
  spec fn field(self, order: Order) -> [u8] { scheme.float_field(@bits(), 8, order) }
}

F32 is FloatingPoint {
  width = 4
  inline fn order_bits(self) -> u64 { @ordered_bits() }
  inline fn from_order_bits(bits: u64) -> F32 { F32.from_ordered_bits(u32.wrap(bits)) }
  spec fn field(self, order: Order) -> [u8] { scheme.float_field(@bits(), 4, order) }
}
