// The keys of integers. A signed one has its sign bit flipped, which puts the negative numbers
// first.
part of regatta_keys

// What differs from one type of integer to the next. Stet has no trait that converts them all.
trait Integer {
  const width: Int
  const is_signed: Bool

  // These convert to and from two's complement, of which only the low `width` bytes matter.
  low_bits(self) -> u64 uses nothing
  from_low_bits(bits: u64) -> Self uses nothing

  spec field(self, order: Order) -> [u8]
}

every Integer is Sortable {
  inline fn sign_bit() -> u64 { u64(Self.is_signed) << (8 * Self.width - 1) }

  inline fn unescaped_key_size(self) -> Int { Self.width }
  spec fn key(self, order: Order) -> [u8] { @field(order) }

  inline fn write(self, edit out: List<u8>, order: Order) {
    claim out == old out + @key(order)

    fields.put_integer(edit out, @low_bits() ^ sign_bit(), Self.width, order)
  }

  inline fn read(edit reader: Reader, order: Order) -> Self {
    claim if succeeds { reader.is_past(result.key(order), old reader) }

    Self.from_low_bits(reader.integer(Self.width, order) ^ sign_bit())
  }
}

Int is Integer {
  width = 8
  is_signed = true
  inline fn low_bits(self) -> u64 { u64.wrap(self) }
  inline fn from_low_bits(bits: u64) -> Int { Int.wrap(bits) }
  spec fn field(self, order: Order) -> [u8] { scheme.integer_field(self + (1 << 63), 8, order) }
}

i32 is Integer {
  width = 4
  is_signed = true
  inline fn low_bits(self) -> u64 { u64.wrap(self) }
  inline fn from_low_bits(bits: u64) -> i32 { i32.wrap(bits) }
  spec fn field(self, order: Order) -> [u8] { scheme.integer_field(self + (1 << 31), 4, order) }
}

i16 is Integer {
  width = 2
  is_signed = true
  inline fn low_bits(self) -> u64 { u64.wrap(self) }
  inline fn from_low_bits(bits: u64) -> i16 { i16.wrap(bits) }
  spec fn field(self, order: Order) -> [u8] { scheme.integer_field(self + (1 << 15), 2, order) }
}

i8 is Integer {
  width = 1
  is_signed = true
  inline fn low_bits(self) -> u64 { u64.wrap(self) }
  inline fn from_low_bits(bits: u64) -> i8 { i8.wrap(bits) }
  spec fn field(self, order: Order) -> [u8] { scheme.integer_field(self + (1 << 7), 1, order) }
}

u64 is Integer {
  width = 8
  is_signed = false
  inline fn low_bits(self) -> u64 { self }
  inline fn from_low_bits(bits: u64) -> u64 { bits }
  spec fn field(self, order: Order) -> [u8] { scheme.integer_field(self, 8, order) }
}

u32 is Integer {
  width = 4
  is_signed = false
  inline fn low_bits(self) -> u64 { self }
  inline fn from_low_bits(bits: u64) -> u32 { u32.wrap(bits) }
  spec fn field(self, order: Order) -> [u8] { scheme.integer_field(self, 4, order) }
}

u16 is Integer {
  width = 2
  is_signed = false
  inline fn low_bits(self) -> u64 { self }
  inline fn from_low_bits(bits: u64) -> u16 { u16.wrap(bits) }
  spec fn field(self, order: Order) -> [u8] { scheme.integer_field(self, 2, order) }
}

u8 is Integer {
  width = 1
  is_signed = false
  inline fn low_bits(self) -> u64 { self }
  inline fn from_low_bits(bits: u64) -> u8 { u8.wrap(bits) }
  spec fn field(self, order: Order) -> [u8] { scheme.integer_field(self, 1, order) }
}
