// The keys of integers.
part of regatta_keys

// A signed integer has its sign bit flipped, which puts the negative numbers first.

Int is Sortable {
  inline fn unescaped_key_size(self) -> Int { 8 }
  spec fn key(self, order: Order) -> [u8] { scheme.integer_field(self + (1 << 63), 8, order) }

  inline fn write(self, edit out: List<u8>, order: Order) {
    claim out == old out + @key(order)

    fields.put_integer(edit out, u64.wrap(self) ^ (1 << 63), 8, order)
  }

  inline fn read(edit reader: Reader, order: Order) -> Int {
    claim if succeeds { reader.is_past(result.key(order), old reader) }

    Int.wrap(reader.integer(8, order) ^ (1 << 63))
  }
}

i32 is Sortable {
  inline fn unescaped_key_size(self) -> Int { 4 }
  spec fn key(self, order: Order) -> [u8] { scheme.integer_field(self + (1 << 31), 4, order) }

  inline fn write(self, edit out: List<u8>, order: Order) {
    claim out == old out + @key(order)

    fields.put_integer(edit out, u64.wrap(self) ^ (1 << 31), 4, order)
  }

  inline fn read(edit reader: Reader, order: Order) -> i32 {
    claim if succeeds { reader.is_past(result.key(order), old reader) }

    i32.wrap(reader.integer(4, order) ^ (1 << 31))
  }
}

i16 is Sortable {
  inline fn unescaped_key_size(self) -> Int { 2 }
  spec fn key(self, order: Order) -> [u8] { scheme.integer_field(self + (1 << 15), 2, order) }

  inline fn write(self, edit out: List<u8>, order: Order) {
    claim out == old out + @key(order)

    fields.put_integer(edit out, u64.wrap(self) ^ (1 << 15), 2, order)
  }

  inline fn read(edit reader: Reader, order: Order) -> i16 {
    claim if succeeds { reader.is_past(result.key(order), old reader) }

    i16.wrap(reader.integer(2, order) ^ (1 << 15))
  }
}

i8 is Sortable {
  inline fn unescaped_key_size(self) -> Int { 1 }
  spec fn key(self, order: Order) -> [u8] { scheme.integer_field(self + (1 << 7), 1, order) }

  inline fn write(self, edit out: List<u8>, order: Order) {
    claim out == old out + @key(order)

    fields.put_integer(edit out, u64.wrap(self) ^ (1 << 7), 1, order)
  }

  inline fn read(edit reader: Reader, order: Order) -> i8 {
    claim if succeeds { reader.is_past(result.key(order), old reader) }

    i8.wrap(reader.integer(1, order) ^ (1 << 7))
  }
}

// An unsigned integer has no sign bit to flip.

u64 is Sortable {
  inline fn unescaped_key_size(self) -> Int { 8 }
  spec fn key(self, order: Order) -> [u8] { scheme.integer_field(self, 8, order) }

  inline fn write(self, edit out: List<u8>, order: Order) {
    claim out == old out + @key(order)

    fields.put_integer(edit out, self, 8, order)
  }

  inline fn read(edit reader: Reader, order: Order) -> u64 {
    claim if succeeds { reader.is_past(result.key(order), old reader) }

    reader.integer(8, order)
  }
}

u32 is Sortable {
  inline fn unescaped_key_size(self) -> Int { 4 }
  spec fn key(self, order: Order) -> [u8] { scheme.integer_field(self, 4, order) }

  inline fn write(self, edit out: List<u8>, order: Order) {
    claim out == old out + @key(order)

    fields.put_integer(edit out, self, 4, order)
  }

  inline fn read(edit reader: Reader, order: Order) -> u32 {
    claim if succeeds { reader.is_past(result.key(order), old reader) }

    u32.wrap(reader.integer(4, order))
  }
}

u16 is Sortable {
  inline fn unescaped_key_size(self) -> Int { 2 }
  spec fn key(self, order: Order) -> [u8] { scheme.integer_field(self, 2, order) }

  inline fn write(self, edit out: List<u8>, order: Order) {
    claim out == old out + @key(order)

    fields.put_integer(edit out, self, 2, order)
  }

  inline fn read(edit reader: Reader, order: Order) -> u16 {
    claim if succeeds { reader.is_past(result.key(order), old reader) }

    u16.wrap(reader.integer(2, order))
  }
}

u8 is Sortable {
  inline fn unescaped_key_size(self) -> Int { 1 }
  spec fn key(self, order: Order) -> [u8] { scheme.integer_field(self, 1, order) }

  inline fn write(self, edit out: List<u8>, order: Order) {
    claim out == old out + @key(order)

    fields.put_integer(edit out, self, 1, order)
  }

  inline fn read(edit reader: Reader, order: Order) -> u8 {
    claim if succeeds { reader.is_past(result.key(order), old reader) }

    u8.wrap(reader.integer(1, order))
  }

  inline fn key_is_a_byte() -> Bool { true }
  inline fn key_byte(self) -> u8? { self }
  inline fn from_key_byte(byte: u8) -> u8? { byte }

  // Plain bytes go a block at a time.
  spec fn list_key(items: [u8], order: Order) -> [u8] { scheme.string_field(items, order) }

  inline fn write_list_key(items: [u8], edit out: List<u8>, order: Order) {
    claim out == old out + scheme.string_field(items, order)

    fields.put_string(edit out, items, order)
  }

  inline fn read_list_key(edit reader: Reader, order: Order) -> List<u8> {
    claim if succeeds {
      reader.is_past(scheme.string_field(result, order), old reader)
    }

    claim every string: List<u8> {
      if (old reader).is_before(scheme.string_field(string, order)) {
        succeeds and result == string
      }
    }

    reader.string(order)
  }
}
