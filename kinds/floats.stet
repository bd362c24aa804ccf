// The keys of floating-point numbers. Each is stored as its rank, an unsigned integer that's in the
// same order. Every NaN has one rank, after that of infinity.
//
// -0.0 equals 0.0, so it takes that rank, which leaves their tie to the next field. No number then
// has the rank that the bits of -0.0 or of another NaN would give, and reading refuses those.
part of regatta_keys

F64 is Sortable {
  inline fn unescaped_key_size(self) -> Int { 8 }
  spec fn key(self, order: Order) -> [u8] { scheme.float_field(@bits(), 8, order) }

  inline fn write(self, edit out: List<u8>, order: Order) {
    claim out == old out + @key(order)

    fields.put_integer(edit out, f64_rank(self), 8, order)
  }

  inline fn read(edit reader: Reader, order: Order) -> F64 {
    claim if succeeds { reader.is_past(result.key(order), old reader) }
    claim every written: F64 {
      if (old reader).is_before(written.key(order)) {
        succeeds and if written.is_nan() { result.is_nan() } else { result == written }
      }
    }

    start = reader.at
    rank = reader.integer(8, order)
    number = F64.from_ordered_bits(rank)
    if f64_rank(number) != rank { fail Malformed.broken_rule(start) }
    number
  }
}

inline fn f64_rank(number: F64) -> u64 {
  if number == 0.0 { 1 << 63 } else { number.ordered_bits() }
}

F32 is Sortable {
  inline fn unescaped_key_size(self) -> Int { 4 }
  spec fn key(self, order: Order) -> [u8] { scheme.float_field(@bits(), 4, order) }

  inline fn write(self, edit out: List<u8>, order: Order) {
    claim out == old out + @key(order)

    fields.put_integer(edit out, f32_rank(self), 4, order)
  }

  inline fn read(edit reader: Reader, order: Order) -> F32 {
    claim if succeeds { reader.is_past(result.key(order), old reader) }
    claim every written: F32 {
      if (old reader).is_before(written.key(order)) {
        succeeds and if written.is_nan() { result.is_nan() } else { result == written }
      }
    }

    start = reader.at
    rank = u32.wrap(reader.integer(4, order))
    number = F32.from_ordered_bits(rank)
    if f32_rank(number) != rank { fail Malformed.broken_rule(start) }
    number
  }
}

inline fn f32_rank(number: F32) -> u32 {
  if number == 0.0 { 1 << 31 } else { number.ordered_bits() }
}
