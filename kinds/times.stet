// The keys of times and decimals. Each is a distinct Int, and has that Int's key. But Stet gives
// them no parts, so the code for other distinct types can't reach it.
part of regatta_keys

Duration is Sortable {
  inline fn unescaped_key_size(self) -> Int { 8 }
  spec fn key(self, order: Order) -> [u8] { Sortable.key(@micros(), order) }

  inline fn write(self, edit out: List<u8>, order: Order) {
    claim out == old out + @key(order)

    Sortable.write(@micros(), edit out, order)
  }

  inline fn read(edit reader: Reader, order: Order) -> Duration {
    claim if succeeds { reader.is_past(result.key(order), old reader) }

    start = reader.at
    Duration.checked_from_micros(Sortable.read<Int>(edit reader, order))
      else fail Malformed.broken_rule(start)
  }
}

Moment is Sortable {
  inline fn unescaped_key_size(self) -> Int { 8 }
  spec fn key(self, order: Order) -> [u8] { Sortable.key(@micros(), order) }

  inline fn write(self, edit out: List<u8>, order: Order) {
    claim out == old out + @key(order)

    Sortable.write(@micros(), edit out, order)
  }

  inline fn read(edit reader: Reader, order: Order) -> Moment {
    claim if succeeds { reader.is_past(result.key(order), old reader) }

    start = reader.at
    Moment.checked_from_micros(Sortable.read<Int>(edit reader, order))
      else fail Malformed.broken_rule(start)
  }
}

// A Decimal that has a `where` is a wrapper around one of these, so its rule is tested there.
every Decimal is Sortable {
  inline fn unescaped_key_size(self) -> Int { 8 }
  spec fn key(self, order: Order) -> [u8] { Sortable.key(@units, order) }

  inline fn write(self, edit out: List<u8>, order: Order) {
    claim out == old out + @key(order)

    Sortable.write(@units, edit out, order)
  }

  inline fn read(edit reader: Reader, order: Order) -> Self {
    claim if succeeds { reader.is_past(result.key(order), old reader) }

    Self.units(Sortable.read<Int>(edit reader, order))
  }
}
