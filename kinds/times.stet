// The keys of times and decimals. Each is a distinct Int, and has that Int's key. But Stet gives
// them no parts, so the code for other distinct types can't reach it.
part of regatta_keys

// What differs between the three.
trait Counted {
  count(self) -> Int uses nothing

  // Returns none if the count is out of the type's range.
  from_count(count: Int) -> Self? uses nothing

  spec field(self, order: Order) -> [u8]
}

every Counted is Sortable {
  inline fn unescaped_key_size(self) -> Int { 8 }
  spec fn key(self, order: Order) -> [u8] { @field(order) }

  inline fn write(self, edit out: List<u8>, order: Order) {
    claim out == old out + @key(order)

    Sortable.write(@count(), edit out, order)
  }

  inline fn read(edit reader: Reader, order: Order) -> Self {
    claim if succeeds { reader.is_past(result.key(order), old reader) }

    start = reader.at
    Self.from_count(Sortable.read<Int>(edit reader, order)) else fail Malformed.broken_rule(start)
  }
}

Duration is Counted {
  inline fn count(self) -> Int { @micros() }
  inline fn from_count(count: Int) -> Duration? { Duration.checked_from_micros(count) }
  spec fn field(self, order: Order) -> [u8] { Sortable.key(@micros(), order) }
}

Moment is Counted {
  inline fn count(self) -> Int { @micros() }
  inline fn from_count(count: Int) -> Moment? { Moment.checked_from_micros(count) }
  spec fn field(self, order: Order) -> [u8] { Sortable.key(@micros(), order) }
}

// A Decimal that has a `where` is a wrapper around one of these, so its rule is tested there.
every Decimal is Counted {
  inline fn count(self) -> Int { @units }
  inline fn from_count(count: Int) -> Self? { Self.units(count) }
  spec fn field(self, order: Order) -> [u8] { Sortable.key(@units, order) }
}
