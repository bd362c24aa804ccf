// The keys of records and tuples, and of the types that wrap another.
//
// A wrapper is treated as a record with one field, which has no order of its own. The two blocks
// repeat each other because code that goes through a type's parts has to be written for one shape.
// Only a wrapper passes on the members for bytes, so a record of one u8 isn't a byte.
part of regatta_keys

// The key of a tuple or a record is its fields' keys, one after another.
every record of Sortable is Sortable {
  fn key_summary() -> Summary {
    type_checks.check_nesting(Self.facts.name, Self.facts.nests)
    var parts = List<(Str, Summary)>()
    for part<F> in Self { parts.push((part.name, F.key_summary())) }
    Summary.of_fields(Self.facts.name, parts, Self.facts.skipped, Self.facts.rules)
  }

  inline fn unescaped_key_size(self) -> Int {
    var size = 0
    for part in Self { size = size.saturating_add(self[part].unescaped_key_size()) }
    size
  }

  spec fn key(self, order: Order) -> [u8] {
    var key = List<u8>()
    for part in Self {
      key += self[part].key(order.nested(part.note else :ascending))
    }

    key
  }

  inline fn write(self, edit out: List<u8>, order: Order) {
    claim out == old out + @key(order)

    for part in Self {
      self[part].write(edit out, order.nested(part.note else :ascending))
    }
  }

  inline fn read(edit reader: Reader, order: Order) -> Self {
    claim if succeeds { reader.is_past(result.key(order), old reader) }

    start = reader.at
    Self {
      for part<F> => F.read(edit reader, order.nested(part.note else :ascending))
    } catch Unmet(_) {
      fail Malformed.broken_rule(start)
    }
  }
}

// A refined or distinct type has the key of the type beneath it, and a Box or a Frozen has that of
// what it holds.
every wrapper of Sortable is Sortable {
  fn key_summary() -> Summary {
    type_checks.check_nesting(Self.facts.name, Self.facts.nests)
    var parts = List<(Str, Summary)>()
    for _<F> in Self { parts.push(("it", F.key_summary())) }
    Summary.of_fields(Self.facts.name, parts, [], Self.facts.rules)
  }

  inline fn unescaped_key_size(self) -> Int {
    var size = 0
    for part in Self { size = size.saturating_add(self[part].unescaped_key_size()) }
    size
  }

  inline fn key_is_a_byte() -> Bool {
    var found = false
    for _<F> in Self { found = F.key_is_a_byte() }
    found
  }

  inline fn key_byte(self) -> u8? {
    var byte: u8? = none
    for part in Self { byte = self[part].key_byte() }
    byte
  }

  inline fn from_key_byte(byte: u8) -> Self? {
    some(Self { for _<F> => try F.from_key_byte(byte) } catch Unmet(_) { return none })
  }

  spec fn key(self, order: Order) -> [u8] {
    var key = List<u8>()
    for part in Self { key += self[part].key(order) }
    key
  }

  inline fn write(self, edit out: List<u8>, order: Order) {
    claim out == old out + @key(order)

    for part in Self { self[part].write(edit out, order) }
  }

  inline fn read(edit reader: Reader, order: Order) -> Self {
    claim if succeeds { reader.is_past(result.key(order), old reader) }

    start = reader.at
    Self { for _<F> => F.read(edit reader, order) } catch Unmet(_) {
      fail Malformed.broken_rule(start)
    }
  }
}
