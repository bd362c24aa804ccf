// The keys of choices, optionals and booleans. Each starts with a tag, which says what it holds.
part of regatta_keys

// The key of a choice is its case's position, and then that case's values. A case that's marked
// descending reverses just those.
every variant of Sortable is Sortable {
  fn key_summary() -> Summary {
    type_checks.check_nesting(Self.facts.name, Self.facts.nests)
    type_checks.check_case_count(Self.facts.name, Self.facts.size)
    var summary = Summary {}
    for case in Self {
      for _<F> in case { summary.include(F.key_summary()) }
    }

    summary
  }

  inline fn unescaped_key_size(self) -> Int {
    var size = 1
    match self {
      for case(values) => {
        for part in case {
          size = size.saturating_add(values[part].unescaped_key_size())
        }
      }
    }

    size
  }

  spec fn key(self, order: Order) -> [u8] {
    var key = List<u8>()
    match self {
      for case(values) => {
        key += scheme.tag_field(u8(case.index), order)
        for part in case {
          key += values[part].key(order.nested(case.note else :ascending))
        }
      }
    }

    key
  }

  inline fn write(self, edit out: List<u8>, order: Order) {
    claim out == old out + @key(order)

    match self {
      for case(values) => {
        fields.put_tag(edit out, u8(case.index), order)
        for part in case {
          values[part].write(edit out, order.nested(case.note else :ascending))
        }
      }
    }
  }

  inline fn read(edit reader: Reader, order: Order) -> Self {
    claim if succeeds { reader.is_past(result.key(order), old reader) }

    match Int(reader.tag(Self.facts.size, order)) {
      for case in Self => case {
        for _<F> => F.read(edit reader, order.nested(case.note else :ascending))
      }
      else => never
    }
  }
}

// An absent value comes last, so that a boat with no time follows those that have one.
const present: u8 = 0
const absent: u8 = 1

Optional<T: Sortable> is Sortable {
  fn key_summary() -> Summary { T.key_summary() }

  inline fn unescaped_key_size(self) -> Int {
    if self is some(value) { value.unescaped_key_size().saturating_add(1) } else { 1 }
  }

  spec fn key(self, order: Order) -> [u8] {
    match self {
      some(value) => scheme.tag_field(0, order) + value.key(order)
      none => scheme.tag_field(1, order)
    }
  }

  inline fn write(self, edit out: List<u8>, order: Order) {
    if self is some(value) {
      fields.put_tag(edit out, present, order)
      value.write(edit out, order)
    } else {
      fields.put_tag(edit out, absent, order)
    }
  }

  inline fn read(edit reader: Reader, order: Order) -> T? {
    if reader.tag(2, order) == present { some(T.read(edit reader, order)) } else { none }
  }
}

Bool is Sortable {
  inline fn unescaped_key_size(self) -> Int { 1 }

  spec fn key(self, order: Order) -> [u8] {
    scheme.tag_field(if self { 1 } else { 0 }, order)
  }

  inline fn write(self, edit out: List<u8>, order: Order) {
    claim out == old out + @key(order)

    fields.put_tag(edit out, u8(self), order)
  }

  inline fn read(edit reader: Reader, order: Order) -> Bool {
    claim if succeeds { reader.is_past(result.key(order), old reader) }

    reader.tag(2, order) == 1
  }
}
