// The keys of texts. fields.stet escapes their bytes.
part of regatta_keys

Text is Sortable {
  fn key_summary() -> Summary { Summary { has_string: true } }
  inline fn unescaped_key_size(self) -> Int { @size + 1 }
  spec fn key(self, order: Order) -> [u8] { scheme.string_field(self, order) }

  inline fn write(self, edit out: List<u8>, order: Order) {
    claim out == old out + @key(order)

    fields.put_string(edit out, self, order)
  }

  inline fn read(edit reader: Reader, order: Order) -> Text {
    claim if succeeds { reader.is_past(result.key(order), old reader) }

    reader.text(order)
  }
}

// A borrowed string has the same key as an owned one, so a tuple needn't copy what it names. It
// can't be read back as a borrow, since a key doesn't hold the string's own bytes.

Str is Sortable {
  fn key_summary() -> Summary { Summary { has_string: true } }
  inline fn unescaped_key_size(self) -> Int { @size + 1 }
  spec fn key(self, order: Order) -> [u8] { scheme.string_field(self, order) }

  inline fn write(self, edit out: List<u8>, order: Order) {
    claim out == old out + @key(order)

    fields.put_string(edit out, self, order)
  }

  fn read(edit _reader: Reader, _order: Order) -> Str { borrow_was_decoded() }
}

fn borrow_was_decoded() -> never { panic("only a type that's Owned can be decoded") }
