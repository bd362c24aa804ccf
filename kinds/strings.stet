// The keys of texts. A borrowed one has the key of an owned one, so a tuple needn't copy what it
// names. fields.stet escapes their bytes.
part of regatta_keys

// What Text and Str each give, apart from how they're read.
trait Textual { borrowed(self) -> Str uses nothing }

every Textual is Sortable {
  fn key_summary() -> Summary { Summary { has_string: true } }
  inline fn unescaped_key_size(self) -> Int { @borrowed().size + 1 }

  inline fn write(self, edit out: List<u8>, order: Order) {
    claim out == old out + @key(order)

    fields.put_string(edit out, @borrowed(), order)
  }
}

Text is Textual, Sortable {
  inline fn borrowed(self) -> Str { self }
  spec fn key(self, order: Order) -> [u8] { scheme.string_field(self, order) }

  inline fn read(edit reader: Reader, order: Order) -> Text {
    claim if succeeds { reader.is_past(result.key(order), old reader) }

    reader.text(order)
  }
}

Str is Textual, Sortable {
  inline fn borrowed(self) -> Str { self }
  spec fn key(self, order: Order) -> [u8] { scheme.string_field(self, order) }
  fn read(edit _reader: Reader, _order: Order) -> Str { borrow_was_decoded() }
}

// A key doesn't hold a string's or a list's own bytes, so there's nothing in it to borrow.
fn borrow_was_decoded() -> never { panic("only a type that's Owned can be decoded") }
