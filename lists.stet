// The keys of lists. An ordinary list has a marker before each item, and a list of unsigned bytes
// is a string. Both end in a zero, which sorts before any item.
part of regatta_keys

const list_end: u8 = 0
const next_item: u8 = 1

List<T: Sortable + Item> is Sortable {
  fn check_encodable() { T.check_encodable() }
  fn check_decodable() { T.check_decodable() }
  fn key_skips_a_field() -> Bool { T.key_skips_a_field() }
  inline fn key_has_string() -> Bool { T.key_is_a_byte() or T.key_has_string() }
  inline fn unescaped_key_size(self) -> Int { unescaped_list_size(self) }
  spec fn key(self, order: Order) -> [u8] { T.list_key(self, order) }

  inline fn write(self, edit out: List<u8>, order: Order) { T.write_list(self, edit out, order) }

  inline fn read(edit reader: Reader, order: Order) -> List<T> { T.read_list(edit reader, order) }
}

// A borrowed list has the key of an owned one, and is decoded as one.
Slice<T: Sortable + Item> is Sortable {
  fn check_encodable() { T.check_encodable() }
  inline fn key_has_string() -> Bool { T.key_is_a_byte() or T.key_has_string() }
  inline fn unescaped_key_size(self) -> Int { unescaped_list_size(self) }
  spec fn key(self, order: Order) -> [u8] { T.list_key(self, order) }

  inline fn write(self, edit out: List<u8>, order: Order) { T.write_list(self, edit out, order) }

  fn read(edit _reader: Reader, _order: Order) -> [T] { borrow_was_decoded() }
}

inline fn unescaped_list_size<T: Sortable>(items: [T]) -> Int {
  var size = items.size + 1
  if not T.key_is_a_byte() {
    for item in items { size = size.saturating_add(item.unescaped_key_size()) }
  }

  size
}

// A line has to be for every List, so the items' type chooses the code. The claims go here too,
// since those on a generic line would have to hold for a type about which nothing is known.
trait Item {
  internal spec list_key(items: [Self], order: Order) -> [u8]
  internal write_list(items: [Self], edit out: List<u8>, order: Order)
  internal read_list(edit reader: Reader, order: Order) -> List<Self> fails Malformed
}

// Plain bytes go a block at a time.
u8 is Item {
  spec fn list_key(items: [u8], order: Order) -> [u8] { scheme.string_field(items, order) }

  inline fn write_list(items: [u8], edit out: List<u8>, order: Order) {
    claim out == old out + scheme.string_field(items, order)

    fields.put_string(edit out, items, order)
  }

  inline fn read_list(edit reader: Reader, order: Order) -> List<u8> {
    claim if succeeds {
      reader.is_past(scheme.string_field(result, order), old reader)
    }

    claim every string: List<u8> {
      if (old reader).is_before(scheme.string_field(string, order)) {
        succeeds and result == string
      }
    }

    reader.string(order)
  }
}

every other Sortable is Item {
  spec fn list_key(items: [Self], order: Order) -> [u8] {
    items_key(items, order) + scheme.tag_field(0, order)
  }

  inline fn write_list(items: [Self], edit out: List<u8>, order: Order) {
    claim out == old out + Self.list_key(items, order)

    for at, item in items {
      invariant out == old out + items_key(items[..at], order)

      if item.key_byte() is some(byte) {
        fields.put_string_byte(edit out, byte, order)
      } else {
        fields.put_tag(edit out, next_item, order)
        item.write(edit out, order)
      }
    }

    fields.put_tag(edit out, list_end, order)
  }

  inline fn read_list(edit reader: Reader, order: Order) -> List<Self> {
    claim if succeeds { reader.is_past(Self.list_key(result, order), old reader) }

    var items = List<Self>()
    if Self.key_is_a_byte() {
      start = reader.at
      string = reader.string(order)
      items.reserve(string.size)
      for at, byte in string {
        invariant items_key(items, order) == scheme.escaped(string[..at], order)

        item = Self.from_key_byte(byte)
          else fail Malformed.broken_rule(fields.offset_after(start, string[..at]))

        items.push(item)
      }

      return items
    }

    loop {
      invariant reader.is_past(items_key(items, order), old reader)
      decreases reader.rest().size

      if reader.tag(2, order) == list_end { return items }
      items.push(Self.read(edit reader, order))
    }
  }
}

// A list's key, up to its end marker.
spec fn items_key<T: Sortable>(items: [T], order: Order) -> [u8] {
  items.flat_map(item => item_key(item, order))
}

spec fn item_key<T: Sortable>(item: T, order: Order) -> [u8] {
  if T.key_is_a_byte() {
    scheme.escaped(item.key(:ascending), order)
  } else {
    scheme.tag_field(1, order) + item.key(order)
  }
}
