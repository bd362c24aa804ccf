// The keys of lists. An ordinary list has a marker before each item, and a list of unsigned bytes
// is a string. Both end in a zero, which sorts before any item.
part of regatta_keys

const list_end: u8 = 0
const next_item: u8 = 1

// A borrowed list has the key of an owned one.
trait Sequence {
  type Item: Sortable
  items(self) -> [Self.Item] uses nothing
}

every Sequence is Sortable {
  fn key_summary() -> Summary {
    // This comes first, since `key_is_a_byte` would never return for a type that contains itself.
    summary = Self.Item.key_summary()
    Summary { ..summary, has_string: summary.has_string or Self.Item.key_is_a_byte() }
  }

  inline fn unescaped_key_size(self) -> Int {
    var size = @items().size + 1
    if not Self.Item.key_is_a_byte() {
      for item in @items() { size = size.saturating_add(item.unescaped_key_size()) }
    }

    size
  }

  inline fn write(self, edit out: List<u8>, order: Order) {
    Self.Item.write_list_key(@items(), edit out, order)
  }
}

List<T: Sortable> is Sequence, Sortable {
  inline fn items(self) -> [T] { self }
  spec fn key(self, order: Order) -> [u8] { T.list_key(self, order) }

  inline fn read(edit reader: Reader, order: Order) -> List<T> {
    T.read_list_key(edit reader, order)
  }
}

Slice<T: Sortable> is Sequence, Sortable {
  inline fn items(self) -> [T] { self }
  spec fn key(self, order: Order) -> [u8] { T.list_key(self, order) }
  fn read(edit _reader: Reader, _order: Order) -> [T] { borrow_was_decoded() }
}

inline fn write_items<T: Sortable>(items: [T], edit out: List<u8>, order: Order) {
  claim out == old out + items_key(items, order) + scheme.tag_field(0, order)

  for at, item in items {
    invariant out == old out + items_key(items[..at], order)

    if item.key_byte() is some(byte) {
      fields.put_string_byte(edit out, byte, order)
    } else {
      fields.put_tag(edit out, next_item, order)
      item.write(edit out, order)
    }
  }

  fields.put_tag(edit out, list_end, order)
}

inline fn read_items<T: Sortable>(edit reader: Reader, order: Order) -> List<T> fails Malformed {
  claim if succeeds {
    reader.is_past(items_key(result, order) + scheme.tag_field(0, order), old reader)
  }

  var items = List<T>()
  if T.key_is_a_byte() {
    at_start = copy reader
    string = reader.string(order)
    items.reserve(string.size)
    for at, byte in string {
      invariant items_key(items, order) == scheme.escaped(string[..at], order)

      item =
        T.from_key_byte(byte) else fail Malformed.broken_rule(at_start.offset_in_string(at, order))

      items.push(item)
    }

    return items
  }

  loop {
    invariant reader.is_past(items_key(items, order), old reader)
    decreases reader.rest().size

    if reader.tag(2, order) == list_end { return items }
    items.push(T.read(edit reader, order))
  }
}

// If nothing in the package gave those two a type, `stet add` would try their claims for one about
// which nothing is known, and fail. test/caller.sh checks that it doesn't.
internal fn rewritten_flags(key: [u8]) -> List<u8> fails Malformed {
  encode(decode<List<Bool>>(key))
}

// A list's key, up to its end marker.
spec fn items_key<T: Sortable>(items: [T], order: Order) -> [u8] {
  items.flat_map(item => item_key(item, order))
}

spec fn item_key<T: Sortable>(item: T, order: Order) -> [u8] {
  if T.key_is_a_byte() {
    scheme.escaped(item.key(:ascending), order)
  } else {
    scheme.tag_field(1, order) + item.key(order)
  }
}

u8 is Sortable {
  inline fn key_is_a_byte() -> Bool { true }
  inline fn key_byte(self) -> u8? { self }
  inline fn from_key_byte(byte: u8) -> u8? { byte }

  // Plain bytes go a block at a time.
  spec fn list_key(items: [u8], order: Order) -> [u8] { scheme.string_field(items, order) }

  inline fn write_list_key(items: [u8], edit out: List<u8>, order: Order) {
    claim out == old out + scheme.string_field(items, order)

    fields.put_string(edit out, items, order)
  }

  inline fn read_list_key(edit reader: Reader, order: Order) -> List<u8> {
    claim if succeeds {
      reader.is_past(scheme.string_field(result, order), old reader)
    }

    claim every string: List<u8> {
      if (old reader).is_before(scheme.string_field(string, order)) {
        succeeds and result == string
      }
    }

    reader.string(order)
  }
}
