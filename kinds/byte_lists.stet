// A list of bytes is a string: its items' one-byte keys, escaped, and then the terminator. So it
// has the key of a text with those bytes. A byte is a u8, even if it's refined, distinct, boxed or
// frozen.
//
// `key_is_a_byte` is the only test of that, and lists.stet then calls `write_string` or
// `read_string` on the items' type. The rest of Sortable's members for bytes are there for speed:
// - Plain u8s are already the bytes that fields.stet handles a block at a time, so nothing has to
//   be converted or copied. Generic code can't ask whether a type is u8, so u8 gives its own
//   `write_string` and `read_string`. It also gives `string_of`, or each proof about a `List<u8>`
//   would have to show that its items' keys spell it.
// - Wrapped bytes go one at a time. Their wrappers pass on `key_byte` and `from_key_byte`, which
//   are faster than a `write` or a `read` for each item.
part of regatta_keys

u8 is Sortable {
  inline fn key_is_a_byte() -> Bool { true }
  inline fn key_byte(self) -> u8? { self }
  inline fn from_key_byte(byte: u8) -> u8? { byte }
  spec fn string_of(items: [u8]) -> [u8] { items }

  inline fn write_string(items: [u8], edit out: List<u8>, order: Order) {
    claim out == old out + scheme.string_field(items, order)

    fields.put_string(edit out, items, order)
  }

  inline fn read_string(edit reader: Reader, order: Order) -> List<u8> {
    claim if succeeds {
      reader.is_past(scheme.string_field(result, order), old reader)
    }

    claim every string: List<u8> {
      if (old reader).is_before(scheme.string_field(string, order)) {
        succeeds and result == string
      }
    }

    reader.string(order)
  }
}

inline fn write_byte_by_byte<T: Sortable>(items: [T], edit out: List<u8>, order: Order) {
  claim if T.key_is_a_byte() {
    out == old out + scheme.string_field(joined_keys(items), order)
  }

  for at, item in items {
    invariant if T.key_is_a_byte() {
      out == old out + scheme.escaped(joined_keys(items[..at]), order)
    }

    if item.key_byte() is some(byte) { fields.put_string_byte(edit out, byte, order) }
  }

  fields.put_terminator(edit out, order)
}

inline fn read_byte_by_byte<T: Sortable>(edit reader: Reader, order: Order) -> List<T>
    fails Malformed {
  claim if succeeds {
    reader.is_past(scheme.string_field(joined_keys(result), order), old reader)
  }

  var items = List<T>()
  at_start = copy reader
  string = reader.string(order)
  items.reserve(string.size)
  for at, byte in string {
    invariant joined_keys(items) == string[..at]

    item =
      T.from_key_byte(byte) else fail Malformed.broken_rule(at_start.offset_in_string(at, order))

    items.push(item)
  }

  items
}

spec fn joined_keys<T: Sortable>(items: [T]) -> [u8] {
  items.flat_map(item => item.key(:ascending))
}
