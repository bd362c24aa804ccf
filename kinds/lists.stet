// The keys of lists. Each item has a marker before it, and the list ends in a lower one, so it
// comes before a longer list that starts with it. byte_lists.stet has the one exception.
part of regatta_keys

const list_end: u8 = 0
const next_item: u8 = 1

// What differs between an owned list and a borrowed one, which have the same key.
trait Sequence {
  type Item: Sortable
  items(self) -> [Self.Item] uses nothing
  from_items(take items: List<Self.Item>) -> Self uses nothing
}

every Sequence is Sortable {
  fn key_summary() -> Summary {
    // This comes first, since `key_is_a_byte` would never return for a type that contains itself.
    summary = Self.Item.key_summary()
    Summary { ..summary, has_string: summary.has_string or Self.Item.key_is_a_byte() }
  }

  inline fn unescaped_key_size(self) -> Int {
    var size = @items().size + 1
    if not Self.Item.key_is_a_byte() {
      for item in @items() { size = size.saturating_add(item.unescaped_key_size()) }
    }

    size
  }

  inline fn write(self, edit out: List<u8>, order: Order) {
    if Self.Item.key_is_a_byte() {
      Self.Item.write_string(@items(), edit out, order)
    } else {
      write_items(@items(), edit out, order)
    }
  }

  inline fn read(edit reader: Reader, order: Order) -> Self {
    items = if Self.Item.key_is_a_byte() {
      Self.Item.read_string(edit reader, order)
    } else {
      read_items<Self.Item>(edit reader, order)
    }

    Self.from_items(items)
  }
}

List<T: Sortable> is Sequence, Sortable {
  inline fn items(self) -> [T] { self }
  inline fn from_items(take items: List<T>) -> List<T> { items }
  spec fn key(self, order: Order) -> [u8] { list_key(self, order) }
}

Slice<T: Sortable> is Sequence, Sortable {
  inline fn items(self) -> [T] { self }
  fn from_items(take _items: List<T>) -> [T] { borrow_was_decoded() }
  spec fn key(self, order: Order) -> [u8] { list_key(self, order) }
}

// These two aren't inline, or each case of a choice would get a copy of its items' code. Choices
// that nest through lists would then take as long to build as those that nest directly.

fn write_items<T: Sortable>(items: [T], edit out: List<u8>, order: Order) {
  claim out == old out + marked_keys(items, order) + scheme.tag_field(0, order)

  for at, item in items {
    // The output so far is the marked keys of the items that are done.
    invariant out == old out + marked_keys(items[..at], order)

    fields.put_tag(edit out, next_item, order)
    item.write(edit out, order)
  }

  fields.put_tag(edit out, list_end, order)
}

fn read_items<T: Sortable>(edit reader: Reader, order: Order) -> List<T> fails Malformed {
  claim if succeeds {
    reader.is_past(marked_keys(result, order) + scheme.tag_field(0, order), old reader)
  }

  var items = List<T>()
  loop {
    invariant reader.is_past(marked_keys(items, order), old reader)
    decreases reader.rest().size

    if reader.tag(2, order) == list_end { return items }
    items.push(T.read(edit reader, order))
  }
}

// Nothing calls this, but `stet add` needs it. Unless the package itself gives a type to
// `write_items` and `read_items`, and to `write_byte_by_byte` and `read_byte_by_byte`, their claims
// are tried for a type about which nothing is known, and fail. test/caller.sh would notice.
internal fn give_list_claims_a_type(key: [u8]) -> List<u8> fails Malformed {
  encode(decode<(List<Bool>, List<Box<u8>>)>(key))
}

spec fn list_key<T: Sortable>(items: [T], order: Order) -> [u8] {
  if T.key_is_a_byte() {
    scheme.string_field(T.string_of(items), order)
  } else {
    marked_keys(items, order) + scheme.tag_field(0, order)
  }
}

// A list's key, up to its end marker.
spec fn marked_keys<T: Sortable>(items: [T], order: Order) -> [u8] {
  items.flat_map(item => scheme.tag_field(1, order) + item.key(order))
}
