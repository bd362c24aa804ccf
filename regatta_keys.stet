// Turns tuples into byte strings, called keys, that sort in the same order as the tuples do.
//
// A key's type describes its fields. It may be a tuple, such as `(u8, Descending<Int>, Int)`, or a
// record, whose fields count in the order in which they're declared:
//
//   data Score { heat: u8, points: Int, penalty: Int }
//   Score is Sortable { points as :descending }

pub module

// Keys may come from outside, so every index, shift and sum has to be proved safe.
must only panic explicitly

import type_parts { Optional, Refused, Slice, Unmet }
import ./fields { Reader }
import ./scheme
import ./type_checks

part floats, lists, times

pub type Order = fields.Order
pub type Malformed = fields.Malformed

// A type whose values can be keys. Only this package gives the members, so that what it promises
// about order holds for every such type.
pub trait Sortable reads, builds {
  note Order

  internal key_has_string() -> Bool { false }

  // True if the type, or one inside it, has a field that's marked `skip`.
  internal key_skips_a_field() -> Bool uses nothing { false }

  // Fails if this type can't have keys. It only runs while a program is built.
  internal check_encodable() fails Refused uses nothing {}

  // The same, if `read` can't be trusted with a type that has passed that check.
  internal check_decodable() fails Refused uses nothing {}

  // The size of the value's key, leaving out the byte that each escape adds. Lists can share
  // Frozen items, so the sum might not fit an Int. It saturates, as no memory holds such a key.
  internal unescaped_key_size(self) -> Int

  // The value's key, as README.md describes it. Only proofs use this.
  internal spec key(self, order: Order) -> [u8]

  // Claims about these go on the functions that give them. A claim here would have to be proved
  // again by every caller's release, for the caller's own types, and that can fail. So `append` and
  // the other calls have theirs in proved.stet, for particular types.
  internal write(self, edit out: List<u8>, order: Order)
  internal read(edit reader: Reader, order: Order) -> Self fails Malformed

  // True for a u8, even inside wrappers. A list of those is a string.
  internal key_is_a_byte() -> Bool uses nothing { false }

  // These convert such an item. They return none for any other type, or a byte that breaks a rule.
  internal key_byte(self) -> u8? { none }
  internal from_key_byte(_byte: u8) -> Self? { none }

  // A line has to be for every List, so the items' type chooses the code. Only u8 has its own.
  internal spec list_key(items: [Self], order: Order) -> [u8] {
    items_key(items, order) + scheme.tag_field(0, order)
  }

  internal write_list_key(items: [Self], edit out: List<u8>, order: Order) {
    write_items(items, edit out, order)
  }

  internal read_list_key(edit reader: Reader, order: Order) -> List<Self> fails Malformed {
    read_items<Self>(edit reader, order)
  }

  else "A key's field can be an integer, a float, a Decimal, a Duration, a Moment, a Bool, a string, or a record, tuple, variant, optional or list of those."
}

// One boat's result. Its key sorts by class, then by most laps, then by lowest corrected time.
pub data RaceResult { class: Text, laps: Int, corrected_ms: Int }

pub RaceResult is Sortable { laps as :descending }

// Reverses the order of one field of a tuple. Write it as `Descending(laps)`.
pub data Descending<T> { value: T }

pub Descending<T: Sortable> is Sortable { value as :descending }

pub fn Descending.new(take value: T) -> Descending<T> { Descending { value } }

// Appends the key of a value to `out`. It allocates only if `out` has to grow.
pub fn append<T: Sortable>(edit out: List<u8>, value: T) {
  _ = must_be_encodable<T>
  vectorized_if(T.key_has_string(), () => value.write(edit out, :ascending))
}

// Returns the key of a value in a list of its own. For many keys, `append` is faster.
pub fn encode<T: Sortable>(value: T) -> List<u8> {
  _ = must_be_encodable<T>
  vectorized_if(T.key_has_string(), () => {
    var key = List<u8>()
    key.reserve(value.unescaped_key_size())
    value.write(edit key, :ascending)
    key
  })
}

// Returns the value whose key this is, or fails if no T has this key.
pub fn decode<T: Sortable + Owned>(key: [u8]) -> T fails Malformed {
  _ = must_be_decodable<T>
  vectorized_if(T.key_has_string(), () => {
    var reader = Reader(key)
    value = T.read(edit reader, :ascending)
    if reader.at < key.size { fail Malformed.trailing_bytes(reader.at) }
    value
  })
}

// Decodes the key at the start of some bytes, and returns its value and how many bytes it took.
pub fn decode_first<T: Sortable + Owned>(bytes: [u8]) -> (T, Size) fails Malformed {
  _ = must_be_decodable<T>
  bytes.prefetch(1024)  // The caller is likely to go on to the keys that follow.
  vectorized_if(T.key_has_string(), () => {
    var reader = Reader(bytes)
    value = T.read(edit reader, :ascending)
    (value, reader.at)
  })
}

// A function that names one of these doesn't compile for a type that fails its check.
const must_be_encodable<T: Sortable>: () = T.check_encodable()
const must_be_decodable<T: Sortable>: () = check_both_ways<T>()

fn check_both_ways<T: Sortable>() fails Refused {
  T.check_encodable()
  T.check_decodable()
}

// Strings need vector instructions, so a key that has one is handled in a single `simd` function.
// A call to that is never inlined, which would double the time that a few integers take.
inline fn vectorized_if<R, E>(is_wanted: Bool, work: fn() -> R fails E) -> R fails E {
  if is_wanted { vectorized(work) } else { work() }
}

simd fn vectorized<R, E>(work: fn() -> R fails E) -> R fails E { work() }

// The key of a tuple or a record is its fields' keys, one after another.
every record of Sortable is Sortable {
  fn check_encodable() {
    if Self.facts.nests { fail type_checks.contains_itself(Self.facts.name) }
    for _<F> in Self { F.check_encodable() }
  }

  fn check_decodable() {
    var whole = List<Str>(), altered = copy Self.facts.skipped
    for part<F> in Self {
      F.check_decodable()
      if F.key_skips_a_field() { altered.push(part.name) } else { whole.push(part.name) }
    }

    type_checks.check_rules(Self.facts.name, Self.facts.rules, whole, altered)
  }

  fn key_skips_a_field() -> Bool {
    var found = not Self.facts.skipped.is_empty()
    for _<F> in Self { found = found or F.key_skips_a_field() }
    found
  }

  inline fn key_has_string() -> Bool {
    var found = false
    for _<F> in Self { found = found or F.key_has_string() }
    found
  }

  inline fn unescaped_key_size(self) -> Int {
    var size = 0
    for part in Self { size = size.saturating_add(self[part].unescaped_key_size()) }
    size
  }

  spec fn key(self, order: Order) -> [u8] {
    var key = List<u8>()
    for part in Self {
      key += self[part].key(order.nested(part.note else :ascending))
    }

    key
  }

  inline fn write(self, edit out: List<u8>, order: Order) {
    claim out == old out + @key(order)

    for part in Self {
      self[part].write(edit out, order.nested(part.note else :ascending))
    }
  }

  inline fn read(edit reader: Reader, order: Order) -> Self {
    claim if succeeds { reader.is_past(result.key(order), old reader) }

    start = reader.at
    Self {
      for part<F> => F.read(edit reader, order.nested(part.note else :ascending))
    } catch Unmet(_) {
      fail Malformed.broken_rule(start)
    }
  }
}

// A refined or distinct type has the key of the type beneath it.
every wrapper of Sortable is Sortable {
  fn check_encodable() {
    if Self.facts.nests { fail type_checks.contains_itself(Self.facts.name) }
    for _<F> in Self { F.check_encodable() }
  }

  fn check_decodable() {
    for _<F> in Self { F.check_decodable() }
    if Self.key_skips_a_field() {
      type_checks.check_rules(Self.facts.name, Self.facts.rules, [], ["it"])
    }
  }

  fn key_skips_a_field() -> Bool {
    var found = false
    for _<F> in Self { found = found or F.key_skips_a_field() }
    found
  }

  inline fn key_has_string() -> Bool {
    var found = false
    for _<F> in Self { found = found or F.key_has_string() }
    found
  }

  inline fn unescaped_key_size(self) -> Int {
    var size = 0
    for part in Self { size = size.saturating_add(self[part].unescaped_key_size()) }
    size
  }

  inline fn key_is_a_byte() -> Bool {
    var found = false
    for _<F> in Self { found = F.key_is_a_byte() }
    found
  }

  inline fn key_byte(self) -> u8? {
    var byte: u8? = none
    for part in Self { byte = self[part].key_byte() }
    byte
  }

  inline fn from_key_byte(byte: u8) -> Self? {
    some(Self { for _<F> => try F.from_key_byte(byte) } catch Unmet(_) { return none })
  }

  spec fn key(self, order: Order) -> [u8] {
    var key = List<u8>()
    for part in Self { key += self[part].key(order) }
    key
  }

  inline fn write(self, edit out: List<u8>, order: Order) {
    claim out == old out + @key(order)

    for part in Self { self[part].write(edit out, order) }
  }

  inline fn read(edit reader: Reader, order: Order) -> Self {
    claim if succeeds { reader.is_past(result.key(order), old reader) }

    start = reader.at
    Self { for _<F> => F.read(edit reader, order) } catch Unmet(_) {
      fail Malformed.broken_rule(start)
    }
  }
}

// The key of a choice is its case's position, and then that case's values. A case that's marked
// descending reverses just those.
every variant of Sortable is Sortable {
  fn check_encodable() {
    if Self.facts.nests { fail type_checks.contains_itself(Self.facts.name) }
    type_checks.check_case_count(Self.facts.name, Self.facts.size)
    for case in Self {
      for _<F> in case { F.check_encodable() }
    }
  }

  fn check_decodable() {
    for case in Self {
      for _<F> in case { F.check_decodable() }
    }
  }

  fn key_skips_a_field() -> Bool {
    var found = false
    for case in Self {
      for _<F> in case { found = found or F.key_skips_a_field() }
    }

    found
  }

  inline fn key_has_string() -> Bool {
    var found = false
    for case in Self {
      for _<F> in case { found = found or F.key_has_string() }
    }

    found
  }

  inline fn unescaped_key_size(self) -> Int {
    var size = 1
    match self {
      for case(values) => {
        for part in case {
          size = size.saturating_add(values[part].unescaped_key_size())
        }
      }
    }

    size
  }

  spec fn key(self, order: Order) -> [u8] {
    var key = List<u8>()
    match self {
      for case(values) => {
        key += scheme.tag_field(u8(case.index), order)
        for part in case {
          key += values[part].key(order.nested(case.note else :ascending))
        }
      }
    }

    key
  }

  inline fn write(self, edit out: List<u8>, order: Order) {
    claim out == old out + @key(order)

    match self {
      for case(values) => {
        fields.put_tag(edit out, u8(case.index), order)
        for part in case {
          values[part].write(edit out, order.nested(case.note else :ascending))
        }
      }
    }
  }

  inline fn read(edit reader: Reader, order: Order) -> Self {
    claim if succeeds { reader.is_past(result.key(order), old reader) }

    match Int(reader.tag(Self.facts.size, order)) {
      for case in Self => case {
        for _<F> => F.read(edit reader, order.nested(case.note else :ascending))
      }
      else => never
    }
  }
}

// An absent value comes last, so that a boat with no time follows those that have one.
const present: u8 = 0
const absent: u8 = 1

Optional<T: Sortable> is Sortable {
  fn check_encodable() { T.check_encodable() }
  fn check_decodable() { T.check_decodable() }
  fn key_skips_a_field() -> Bool { T.key_skips_a_field() }
  inline fn key_has_string() -> Bool { T.key_has_string() }

  inline fn unescaped_key_size(self) -> Int {
    if self is some(value) { value.unescaped_key_size().saturating_add(1) } else { 1 }
  }

  spec fn key(self, order: Order) -> [u8] {
    match self {
      some(value) => scheme.tag_field(0, order) + value.key(order)
      none => scheme.tag_field(1, order)
    }
  }

  inline fn write(self, edit out: List<u8>, order: Order) {
    if self is some(value) {
      fields.put_tag(edit out, present, order)
      value.write(edit out, order)
    } else {
      fields.put_tag(edit out, absent, order)
    }
  }

  inline fn read(edit reader: Reader, order: Order) -> T? {
    if reader.tag(2, order) == present { some(T.read(edit reader, order)) } else { none }
  }
}

Bool is Sortable {
  inline fn unescaped_key_size(self) -> Int { 1 }

  spec fn key(self, order: Order) -> [u8] {
    scheme.tag_field(if self { 1 } else { 0 }, order)
  }

  inline fn write(self, edit out: List<u8>, order: Order) {
    claim out == old out + @key(order)

    fields.put_tag(edit out, u8(self), order)
  }

  inline fn read(edit reader: Reader, order: Order) -> Bool {
    claim if succeeds { reader.is_past(result.key(order), old reader) }

    reader.tag(2, order) == 1
  }
}

Text is Sortable {
  inline fn key_has_string() -> Bool { true }
  inline fn unescaped_key_size(self) -> Int { @size + 1 }
  spec fn key(self, order: Order) -> [u8] { scheme.string_field(self, order) }

  inline fn write(self, edit out: List<u8>, order: Order) {
    claim out == old out + @key(order)

    fields.put_string(edit out, self, order)
  }

  inline fn read(edit reader: Reader, order: Order) -> Text {
    claim if succeeds { reader.is_past(result.key(order), old reader) }

    reader.text(order)
  }
}

// A borrowed string has the same key as an owned one, so a tuple needn't copy what it names. It
// can't be read back as a borrow, since a key doesn't hold the string's own bytes.

Str is Sortable {
  inline fn key_has_string() -> Bool { true }
  inline fn unescaped_key_size(self) -> Int { @size + 1 }
  spec fn key(self, order: Order) -> [u8] { scheme.string_field(self, order) }

  inline fn write(self, edit out: List<u8>, order: Order) {
    claim out == old out + @key(order)

    fields.put_string(edit out, self, order)
  }

  fn read(edit _reader: Reader, _order: Order) -> Str { borrow_was_decoded() }
}

fn borrow_was_decoded() -> never { panic("only a type that's Owned can be decoded") }

// A signed integer has its sign bit flipped, which puts the negative numbers first.

Int is Sortable {
  inline fn unescaped_key_size(self) -> Int { 8 }
  spec fn key(self, order: Order) -> [u8] { scheme.integer_field(self + (1 << 63), 8, order) }

  inline fn write(self, edit out: List<u8>, order: Order) {
    claim out == old out + @key(order)

    fields.put_integer(edit out, u64.wrap(self) ^ (1 << 63), 8, order)
  }

  inline fn read(edit reader: Reader, order: Order) -> Int {
    claim if succeeds { reader.is_past(result.key(order), old reader) }

    Int.wrap(reader.integer(8, order) ^ (1 << 63))
  }
}

i32 is Sortable {
  inline fn unescaped_key_size(self) -> Int { 4 }
  spec fn key(self, order: Order) -> [u8] { scheme.integer_field(self + (1 << 31), 4, order) }

  inline fn write(self, edit out: List<u8>, order: Order) {
    claim out == old out + @key(order)

    fields.put_integer(edit out, u64.wrap(self) ^ (1 << 31), 4, order)
  }

  inline fn read(edit reader: Reader, order: Order) -> i32 {
    claim if succeeds { reader.is_past(result.key(order), old reader) }

    i32.wrap(reader.integer(4, order) ^ (1 << 31))
  }
}

i16 is Sortable {
  inline fn unescaped_key_size(self) -> Int { 2 }
  spec fn key(self, order: Order) -> [u8] { scheme.integer_field(self + (1 << 15), 2, order) }

  inline fn write(self, edit out: List<u8>, order: Order) {
    claim out == old out + @key(order)

    fields.put_integer(edit out, u64.wrap(self) ^ (1 << 15), 2, order)
  }

  inline fn read(edit reader: Reader, order: Order) -> i16 {
    claim if succeeds { reader.is_past(result.key(order), old reader) }

    i16.wrap(reader.integer(2, order) ^ (1 << 15))
  }
}

i8 is Sortable {
  inline fn unescaped_key_size(self) -> Int { 1 }
  spec fn key(self, order: Order) -> [u8] { scheme.integer_field(self + (1 << 7), 1, order) }

  inline fn write(self, edit out: List<u8>, order: Order) {
    claim out == old out + @key(order)

    fields.put_integer(edit out, u64.wrap(self) ^ (1 << 7), 1, order)
  }

  inline fn read(edit reader: Reader, order: Order) -> i8 {
    claim if succeeds { reader.is_past(result.key(order), old reader) }

    i8.wrap(reader.integer(1, order) ^ (1 << 7))
  }
}

// An unsigned integer has no sign bit to flip.

u64 is Sortable {
  inline fn unescaped_key_size(self) -> Int { 8 }
  spec fn key(self, order: Order) -> [u8] { scheme.integer_field(self, 8, order) }

  inline fn write(self, edit out: List<u8>, order: Order) {
    claim out == old out + @key(order)

    fields.put_integer(edit out, self, 8, order)
  }

  inline fn read(edit reader: Reader, order: Order) -> u64 {
    claim if succeeds { reader.is_past(result.key(order), old reader) }

    reader.integer(8, order)
  }
}

u32 is Sortable {
  inline fn unescaped_key_size(self) -> Int { 4 }
  spec fn key(self, order: Order) -> [u8] { scheme.integer_field(self, 4, order) }

  inline fn write(self, edit out: List<u8>, order: Order) {
    claim out == old out + @key(order)

    fields.put_integer(edit out, self, 4, order)
  }

  inline fn read(edit reader: Reader, order: Order) -> u32 {
    claim if succeeds { reader.is_past(result.key(order), old reader) }

    u32.wrap(reader.integer(4, order))
  }
}

u16 is Sortable {
  inline fn unescaped_key_size(self) -> Int { 2 }
  spec fn key(self, order: Order) -> [u8] { scheme.integer_field(self, 2, order) }

  inline fn write(self, edit out: List<u8>, order: Order) {
    claim out == old out + @key(order)

    fields.put_integer(edit out, self, 2, order)
  }

  inline fn read(edit reader: Reader, order: Order) -> u16 {
    claim if succeeds { reader.is_past(result.key(order), old reader) }

    u16.wrap(reader.integer(2, order))
  }
}

u8 is Sortable {
  inline fn unescaped_key_size(self) -> Int { 1 }
  spec fn key(self, order: Order) -> [u8] { scheme.integer_field(self, 1, order) }

  inline fn write(self, edit out: List<u8>, order: Order) {
    claim out == old out + @key(order)

    fields.put_integer(edit out, self, 1, order)
  }

  inline fn read(edit reader: Reader, order: Order) -> u8 {
    claim if succeeds { reader.is_past(result.key(order), old reader) }

    u8.wrap(reader.integer(1, order))
  }

  inline fn key_is_a_byte() -> Bool { true }
  inline fn key_byte(self) -> u8? { self }
  inline fn from_key_byte(byte: u8) -> u8? { byte }

  // Plain bytes go a block at a time.
  spec fn list_key(items: [u8], order: Order) -> [u8] { scheme.string_field(items, order) }

  inline fn write_list_key(items: [u8], edit out: List<u8>, order: Order) {
    claim out == old out + scheme.string_field(items, order)

    fields.put_string(edit out, items, order)
  }

  inline fn read_list_key(edit reader: Reader, order: Order) -> List<u8> {
    claim if succeeds {
      reader.is_past(scheme.string_field(result, order), old reader)
    }

    claim every string: List<u8> {
      if (old reader).is_before(scheme.string_field(string, order)) {
        succeeds and result == string
      }
    }

    reader.string(order)
  }
}
