// Turns tuples into byte strings, called keys, that sort in the same order as the tuples do.
//
// A key's type describes its fields. It may be a tuple, such as `(u8, Descending<Int>, Int)`, or a
// record, whose fields count in the order in which they're declared:
//
//   data Score { heat: u8, points: Int, penalty: Int }
//   Score is Sortable { points as :descending }

pub module

// Keys may come from outside, so every index, shift and sum has to be proved safe.
must only panic explicitly

import type_parts { Optional, Refused, Slice, Unmet }
import ./fields { Reader }
import ./scheme
import ./type_checks { Summary }

// Each kind of field meets Sortable in a file of its own. Where several types are of one kind, a
// small trait holds what differs, and one block has their code. But each of those types spells out
// its own spec, which uses none of that trait's code, so that a slip can't change both.
part kinds/integers, kinds/floats, kinds/times, kinds/strings
part kinds/records, kinds/choices, kinds/lists, kinds/byte_lists

pub type Order = fields.Order
pub type Malformed = fields.Malformed

// A type whose values can be keys. Only this package gives the members, so that what it promises
// about order holds for every such type.
pub trait Sortable reads, builds {
  note Order

  // What the type holds. This fails if it can't have keys, and only runs while a program is built.
  internal key_summary() -> Summary fails Refused uses nothing { Summary {} }

  // The size of the value's key, leaving out the byte that each escape adds. Lists can share
  // Frozen items, so the sum might not fit an Int. It saturates, as no memory holds such a key.
  internal unescaped_key_size(self) -> Int

  // The value's key, as README.md describes it. Only proofs use this.
  internal spec key(self, order: Order) -> [u8]

  // Claims about these go on the functions that give them. A claim here would have to be proved
  // again by every caller's release, for the caller's own types, and that can fail. So `append` and
  // the other calls have theirs in proved.stet, for particular types.
  internal write(self, edit out: List<u8>, order: Order)
  internal read(edit reader: Reader, order: Order) -> Self fails Malformed

  // A list of bytes is a string. kinds/byte_lists.stet gives that rule, and the reason for these.
  internal key_is_a_byte() -> Bool uses nothing { false }
  internal key_byte(self) -> u8? { none }
  internal from_key_byte(_byte: u8) -> Self? { none }
  internal spec string_of(items: [Self]) -> [u8] { joined_keys(items) }

  internal write_string(items: [Self], edit out: List<u8>, order: Order) {
    write_byte_by_byte(items, edit out, order)
  }

  internal read_string(edit reader: Reader, order: Order) -> List<Self> fails Malformed {
    read_byte_by_byte<Self>(edit reader, order)
  }

  else "A key's field can be an integer, a float, a Decimal, a Duration, a Moment, a Bool, a string, or a record, tuple, variant, optional or list of those."
}

// One boat's result. Its key sorts by class, then by most laps, then by lowest corrected time.
pub data RaceResult { class: Text, laps: Int, corrected_ms: Int }

pub RaceResult is Sortable { laps as :descending }

// Reverses the order of one field of a tuple. Write it as `Descending(laps)`.
pub data Descending<T> { value: T }

pub Descending<T: Sortable> is Sortable { value as :descending }

pub fn Descending.new(take value: T) -> Descending<T> { Descending { value } }

// Appends the key of a value to `out`. It allocates only if `out` has to grow.
pub fn append<T: Sortable>(edit out: List<u8>, value: T) {
  vectorized_if(encodable<T>.has_string, () => value.write(edit out, :ascending))
}

// Returns the key of a value in a list of its own. For many keys, `append` is faster.
pub fn encode<T: Sortable>(value: T) -> List<u8> {
  vectorized_if(encodable<T>.has_string, () => {
    var key = List<u8>()
    key.reserve(value.unescaped_key_size())
    value.write(edit key, :ascending)
    key
  })
}

// Returns the value whose key this is, or fails if no T has this key.
pub fn decode<T: Sortable + Owned>(key: [u8]) -> T fails Malformed {
  vectorized_if(decodable<T>.has_string, () => {
    var reader = Reader(key)
    value = T.read(edit reader, :ascending)
    if reader.at < key.size { fail Malformed.trailing_bytes(reader.at) }
    value
  })
}

// Decodes the key at the start of some bytes, and returns its value and how many bytes it took.
pub fn decode_first<T: Sortable + Owned>(bytes: [u8]) -> (T, Size) fails Malformed {
  bytes.prefetch(1024)  // The caller is likely to go on to the keys that follow.
  vectorized_if(decodable<T>.has_string, () => {
    var reader = Reader(bytes)
    value = T.read(edit reader, :ascending)
    (value, reader.at)
  })
}

// A call that names one of these doesn't compile for a type that can't be encoded, or decoded.
const encodable<T: Sortable>: Summary = T.key_summary()
const decodable<T: Sortable>: Summary = T.key_summary().checked_for_decoding()

// Strings need vector instructions, so a key that has one is handled in a single `simd` function.
// A call to that is never inlined, which would double the time that a few integers take.
inline fn vectorized_if<R, E>(is_wanted: Bool, work: fn() -> R fails E) -> R fails E {
  if is_wanted { vectorized(work) } else { work() }
}

simd fn vectorized<R, E>(work: fn() -> R fails E) -> R fails E { work() }
