// Compares the package's readers of strings with the plain version's, for blocks.tests and for
// test/vectors.stet.
import regatta_keys { Descending, Malformed, Sortable, decode_first }
import ./plain

// How a reading ended, as a value that can be compared.
pub type Reading<T> = decoded((T, Size)) | refused(Malformed)

pub fn reading<T: Owned>(decode: fn() -> (T, Size) fails Malformed) -> Reading<T> {
  :decoded(decode() catch problem { return :refused(problem) })
}

// True if both give the same value and size, or the same refusal, for bytes and for a text.
pub fn agree_with_plain(bytes: [u8]) -> Bool {
  is_read_as(bytes, reading(() => plain.first_string(bytes)))
    and is_read_as(bytes, reading(() => plain.first_text(bytes)))
}

fn is_read_as<T: Sortable + Owned + Equal + Copy>(bytes: [u8], expected: Reading<T>) -> Bool {
  descending = reading(() => {
    (field, size) = decode_first<Descending<T>>(plain.inverted(bytes))
    (field.value, size)
  })

  reading(() => decode_first<T>(bytes)) == expected and descending == expected
}
