// Laws about whole calls. This file has no "pub module" line, so the package's users can't import
// it.
import ./regatta_keys { RaceResult, decode }

// No bytes can crash the decoder of results.
pub fn decode_result(key: [u8]) -> RaceResult {
  claim never panics

  decode<RaceResult>(key)
}
