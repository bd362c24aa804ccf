#!/bin/sh
# An outside program with a wide record and a skipped field has to be able to release. A claim in
# the wrong place can pass our own proofs, and be false or too slow to prove for its types.
set -eu

package=$PWD
folder=$(mktemp -d)
trap 'rm -rf "$folder"' EXIT
cd "$folder"

stet new . tool empty
stet add "$package" club/regatta_keys
cat > src/main.stet <<'END'
import club/regatta_keys { RaceResult, Sortable, decode, encode }

type Name = Text where it.size <= 30
type Day = (RaceResult, RaceResult, RaceResult)

data Entry { boat: Name, sail: u32, saturday: Day, sunday: Day, tag: List<u8>, remark: Text = "" }

Entry is Sortable {
  sunday as :descending
  skip remark
}

fn read_entry(key: [u8]) -> Entry {
  claim never panics

  decode<Entry>(key)
}

fn main() {
  result = RaceResult { class: "J70", laps: 3, corrected_ms: 258 }
  day: Day = (result, result, result)
  entry = Entry { boat: "Tern", sail: 7, saturday: day, sunday: day, tag: [0, 1] }
  Console.print("{read_entry(encode(entry)) == entry}")
}
END

stet release
test "$(out/main)" = true
