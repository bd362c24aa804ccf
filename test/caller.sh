#!/bin/sh
# An outside program with a wide record, a skipped field, nested lists and floats has to release.
# A claim in the wrong place can pass our own proofs, and be false or too slow to prove for its types.
set -eu

. test/outside_program.sh

cat > src/main.stet <<'END'
import club/regatta_keys { RaceResult, Sortable, decode, encode }

type Name = Text where it.size <= 30
type Day = (RaceResult, RaceResult, RaceResult)

data Entry { boat: Name, sail: u32, saturday: Day, sunday: Day, tag: List<u8>, remark: Text = "" }

Entry is Sortable {
  sunday as :descending
  skip remark
}

fn read_entry(key: [u8]) -> Entry {
  claim never panics

  decode<Entry>(key)
}

type Digit = u8 where it < 10
type Outcome = finished(laps: u8, time: u32?) | retired | disqualified(Text, List<Digit>)
Outcome is Sortable { finished as :descending }
data Series { is_final: Bool, races: List<Outcome>, discards: List<List<u16>>? }

fn read_series(key: [u8]) -> Series {
  claim never panics

  decode<Series>(key)
}

type Rating = F32 where 0.5 <= it <= 2.0
data Handicap { rating: Rating, adjustments: List<F64>, previous: F64? }
Handicap is Sortable { rating as :descending }

fn read_handicap(key: [u8]) -> Handicap {
  claim never panics

  decode<Handicap>(key)
}

fn main() {
  handicap = Handicap { rating: 1.025, adjustments: [-0.004, 0.0], previous: 1.029 }
  if read_handicap(encode(handicap)) != handicap { panic("the handicap changed") }

  result = RaceResult { class: "J70", laps: 3, corrected_ms: 258 }
  day: Day = (result, result, result)
  entry = Entry { boat: "Tern", sail: 7, saturday: day, sunday: day, tag: [0, 1] }
  races: List<Outcome> = [:finished(3, 258), :retired, :disqualified("R10", [0, 9])]
  series = Series { is_final: true, races, discards: none }
  Console.print("{read_entry(encode(entry)) == entry and read_series(encode(series)) == series}")
}
END

stet release
test "$(out/main)" = true
