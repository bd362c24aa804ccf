#!/bin/sh
# A program mustn't compile if it uses a type that has no keys, or decodes one that the package can't
# read safely.
set -eu

mkdir -p tmp
folder=$(mktemp -d tmp/refused_types.XXXXXX)
trap 'rm -rf "$folder"' EXIT
status=0

# Takes some declarations, a call, and a pattern for the compiler's error.
expect_refused() {
  cat > "$folder/main.stet" <<END
import regatta_keys { Descending, Sortable, append, decode, decode_first, encode }

$1

fn encode_each<V: Sortable>(values: [V]) -> Int { values.sum(value => encode(value).size) }

fn append_each<V: Sortable>(values: [V]) -> List<u8> {
  var buffer = List<u8>()
  for value in values { append(edit buffer, value) }
  buffer
}

fn main() { _ = $2([]) }
END
  if stet check "$folder/main.stet" > "$folder/log" 2>&1; then
    echo "$2 compiles, after: $1"
    status=1
  elif ! grep -q "error: $3" "$folder/log"; then
    cat "$folder/log"
    status=1
  fi
}

# Takes the declaration of a type T, which has to be refused alone and inside another type.
expect_undecodable() {
  for call in 'decode<T>' 'decode_first<(u8, Descending<T>)>' 'decode<Box<T>>' 'decode<List<T>>'; do
    expect_refused "$1" "$call" "refused: .*$2"
  done
}

# The same, for a type that can't be encoded either.
expect_no_keys() {
  expect_undecodable "$1" "$2"
  for call in 'encode_each<T>' 'append_each<(u8, Box<T>?)>' 'encode_each<[T]>'; do
    expect_refused "$1" "$call" "refused: .*$2"
  done
}

for type in MonotonicTime Char i128 'Map<Int, Int>'; do
  expect_refused '' "decode<$type>" "unmet-trait: .$type. doesn't meet"
done

# Reading a type that contains itself could run out of stack.
for types in \
  'data T { mark: u8, next: Box<T> }' \
  'data T { mark: Text, next: Frozen<T> }' \
  'data T { legs: (u8, Descending<Box<T>>) }' \
  'data T { out: U }
data U { back: Box<T> }' \
  'type T = distinct Box<T>' \
  'type T = last | leg(u8, T)' \
  'data T { mark: u8, next: Box<T>? }' \
  'data T { mark: u8, next: List<T> }' \
  'type T = last | legs(List<(u8, T?)>)' \
  'type T = distinct List<T>' \
  'data T { out: U }
type U = home | back(Frozen<T>)'
do
  expect_no_keys "$types" 'contains itself'
done

# One byte can tell 256 cases apart, and no more.
cases=$(seq -f 'c%g' -s ' | ' 0 255)
expect_no_keys "type T = $cases | c256" 'more than 256 cases'
expect_no_keys "type T = unknown | known(U)
type U = $cases | c256" 'more than 256 cases'

cat > "$folder/main.stet" <<END
import regatta_keys { Descending, decode, encode }

type T = $cases

fn main() {
  for at, case in T.all {
    key = [u8(at), u8(255 - at)]
    pair = (case, Descending(case))
    if encode(pair) != key or decode<(T, Descending<T>)>(key) != pair { panic("{case} is wrong") }
  }
}
END
stet run "$folder/main.stet" || status=1

# A skipped field is decoded as its default, so any rule that can see one might refuse a value's own
# key. The rule may be the record's, or belong to a type around it.
skipping='T is Sortable { may read, build; skip planned }'
laps='data Laps { sailed: u8, planned: u8 = 3 }
Laps is Sortable { skip planned }
fn Laps.is_possible(self) -> Bool { @sailed <= @planned }'

for types in \
  "type T { sailed: u8, planned: u8 = 3 } where sailed <= planned
$skipping" \
  "type T { sailed: u8, planned: u8? } where sailed > 0, planned is not none
$skipping" \
  "type T { sailed: u8, planned: u8 = 3 }
  claim @sailed <= @planned
$skipping" \
  "type T { sailed: u8, planned: u8 = 3 }
  claim @is_possible()
fn T.is_possible(self) -> Bool { @sailed <= @planned }
$skipping" \
  "type T { sailed: u8, planned: u8 = 3 }
  claim @sailed() == @sailed
fn T.sailed(self) -> u8 { min(@sailed, @planned) }
$skipping" \
  "type T { sailed: u8, planned: u8 = 3 }
  claim is_possible(self)
fn is_possible(laps: T) -> Bool { laps.sailed <= laps.planned }
$skipping" \
  "type T { sailed: u8, planned: u8 = 3 }
  claim @sailed<u8>().planned >= @sailed
data Plan { planned: u8 }
fn T.sailed<V>(self) -> Plan { Plan { planned: @planned } }
$skipping" \
  "data T { name: Text, size: Int = 3 } where name.size <= size
T is Sortable { skip size }" \
  'data T { name: Text, size: Int = 0 } where name != "size"
T is Sortable { skip size }' \
  "data T { places: List<u16>, counted: Size = 0 } where places[..counted].sum() > 0
T is Sortable { skip counted }" \
  "$laps
data T { laps: Laps } where Laps { ..laps, sailed: 1 }.planned > 3" \
  "$laps
type T = Laps where it.is_possible()" \
  "$laps
data T { laps: Laps where it.is_possible() }" \
  "$laps
data T { heat: u8, laps: Laps } where laps.planned > heat" \
  "$laps
data T { heats: (u8, Descending<Box<Laps>>) } where heats.1.value.is_possible()" \
  "$laps
data T { laps: Laps? } where laps is some(sailed) and sailed.is_possible()" \
  "$laps
type Outcome = retired | finished(u8, Laps)
type T = Outcome where it is :finished(_, laps) and laps.is_possible()" \
  "$laps
data T { races: List<Laps> } where races.all(laps => laps.is_possible())" \
  "$laps
type T = List<Laps> where it.all(laps => laps.is_possible())" \
  "$laps
type Possible = Laps where it.is_possible()
type T = retired | finished(u8, Possible?)"
do
  expect_undecodable "$types" 'may depend on a skipped field'
done

exit $status
