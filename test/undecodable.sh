#!/bin/sh
# A program mustn't compile if it decodes a type that the package can't read safely.
set -eu

mkdir -p tmp
folder=$(mktemp -d tmp/undecodable.XXXXXX)
trap 'rm -rf "$folder"' EXIT
status=0

# Takes some declarations, a call, and words that the compiler's refusal has to have.
expect_refused() {
  cat > "$folder/main.stet" <<END
import regatta_keys { Descending, Sortable, decode, decode_first }

$1

fn main() { _ = $2([]) }
END
  if stet check "$folder/main.stet" > "$folder/log" 2>&1; then
    echo "$2 compiles, after: $1"
    status=1
  elif ! grep -q "error: refused: .*$3" "$folder/log"; then
    cat "$folder/log"
    status=1
  fi
}

# Takes the declaration of a type T, which has to be refused alone and inside another type.
expect_undecodable() {
  for call in 'decode<T>' 'decode_first<(u8, Descending<T>)>' 'decode<Box<T>>'; do
    expect_refused "$1" "$call" "$2"
  done
}

# Reading a type that contains itself would never end.
for types in \
  'data T { mark: u8, next: Box<T> }' \
  'data T { mark: Text, next: Frozen<T> }' \
  'data T { legs: (u8, Descending<Box<T>>) }' \
  'data T { out: U }
data U { back: Box<T> }' \
  'type T = distinct Box<T>'
do
  expect_undecodable "$types" 'contains itself'
done

# A skipped field is decoded as its default, so any rule that can see one might refuse a value's own
# key. The rule may be the record's, or belong to a type around it.
skipping='T is Sortable { may read, build; skip planned }'
laps='data Laps { sailed: u8, planned: u8 = 3 }
Laps is Sortable { skip planned }
fn Laps.is_possible(self) -> Bool { @sailed <= @planned }'

for types in \
  "type T { sailed: u8, planned: u8 = 3 } where sailed <= planned
$skipping" \
  "type T { sailed: u8, planned: u8? } where sailed > 0, planned is not none
$skipping" \
  "type T { sailed: u8, planned: u8 = 3 }
  claim @sailed <= @planned
$skipping" \
  "type T { sailed: u8, planned: u8 = 3 }
  claim @is_possible()
fn T.is_possible(self) -> Bool { @sailed <= @planned }
$skipping" \
  "type T { sailed: u8, planned: u8 = 3 }
  claim @sailed() == @sailed
fn T.sailed(self) -> u8 { min(@sailed, @planned) }
$skipping" \
  "type T { sailed: u8, planned: u8 = 3 }
  claim is_possible(self)
fn is_possible(laps: T) -> Bool { laps.sailed <= laps.planned }
$skipping" \
  "$laps
type T = Laps where it.is_possible()" \
  "$laps
data T { laps: Laps where it.is_possible() }" \
  "$laps
data T { heat: u8, laps: Laps } where laps.planned > heat" \
  "$laps
data T { heats: (u8, Descending<Box<Laps>>) } where heats.1.value.is_possible()"
do
  expect_undecodable "$types" 'skipped field'
done

exit $status
