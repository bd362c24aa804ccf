#!/bin/sh
# A program mustn't compile if it decodes a type that the package can't read safely.
set -eu

mkdir -p tmp
folder=$(mktemp -d tmp/undecodable.XXXXXX)
trap 'rm -rf "$folder"' EXIT
status=0

# Takes some declarations, a call, and words that the compiler's refusal has to have.
expect_refused() {
  cat > "$folder/main.stet" <<END
import regatta_keys { Descending, Sortable, decode, decode_first }

$1

fn main() { _ = $2([]) }
END
  if stet check "$folder/main.stet" > "$folder/log" 2>&1; then
    echo "$2 compiles, after: $1"
    status=1
  elif ! grep -q "error: refused: .*$3" "$folder/log"; then
    cat "$folder/log"
    status=1
  fi
}

# Takes the declaration of a type T, which has to be refused alone and inside another type.
expect_undecodable() {
  for call in 'decode<T>' 'decode_first<(u8, Descending<T>)>' 'decode<Box<T>>'; do
    expect_refused "$1" "$call" "$2"
  done
}

# Reading a type that contains itself would never end.
for types in \
  'data T { mark: u8, next: Box<T> }' \
  'data T { mark: Text, next: Frozen<T> }' \
  'data T { legs: (u8, Descending<Box<T>>) }' \
  'data T { out: U }
data U { back: Box<T> }' \
  'type T = distinct Box<T>'
do
  expect_undecodable "$types" 'contains itself'
done

# A skipped field is decoded as its default, so the key of four laps out of nine would be refused.
expect_refused 'data T { sailed: u8, planned: u8 = 3 } where sailed <= planned
T is Sortable { skip planned }' 'decode<T>' 'skipped field'

exit $status
