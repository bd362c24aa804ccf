#!/bin/sh
# A program mustn't compile if it decodes a type that the package can't read safely.
set -eu

mkdir -p tmp
folder=$(mktemp -d tmp/undecodable.XXXXXX)
trap 'rm -rf "$folder"' EXIT
status=0

# Takes some declarations, a call, and words that the compiler's refusal has to have.
expect_refused() {
  cat > "$folder/main.stet" <<END
import regatta_keys { Descending, Sortable, decode, decode_first }

$1

fn main() { _ = $2([]) }
END
  if stet check "$folder/main.stet" > "$folder/log" 2>&1; then
    echo "$2 compiles, after: $1"
    status=1
  elif ! grep -q "error: refused: .*$3" "$folder/log"; then
    cat "$folder/log"
    status=1
  fi
}

# Reading a type that contains itself would never end.
expect_refused 'data T { mark: u8, next: Box<T> }' 'decode<T>' 'contains itself'

exit $status
