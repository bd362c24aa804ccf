#!/bin/sh
# An outside program that says `must not panic`, and has no claims, has to release.
set -eu

package=$PWD
folder=$(mktemp -d)
trap 'rm -rf "$folder"' EXIT
cd "$folder"

stet new . tool empty
stet add "$package" club/regatta_keys
cat > src/main.stet <<'END'
must not panic

import club/regatta_keys { Sortable, decode }

type Digit = u8 where it < 10

fn show<T: Sortable + Owned>(key: [u8], describe: fn(T) -> Text) {
  Console.print(describe(decode<T>(key)) catch problem { "{problem}" })
}

fn main() {
  show<List<u16>>([1, 0, 1, 1, 0, 4, 0], places => "{places}")
  show<List<u16>>([1, 0, 1, 2], places => "{places}")
  show<List<Digit>>([1, 1, 9, 0], digits => "{digits.map(digit => Int(digit))}")
  show<List<Digit>>([1, 1, 10, 0], digits => "{digits.map(digit => Int(digit))}")
}
END

stet release
out/main > printed
diff - printed <<'END'
[1, 4]
the tag at byte 3 stands for nothing
[0, 9]
the value at byte 2 breaks a rule of its type
END
