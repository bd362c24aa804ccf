#!/bin/sh
# Decoding runs a caller's `where` on unchecked values, and the package can't catch a panic there.
# README.md tells callers to claim `never panics`, so that has to tell such a rule from a safe one.
# So does `must not panic`.
set -eu

. test/outside_program.sh

# Takes a rule about an Int, and proves a program that decodes one.
prove_with_rule() {
  cat > src/main.stet <<END
import club/regatta_keys { decode, encode }

type Penalty = Int where $1

fn read_penalty(key: [u8]) -> Penalty {
  claim never panics

  decode<Penalty>(key)
}

fn main() { Console.print("{read_penalty(encode(5))}") }
END
  stet prove
}

prove_with_rule '-100 < it < 100'

# This overflows for the lowest Int, whose key is eight zero bytes.
if prove_with_rule 'it.abs() < 100' > log 2>&1; then
  echo "a rule that can panic was proved not to"
  exit 1
fi

cat log
grep -q 'this claim is false, because a call panics' log

# Takes a type, and releases a program that decodes a list of it, and mustn't panic.
release_with_items() {
  cat > src/main.stet <<END
must not panic

import club/regatta_keys { decode }

type Item = $1

fn main() {
  for arg in Env.args() { _ = decode<List<Item>>(arg) catch _ {} }
}
END
  stet release
}

release_with_items 'Int where -100 < it < 100'

for item in 'Int where it.abs() < 100' 'u8 where Int(it).pow(9) < 100'; do
  if release_with_items "$item" > log 2>&1; then
    echo "a list of $item was released"
    exit 1
  fi

  cat log
  grep -q '^src/main.stet:5:.* error: unproved: .* may overflow' log
done
