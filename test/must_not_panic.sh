#!/bin/sh
# An outside program that says `must not panic`, and has no claims, has to release, with every
# kind of field, alone and in a list, and through all four calls.
set -eu

. test/outside_program.sh

cat > src/main.stet <<'END'
must not panic

import club/regatta_keys { Descending, RaceResult, Sortable, append, decode, decode_first, encode }

type Digit = u8 where it < 10
type Flag = distinct u8
type Elapsed = Duration where it > 0s
type Thousandths = Decimal(3)
type Rating = Decimal(3) where 0.5 <= it <= 2
type Outcome = finished(laps: Descending<u8>, time: u32?) | retired | disqualified(Text)

data Standing { points: Int, places: List<u16>, boat: Text, remark: Text = "" } where points >= 0
Standing is Sortable { skip remark }

fn use_each_call<T: Sortable + Owned>(bytes: [u8]) {
  var key = encode(decode<T>(bytes) catch _ { return })
  (first, _) = decode_first<Descending<T>>(bytes) catch _ { return }
  append(edit key, first)
}

fn use_alone_and_in_a_list<T: Sortable + Owned>(bytes: [u8]) {
  use_each_call<T>(bytes)
  use_each_call<List<T>>(bytes)
}

fn show<T: Sortable + Owned>(key: [u8], describe: fn(T) -> Text) {
  Console.print(describe(decode<T>(key)) catch problem { "{problem}" })
}

fn main() {
  for arg in Env.args() {
    use_alone_and_in_a_list<(Int, i32, i16, i8, u64, u32, u16, Bool)>(arg)
    use_alone_and_in_a_list<(F64, F32)>(arg)
    use_alone_and_in_a_list<(Duration, Elapsed, Moment?)>(arg)
    use_alone_and_in_a_list<(Thousandths, Rating)>(arg)
    use_alone_and_in_a_list<u8>(arg)
    use_alone_and_in_a_list<Digit>(arg)
    use_alone_and_in_a_list<Box<Frozen<Flag>>>(arg)
    use_alone_and_in_a_list<Text>(arg)
    use_alone_and_in_a_list<List<Digit>>(arg)
    use_alone_and_in_a_list<Outcome>(arg)
    use_alone_and_in_a_list<RaceResult>(arg)
    use_alone_and_in_a_list<Standing>(arg)
  }

  show<List<u16>>([1, 0, 1, 1, 0, 4, 0], places => "{places}")
  show<List<u16>>([1, 0, 1, 2], places => "{places}")
  show<List<Digit>>([1, 1, 9, 0], digits => "{digits.map(digit => Int(digit))}")
  show<List<Digit>>([1, 1, 10, 0], digits => "{digits.map(digit => Int(digit))}")
}
END

stet release
out/main > printed
diff - printed <<'END'
[1, 4]
the tag at byte 3 stands for nothing
[0, 9]
the value at byte 2 breaks a rule of its type
END
