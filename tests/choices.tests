import regatta_keys { Descending, Sortable, decode, encode }
import ./helpers { expect_sorted_keys, hex }

type Outcome =
  | finished(laps: Descending<u8>, time: u32)
  | did_not_finish
  | did_not_start
  | disqualified(Text)

fn finished(laps: u8, time: u32) -> Outcome { :finished(Descending(laps), time) }

test "boats that didn't finish follow those of their class that did" {
  expect_sorted_keys<(Text, Outcome)>([
    (("J70", finished(4, 300)), "4a 37 30 00 00 fb 00 00 01 2c"),
    (("J70", finished(3, 258)), "4a 37 30 00 00 fc 00 00 01 02"),
    (("J70", :did_not_finish), "4a 37 30 00 01"),
    (("J70", :did_not_start), "4a 37 30 00 02"),
    (("J70", :disqualified("R10")), "4a 37 30 00 03 52 31 30 00"),
    (("Solo", finished(9, 1)), "53 6f 6c 6f 00 00 f6 00 00 00 01"),
  ])
}

test "a descending choice has its last case first, and its values reversed" {
  expect_sorted_keys<Descending<Outcome>>([
    (Descending(Outcome.disqualified("R10")), "fc ad ce cf ff"),
    (Descending(Outcome.did_not_start), "fd"),
    (Descending(finished(3, 258)), "ff 03 ff ff fe fd"),
    (Descending(finished(4, 300)), "ff 04 ff ff fe d3"),
  ])
}

type Score = scored(u8) | unscored
Score is Sortable { scored as :descending }

test "a descending case keeps its position, and reverses just its values" {
  expect_sorted_keys<Score>([(:scored(9), "00 f6"), (:scored(2), "00 fd"), (:unscored, "01")])
  expect_sorted_keys<Descending<Score>>([
    (Descending(Score.unscored), "fe"),
    (Descending(Score.scored(2)), "ff 02"),
    (Descending(Score.scored(9)), "ff 09"),
  ])
}

type LaterScore = scored(u8) | unscored | protested(Text)
LaterScore is Sortable { scored as :descending }

test "adding a case at the end keeps stored keys valid" (points: u8) {
  expect decode<LaterScore>(encode(Score.scored(points))) == :scored(points)
  expect decode<LaterScore>(encode(Score.unscored)) == :unscored
  expect decode<Score>(encode(LaterScore.protested("R10"))) fails :bad_tag(0)
}

test "a byte that stands for no case is refused" {
  tag = u8(each(4..=255))
  expect decode<Outcome>([tag]) fails :bad_tag(0)
  expect decode<(u8, Descending<Outcome>)>([0x07, ~tag]) fails :bad_tag(1)
}

test "other refusals of a choice keep their reasons, and count from the key's start" {
  expect decode<Outcome>(hex("01 00")) fails :trailing_bytes(1)
  expect decode<(u8, Outcome)>(hex("07")) fails :truncated(1)
  expect decode<(u8, Outcome)>(hex("07 00 fb 00 00")) fails :truncated(3)
  expect decode<(u8, Outcome)>(hex("07 03 52 01 03 00")) fails :bad_escape(3)
  expect decode<(u8, Outcome)>(hex("07 03 c3 00")) fails :not_utf8(2)
}

type Started = Outcome where it is not :did_not_start
type Final = distinct Outcome
type Rank = u8 where it >= 1
type Place = placed(Rank) | unplaced

test "a refined, distinct, boxed or frozen choice has the choice's key" (outcome: Started) {
  key = encode((outcome, outcome, outcome, outcome))
  wrapped = decode<(Started, Final, Box<Outcome>, Frozen<Outcome>)>(key)
  expect wrapped == (outcome, Final(outcome), Box.of<Outcome>(outcome), Frozen.of<Outcome>(outcome))
  expect encode(wrapped) == key
}

test "a rule about a choice, or about a case's value, is tested as it's decoded" {
  expect decode<(u8, Started)>(hex("07 02")) fails :broken_rule(1)
  expect decode<(u8, Place)>(hex("07 00 00")) fails :broken_rule(2)
}
