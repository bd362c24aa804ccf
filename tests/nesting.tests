// Nests records, choices, optionals and lists of bytes, booleans, texts, floats and times, and
// compares their keys' order with the rules in README.md.
import regatta_keys { Descending, Sortable, decode, encode }
import ./helpers { expect_damage_is_noticed }

// Few enough values that fields often tie, with the bytes that look like tags in either order.
type Edge = u8 where it <= 2 or it >= 254

type Factor = F32 where -1.0 <= it <= 1.0

type Leg =
  | sailed(Descending<Edge?>, List<Edge>)
  | missed
  | protested(List<Bool?>, Edge)
  | redressed(List<Descending<Text>>, Factor?, Duration)

Leg is Sortable { protested as :descending }

data Card { legs: List<Frozen<Leg>>?, next: Edge }

// Each of these is negative if `a` comes first, and 0 for a tie.

fn compare<T: Ordered>(a: T, b: T) -> Int { Int(a > b) - Int(a < b) }

fn in_turn(first: Int, second: Int) -> Int {
  if first != 0 { first } else { second }
}

fn compare_optionals<T>(a: T?, b: T?, compare_values: fn(T, T) -> Int) -> Int {
  if a is some(x) and b is some(y) { compare_values(x, y) } else { compare(a is none, b is none) }
}

fn compare_lists<T>(a: [T], b: [T], compare_items: fn(T, T) -> Int) -> Int {
  for at in 0..min(a.size, b.size) {
    verdict = compare_items(a[at], b[at])
    if verdict != 0 { return verdict }
  }

  compare(a.size, b.size)
}

table position(leg: Leg) -> Int {
  :sailed(_, _)       => 0
  :missed             => 1
  :protested(_, _)    => 2
  :redressed(_, _, _) => 3
}

fn compare_legs(a: Leg, b: Leg) -> Int {
  match (a, b) {
    (:sailed(laps_a, marks_a), :sailed(laps_b, marks_b)) =>
      in_turn(-compare_optionals(laps_a.value, laps_b.value, compare), compare(marks_a, marks_b))
    (:protested(votes_a, rule_a), :protested(votes_b, rule_b)) => -in_turn(
      compare_lists(votes_a, votes_b, (x, y) => compare_optionals(x, y, compare)),
      compare(rule_a, rule_b),
    )
    (:redressed(notes_a, factor_a, time_a), :redressed(notes_b, factor_b, time_b)) => in_turn(
      compare_lists(notes_a, notes_b, (x, y) => compare(y.value, x.value)),
      in_turn(compare_optionals(factor_a, factor_b, compare), compare(time_a, time_b)),
    )
    else => compare(position(a), position(b))
  }
}

fn compare_cards(a: Card, b: Card) -> Int {
  legs =
    compare_optionals(a.legs, b.legs, (x, y) => compare_lists(x, y, (p, q) => compare_legs(p, q)))
  in_turn(legs, compare(a.next, b.next))
}

fn expect_keys_agree(a: Card, b: Card) {
  expect compare(encode(a), encode(b)) == compare_cards(a, b)
  expect compare(encode(Descending(a)), encode(Descending(b))) == -compare_cards(a, b)
  expect decode<Card>(encode(a)) == a
  expect decode<Descending<Card>>(encode(Descending(a))).value == a
}

test "nested fields sort as their values do, and decode to them" (a: Card, b: Card) {
  expect_keys_agree(a, b)
}

fn lists_of_up_to_two<T: Copy + Owned>(items: [T]) -> List<List<T>> {
  var lists: List<List<T>> = [[]]
  for first in items {
    lists.push([first])
    for second in items { lists.push([first, second]) }
  }

  lists
}

fn small_legs() -> List<Leg> {
  var legs: List<Leg> = [:missed]
  laps: List<Edge?> = [none, some(0), some(255)]
  for count in laps {
    for marks in lists_of_up_to_two<Edge>([0, 255]) { legs.push(:sailed(Descending(count), marks)) }
  }

  for votes in lists_of_up_to_two<Bool?>([none, some(false), some(true)]) {
    legs.push(:protested(votes, 0))
    legs.push(:protested(votes, 255))
  }

  for notes in lists_of_up_to_two([Descending(Text("")), Descending(Text("\u{0}"))]) {
    legs.push(:redressed(notes, -0.5, 1us))
    legs.push(:redressed(notes, none, -1us))
  }

  legs.push(:redressed([], 0.5, -1us))
  legs.push(:redressed([], 0.5, 1us))
  legs
}

// Generated cards seldom share more than their first few bytes, and neighbors among these do.
test "every small card sorts as its value does, whatever follows its legs" {
  var cards = List<Card>()
  for legs in lists_of_up_to_two(small_legs().map(leg => Frozen.of(leg))) {
    cards.push(Card { legs, next: 0 })
    cards.push(Card { legs, next: 255 })
  }

  cards.push(Card { legs: none, next: 0 })
  cards.sort_with((a, b) => compare_cards(a, b) < 0)
  for i in 1..cards.size { expect_keys_agree(cards[i], cards[i - 1]) }
}

test "a damaged card is refused, or is exactly the key of another" {
  for leg in small_legs() {
    card = Card { legs: some([Frozen.of(leg), Frozen.of(leg)]), next: 1 }
    expect_damage_is_noticed(card)
    expect_damage_is_noticed(Descending(card))
  }
}
