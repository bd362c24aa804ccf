// Lemmas for the laws of order in proved.stet.
part of proved

proof fn outcomes_keep_their_order(a: Outcome, b: Outcome, order: Order) {
  claim Sortable.key<Outcome>(a, order).less(Sortable.key<Outcome>(b, order))
    == if order is :ascending { is_better(a, b) } else { is_better(b, a) }

  // Keys of one case have the same first byte, so the rest decides.
  if a is :disqualified(rule_a) and b is :disqualified(rule_b) {
    scheme.strings_keep_their_order(rule_a, rule_b)
    scheme.strings_keep_their_order(rule_b, rule_a)
    prove Sortable.key<Outcome>(a, order)[1..] == scheme.string_field(rule_a, order)
    prove Sortable.key<Outcome>(b, order)[1..] == scheme.string_field(rule_b, order)
    less_past(Sortable.key<Outcome>(a, order), Sortable.key<Outcome>(b, order), 1)
  } else if a is :finished(laps_a, time_a) and b is :finished(laps_b, time_b) {
    prove Sortable.key<Outcome>(a, order)[1..] == laps_a.key(order) + Sortable.key(time_a, order)
    prove Sortable.key<Outcome>(b, order)[1..] == laps_b.key(order) + Sortable.key(time_b, order)
    less_past(Sortable.key<Outcome>(a, order), Sortable.key<Outcome>(b, order), 1)
  }
}

proof fn places_keep_their_order(a: [u16], b: [u16]) {
  claim Sortable.key(a, :ascending).less(Sortable.key(b, :ascending)) == (a < b)
  claim Sortable.key(b, :descending).less(Sortable.key(a, :descending)) == (a < b)

  first_place_comes_first(a, :ascending)
  first_place_comes_first(b, :ascending)
  first_place_comes_first(a, :descending)
  first_place_comes_first(b, :descending)
  if a.size > 0 and b.size > 0 { places_keep_their_order(a[1..], b[1..]) }
}

proof fn first_place_comes_first(places: [u16], order: Order) {
  claim Sortable.key(places, order)
    == if places.first() is some(place) {
      scheme.tag_field(1, order) + Sortable.key(place, order) + Sortable.key(places[1..], order)
    } else {
      scheme.tag_field(0, order)
    }
}
