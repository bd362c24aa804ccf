// Rules are made up from terms, for a record that has `name`, `best` and `places` in its key and
// skips `size`. Each term says whether it really uses that field.
table Term          | source: Str              | uses_size: Bool {
  literal           | `1.5`                    | false
  longer_name       | `max_size`               | false
  member            | `name.size`              | false
  deep_member       | `best.class.size`        | false
  member_of_call    | `name.trim().size`       | false
  member_of_item    | `places[0].size`         | false
  member_of_slice   | `places[1..].size`       | false
  member_of_part    | `best.0.size`            | false
  member_in_chain   | `places.first()?.size`   | false
  member_below      | "name\n  .size"          | false
  member_in_claim   | `@name.size`             | false
  member_named_it   | `best.it`                | false
  member_in_range   | `places[..name.size]`    | false
  field_in_key      | `@name`                  | false
  field             | `size`                   | true
  field_in_claim    | `@size`                  | true
  field_with_member | `size.abs()`             | true
  argument          | `name.first_bytes(size)` | true
  range_start       | `places[size..]`         | true
  range_end         | `places[..size]`         | true
  closed_range_end  | `places[1..=size]`       | true
  range_in_claim    | `@places[..@size]`       | true
  spread            | `Fleet { ..size }`       | true
  interpolation     | `"{name}.{size}"`        | true
  through_self      | `self.size`              | true
  through_it        | `it.size`                | true
  through_method    | `@name().size`           | true
  through_generic   | `@name<u8>().size`       | true
}

table Joint        | source: Str {
  sum              | " + "
  tight_sum        | "+"
  range            | ".."
  comparison       | " <= "
  tight_comparison | "<="
  tight_shift      | "<<"
  next_line        | "\n  and "
}

test "a rule is refused just if one of its terms uses a skipped field" (
  first: Term,
  rest: List<(Joint, Term)>,
) {
  var source = Text(first.source), uses_size = first.uses_size
  expect is_refused(source) == uses_size
  for (joint, term) in rest {
    source += joint.source + term.source
    uses_size = uses_size or term.uses_size
    expect is_refused(source) == uses_size
  }
}

test "that holds for every pair of terms" {
  (a, b) = (each(Term.all), each(Term.all))
  expect is_refused(a.source + each(Joint.all).source + b.source) == (a.uses_size or b.uses_size)
}

fn is_refused(source: Str) -> Bool {
  rule = Rule { message: none, source, range: none }
  kept = [("name", Summary {}), ("best", Summary {}), ("places", Summary {})]
  _ = Summary.of_fields("T", kept, ["size"], [rule]).checked_for_decoding() catch _ { return true }
  false
}
